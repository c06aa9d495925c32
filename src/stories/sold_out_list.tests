// The commands that change the sold-out list, and what the preview shows of it.
import server/scenarios { check_all_or_nothing, check_concurrent, read_file, write_file }
import ../main { with_files }
import ./setup { printed_by, refusal_of }

with scenarios

const rosas_menu = `
  {"restaurant": "Rosa's", "dishes": [
    {"name": "Soup", "price": 6, "allergy_note": "Contains celery."},
    {"name": "Pizza", "price": 10, "allergy_note": "Contains wheat.", "choices": [
      {"name": "Size", "options": [{"name": "Small"}, {"name": "Large", "price": 4}]},
      {"name": "Extras", "min": 0, "max": 2,
       "options": [{"name": "Mushrooms", "price": 1.5}, {"name": "Olives", "price": 1}]}]},
    {"name": "Omelette", "price": 8, "choices": [
      {"name": "Filling", "options": [
        {"name": "Herbs"}, {"name": "Mushrooms", "price": 1}, {"name": "Ham", "price": 2}]}]},
    {"name": "Lunch", "price": 13, "hours": {"from": "11:30", "until": "14:30"}, "choices": [
      {"name": "Starter", "options": [{"name": "Cup", "serves": {"dish": "Soup"}}, {"name": "Bread"}]},
      {"name": "Main", "options": [
        {"name": "Plain", "serves": {"dish": "Pizza", "options": ["Small"]}},
        {"name": "Funghi", "price": 1,
         "serves": {"dish": "Pizza", "options": ["Small", "Mushrooms"]}}]}]}]}
  `

fn with_rosas_menu(story: fn()) { with_files([("menu.json", rosas_menu)], story) }

const rosas_places = `
  {"services": [
    {"name": "Dashly", "url": "https://dashly.example/api", "markup": {"percent": 10},
     "limits": {"max_allergy_note_length": 200, "option_allergy_notes": true,
                "priced_options": true, "multiple_picks": true, "hours": true, "pauses": "options"}},
    {"name": "TownEats", "url": "https://towneats.example/api", "markup": {},
     "limits": {"max_allergy_note_length": 80, "max_choices": 0, "max_listings": 8}}]}
  `

const no_mushrooms =
  "sold out: Pizza (Mushrooms)\nsold out: Omelette (Mushrooms)\nsold out: Lunch (Funghi)\n"

test "out and back change the list, and say what's sold out" {
  with_rosas_menu(() => {
    expect printed_by("out mushrooms") == no_mushrooms
    expect printed_by("out MUSHROOMS Mushrooms") == no_mushrooms
    expect printed_by("out Small --dish Pizza") == """
      sold out: Pizza (Small)
      sold out: Pizza (Mushrooms)
      sold out: Omelette (Mushrooms)
      sold out: Lunch

      """
    expect read_file("sold_out.json")
      == `[{"name":"Mushrooms"},{"name":"Small","dish":"Pizza"}]` + "\n"
    expect refusal_of("out Soup Truffle") == "menucast: Truffle matches nothing on the menu\n"
    expect printed_by("back Mushrooms") == "sold out: Pizza (Small)\nsold out: Lunch\n"
    expect printed_by(each("back --all", "back small --dish PIZZA")) == "nothing is sold out\n"
  })
}

test "an entry with a dish is apart from one without" {
  with_rosas_menu(() => {
    expect printed_by("out Mushrooms --dish Omelette") == "sold out: Omelette (Mushrooms)\n"
    expect refusal_of("back Mushrooms") == "menucast: Mushrooms isn't on the sold-out list\n"
    expect printed_by("out Mushrooms") == no_mushrooms
    expect refusal_of("back Mushrooms --dish Pizza").contains("Mushrooms for the dish Pizza isn't")
    expect printed_by("back Mushrooms") == "sold out: Omelette (Mushrooms)\n"
  })
}

test "a mistaken out or back is refused, and makes no file" {
  with_rosas_menu(() => {
    expect refusal_of("out Ham --dish Pizza").contains("Ham for the dish Pizza matches nothing")
    expect refusal_of("out Pizza --dish Pizza").contains("matches nothing")
    expect refusal_of("out Size").contains("Size matches nothing")
    expect refusal_of("back Soup").contains("Soup isn't on")
    expect refusal_of("out").contains("NAME")
    expect refusal_of(each("back", "back --all Soup", "back --all --dish Pizza")).contains("--all")
  })
}

test "only back accepts an entry that matches nothing" {
  with_rosas_menu(() => {
    write_file("sold_out.json", `[{"name": "Soup"}, {"name": "Chanterelles"}, {"name": "soup"}]`)
    for command in ["out Ham", "preview", "page", "publish", "check"] {
      expect refusal_of(command)
        == "menucast: in the sold-out list, Chanterelles matches nothing on the menu\n"
    }

    if each(true, false) {
      expect printed_by("back Chanterelles") == "sold out: Soup\nsold out: Lunch (Cup)\n"
    } else {
      expect printed_by("back Soup") == "nothing is sold out\n"
      expect read_file("sold_out.json") == `[{"name":"Chanterelles"}]` + "\n"
    }
  })
}

test "a malformed list is refused, and never taken for an empty one" {
  with_rosas_menu(() => {
    write_file(
      "sold_out.json",
      each("", "null", `["Soup"]`, `[{"name": "Ham", "dsh": "Omelette"}]`),
    )
    for command in ["out Soup", "back Soup", "back --all", "preview", "page", "publish", "check"] {
      expect refusal_of(command).starts_with("menucast: in the sold-out list, ")
    }
  })
}

test "two people can change the list at once" {
  with_rosas_menu(() => {
    _ = printed_by("out Ham")
    check_concurrent("out Soup", each("out Olives", "back Ham"))
  })
}

test "the list is changed wholly or not at all" {
  with_rosas_menu(() => {
    _ = printed_by("out Ham")
    check_all_or_nothing("out Soup Olives", reads: ["out Ham"])
  })
}

test "the preview shows only what can be ordered, and freed room goes to nothing else" {
  with_rosas_menu(() => {
    write_file("places.json", rosas_places)
    _ = printed_by("out mushrooms")
    expect printed_by("preview") == """
      Dashly: 4 listings
        Soup  $6.60
          Contains celery.
        Pizza  $11.00
          Contains wheat.
          Size, pick 1: Small, Large +$4.40
          Extras, up to 1: Olives +$1.10
        Omelette  $8.80
          Filling, pick 1: Herbs, Ham +$2.20
        Lunch  $14.30
          Served from 11:30 until 14:30.
          Starter, pick 1: Cup (Contains celery.), Bread
          Main, pick 1: Plain (Contains wheat.)
        sold out: Pizza (Mushrooms)
        sold out: Omelette (Mushrooms)
        sold out: Lunch (Funghi)

      TownEats: 5 listings
        Soup  $6.00
          Contains celery.
        Pizza (Large)  $14.00
          Contains wheat.
        Pizza (Small)  $10.00
          Contains wheat.
        Omelette (Ham)  $10.00
        Omelette (Herbs)  $8.00
        sold out: Pizza (Mushrooms)
        sold out: Omelette (Mushrooms)
        sold out: Lunch (Funghi)
        left out: Pizza (Olives): it would take too many listings
        left out: Lunch: its hours can't be set

      """
  })
}

test "the preview drops an emptied choice, and a dish that has too few options left" {
  with_rosas_menu(() => {
    write_file(
      "menu.json",
      `
        {"restaurant": "Rosa's", "dishes": [
          {"name": "Pizza", "price": 10, "allergy_note": "Contains wheat.", "choices": [
            {"name": "Extras", "min": 0, "max": 2, "options": [
              {"name": "Olives"}, {"name": "Anchovies", "price": 2, "allergy_note": "Contains fish."}]}]},
          {"name": "Platter", "price": 9, "choices": [
            {"name": "Bites", "min": 2, "max": 2,
             "options": [{"name": "Olives"}, {"name": "Nuts"}, {"name": "Figs"}]}]},
          {"name": "Toast", "price": 4, "choices": [
            {"name": "Top", "min": 0, "max": 2,
             "options": [{"name": "Jam"}, {"name": "Ham, egg"}, {"name": "Figs"}]}]}]}
        `,
    )
    write_file(
      "places.json",
      `
        {"services": [
          {"name": "Forkful", "url": "https://forkful.example/api", "markup": {},
           "limits": {"max_allergy_note_length": 16, "option_allergy_notes": true,
                      "multiple_picks": true, "pauses": "listings"}}]}
        `,
    )
    write_file(
      "today.json",
      `[{"name": "Olives"}, {"name": "Figs", "dish": "Platter"}, {"name": "Ham, egg"}]`,
    )
    expect printed_by("preview --sold-out today.json") == """
      Forkful: 3 listings
        Pizza (Anchovies)  $12.00
          Contains wheat.
          Comes with, pick 1: Anchovies (Contains fish.)
        Pizza  $10.00
          Contains wheat.
        Toast  $4.00
          Top, up to 2: Jam, Figs
        sold out: Pizza (Olives)
        sold out: Platter
        sold out: Toast ("Ham, egg")

      """
  })
}
