// Dishes that are only made on some days.
import server/scenarios { Peers, run_command, write_file }
import ../days { Days, every_day }
import ../fake_services { Services, Shop }
import ../limits { Limits }
import ../main { with_files }
import ./setup {
  Place, north_place, on_sale, orders_at_north, pauses_of, printed_by, refusal_of, sell_out,
  south_place, with_services, write_dishes, write_all_places,
}

with scenarios
with Peers = Services {}

const weekly_menu = `
  {"restaurant": "Rosa's", "dishes": [
    {"name": "Soup", "price": 6, "allergy_note": "Contains celery."},
    {"name": "Lunch", "price": 13,
     "hours": {"from": "11:30", "until": "14:30", "days": ["Fri", "Mon", "Wed", "Tue", "Thu"]},
     "choices": [{"name": "Starter", "options": [
       {"name": "Cup", "price": 0.5, "serves": {"dish": "Soup"}}, {"name": "Bread"}]}]},
    {"name": "Roast", "price": 18, "hours": {"from": "00:00", "until": "24:00", "days": ["Sun"]}},
    {"name": "Pancakes", "price": 7, "hours": {"from": "08:00", "until": "11:00"}}]}
  `

const weekly_places = `
  {"services": [
    {"name": "Dashly", "url": "https://dashly.example/api", "markup": {"percent": 10},
     "limits": {"max_allergy_note_length": 80, "option_allergy_notes": true,
                "priced_options": true, "hours": true, "days": true}},
    {"name": "Forkful", "url": "https://forkful.example/api", "markup": {},
     "limits": {"max_allergy_note_length": 80, "hours": true}}]}
  `

fn with_weekly_menu(story: fn()) {
  files = [("menu.json", weekly_menu.bytes), ("places.json", weekly_places.bytes)]
  with_files(files, story)
}

fn write_pancakes(days: Str) {
  pancakes = `
    {"restaurant": "Rosa's", "dishes": [
      {"name": "Pancakes", "price": 7, "hours": {"from": "08:00", "until": "11:00", "days": DAYS}}]}
    `
  write_file("menu.json", pancakes.replace("DAYS", days))
}

const all_seven = `["Sun", "Sat", "Fri", "Thu", "Wed", "Tue", "Mon"]`

// Both services can set hours, but only north can set days.
fn with_days_at_north(north: Shop = Shop {}, story: fn()) {
  with_services(Shop { ..north, knows_days: true }, () => {
    limits = Limits {
      max_allergy_note_length: 50,
      hours: true,
      days: true,
      pauses: pauses_of(north),
    }

    write_all_places(
      Place { ..north_place, limits },
      Place { ..south_place, limits: Limits { max_allergy_note_length: 0, hours: true } },
    )
    story()
  })
}

fn served_at(service: Str) -> List<Text> {
  Peers.shops[service].slots
    .filter_map((_, slot) => slot.on_sale?.hours)
    .map(hours => hours.label())
}

// ## Previews and the page

test "the preview gives a dish's days, or leaves it out where they can't be set" {
  with_weekly_menu(() => {
    expect printed_by("preview") == """
      Dashly: 4 listings
        Soup  $6.60
          Contains celery.
        Lunch  $14.30
          Served on Mon, Tue, Wed, Thu, Fri from 11:30 until 14:30.
          Starter, pick 1: Cup +$0.55 (Contains celery.), Bread
        Roast  $19.80
          Served on Sun from 00:00 until 24:00.
        Pancakes  $7.70
          Served from 08:00 until 11:00.

      Forkful: 2 listings
        Soup  $6.00
          Contains celery.
        Pancakes  $7.00
          Served from 08:00 until 11:00.
        left out: Lunch: its hours can't be set for just some days
        left out: Roast: its hours can't be set for just some days

      """
  })
}

test "the website gives a dish's days" {
  with_weekly_menu(() => {
    expect printed_by("page").lines().filter(line => line.contains("Served")) == [
      "<article><h3>Lunch <span>$13.00</span></h3>"
        + "<p>Served on Mon, Tue, Wed, Thu, Fri from 11:30 until 14:30.</p>"
        + "<p><b>Starter</b>, pick 1:</p><ul><li>Cup +$0.50 "
        + "<span class='allergy'>Contains celery.</span></li><li>Bread </li></ul></article>",
      "<article><h3>Roast <span>$18.00</span></h3>"
        + "<p>Served on Sun from 00:00 until 24:00.</p></article>",
      "<article><h3>Pancakes <span>$7.00</span></h3><p>Served from 08:00 until 11:00.</p></article>",
    ]
  })
}

test "each listing of an expanded dish has its days" {
  with_weekly_menu(() => {
    write_file(
      "menu.json",
      `
        {"restaurant": "Rosa's", "dishes": [
          {"name": "Brunch", "price": 12, "allergy_note": "Contains eggs.",
           "hours": {"from": "09:00", "until": "13:00", "days": ["Sun", "Sat"]},
           "choices": [{"name": "Side", "options": [
             {"name": "Beans"}, {"name": "Bacon", "price": 2}, {"name": "Mushrooms", "price": 1}]}]}]}
        `,
    )
    write_file(
      "places.json",
      `
        {"services": [
          {"name": "TownEats", "url": "https://towneats.example/api", "markup": {"per_dish": 0.25},
           "limits": {"max_allergy_note_length": 80, "max_choices": 0, "hours": true, "days": true}}]}
        `,
    )
    write_file("sold_out.json", `[{"name":"Mushrooms"}]`)
    expect printed_by("preview") == """
      TownEats: 2 listings
        Brunch (Bacon)  $14.25
          Served on Sat, Sun from 09:00 until 13:00.
          Contains eggs.
        Brunch (Beans)  $12.25
          Served on Sat, Sun from 09:00 until 13:00.
          Contains eggs.
        sold out: Brunch (Mushrooms)

      """
  })
}

test "all seven days are the same as none" {
  with_weekly_menu(() => {
    write_pancakes(all_seven)
    expect printed_by("preview") == """
      Dashly: 1 listing
        Pancakes  $7.70
          Served from 08:00 until 11:00.

      Forkful: 1 listing
        Pancakes  $7.00
          Served from 08:00 until 11:00.

      """
  })
}

test "days that are empty, unknown or repeated are a mistake in the menu" {
  with_weekly_menu(() => {
    write_pancakes(each("[]", `["Mon", "Tues"]`, all_seven.replace("Sun", "Sat")))
    expect refusal_of("preview").starts_with(`menucast: in the menu, "dishes[0].hours.days`)
  })
}

test "a combination can't serve a dish on a day when it isn't made" {
  with_weekly_menu(() => {
    dishes = `
      {"name": "Roast", "price": 18, "hours": {"from": "12:00", "until": "16:00", "days": ["Sun"]}},
      {"name": "Weekend deal", "price": 20,
       "hours": {"from": "12:00", "until": "15:00", "days": ["Sat", "Sun"]},
       "choices": [{"name": "Main", "options": [
         {"name": "Beef", "serves": {"dish": "Roast"}}, {"name": "Salad"}]}]}
      `
    write_dishes([dishes])
    expect refusal_of("preview")
      == "menucast: in the menu, Weekend deal: Roast is only made on Sun from 12:00 until 16:00\n"
  })
}

// ## Publishing

test "a dish that gains days is replaced where they can be set, and removed elsewhere" {
  with_days_at_north(() => {
    write_pancakes("null")
    expect run_command("publish").exit_code == 0

    write_pancakes(`["Sun", "Sat"]`)
    expect printed_by("publish") == """
      north: 1 of 1 live, 1 uploaded, 1 taken down
        live: Pancakes

      south: 0 of 0 live, 0 uploaded, 1 taken down
        removed: Pancakes
        left out: Pancakes: its hours can't be set for just some days

      website: the whole menu is live, and was uploaded

      """
    expect served_at("north") == ["on Sat, Sun from 08:00 until 11:00"]
    expect on_sale("south").is_empty()
  })
}

test "the same days in another order, or all seven for none, upload and remove nothing" {
  (before, after) = each<(Text, Text)>((`["Sun", "Sat"]`, `["Sat", "Sun"]`), ("null", all_seven))
  with_days_at_north(() => {
    write_pancakes(before)
    expect run_command("publish").exit_code == 0

    write_pancakes(after)
    report = printed_by("publish")
    expect report.count(" 0 uploaded, 0 taken down") == 2 and Peers.site.uploads.size == 1
  })
}

test "the old days aren't on sale during a review" {
  with_days_at_north(Shop { review_time: 1m }, () => {
    write_pancakes(`["Sat", "Sun"]`)
    expect run_command("publish").exit_code == 0

    write_pancakes(`["Sun"]`)
    expect run_command("publish --wait 0s").exit_code == 3 and on_sale("north").is_empty()
    expect run_command("publish").exit_code == 0
    expect served_at("north") == ["on Sun from 08:00 until 11:00"]
  })
}

test "a listing that comes back with other days, or with none, is wrong" {
  with_days_at_north(() => {
    write_pancakes(`["Sat", "Sun"]`)
    expect run_command("publish").exit_code == 0
    days = each<Days>(every_day, [:sun], [:fri, :sat, :sun])
    for _, edit slot in Peers.shops["north"].slots {
      if edit slot.on_sale is some(listing) and edit listing.hours is some(hours) {
        hours.days = days
      }
    }

    run = run_command("check")
    expect run.exit_code == 1
      and run.stdout.contains("not taken down: Pancakes: its name, hours or options were changed")
    expect run_command("publish").exit_code == 0
    expect served_at("north") == ["on Sat, Sun from 08:00 until 11:00"]
  })
}

test "what's sold out stays paused when its days change" {
  with_days_at_north(Shop { pausing: :works }, () => {
    write_pancakes(`["Sat", "Sun"]`)
    sell_out("Pancakes")
    expect run_command("publish").exit_code == 0

    write_pancakes(`["Sun"]`)
    expect run_command("publish").exit_code == 0 and orders_at_north().is_empty()
    expect served_at("north") == ["on Sun from 08:00 until 11:00"]
  })
}
