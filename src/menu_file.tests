import random
import ./drawn_files { random_menu_file }
import ./fixtures { example_dish, example_menu_json, order_of }

fn mistake_with(dishes: Str) -> Text {
  _ = parse(`{"restaurant": "R", "dishes": [` + dishes + "]}") catch e { return e.message }
  "no mistake"
}

test "the example menu is read, with its prices in cents" {
  whole = parse(example_menu_json)
  expect whole.restaurant == "Rosa's Kitchen" and whole.currency == "$"
  expect whole.dishes[0].price == 650 and whole.dishes[0].allergy_notes == ["Contains celery."]
}

test "a field that's misspelled, repeated or out of range is refused" {
  expect mistake_with(`{"name": "A", "price": 1, "alergy_note": "Nuts."}`).contains("alergy_note")
  expect mistake_with(`{"name": "A", "price": 1, "allergy_note": " "}`).contains("isn't blank")
  expect mistake_with(`{"name": "A", "price": 1, "price": 2}`) != "no mistake"
  expect mistake_with(`{"name": "A", "price": 1.005}`).contains("price")
  expect mistake_with(`{"name": "A", "price": -1}`).contains("price")
  expect mistake_with(`{"name": "A\nB", "price": 1}`).contains("one line")
  expect mistake_with(`{"name": "A", "price": 1, "hours": {"from": "14:00", "until": "11:00"}}`)
    .contains("before")
}

test "two dishes can't share a name, however it's capitalized" {
  expect mistake_with(`{"name": "Tea", "price": 1}, {"name": "tea", "price": 2}`)
    == "two dishes are called tea"
}

fn mistake_with_choice(choice: Str, forbidden: Str = "[]") -> Text {
  mistake_with(
    `{"name": "A", "price": 1, "choices": [{"name": "Size", `
      + choice
      + `}], "forbidden": `
      + forbidden
      + "}"
  )
}

test "choices and forbidden combinations have to make sense" {
  big = `"options": [{"name": "Big"}]`
  expect mistake_with_choice(big, `[["Big"]]`) == "no mistake"
  expect mistake_with_choice(`"min": 2, ` + big) == "A: Size has a min above its max"
  expect mistake_with_choice(`"options": []`) == "A: Size has fewer options than its min"
  expect mistake_with_choice(`"options": [{"name": "Big"}, {"name": "Big"}]`)
    == "A: two options are called Big"
  expect mistake_with_choice(big, `[["Bgi"]]`)
    == "A: Bgi is forbidden, but isn't one of its options"
  expect mistake_with_choice(big, `[[]]`) == "A: a forbidden combination is empty"
}

test "a combination has its own price, and the allergy notes of the dishes that it serves" {
  lunch = example_dish("Lunch for one")
  order = order_of(["Soup", "Anchovy pizza"])
  expect lunch.price_of(order) == 1500
  expect lunch.allergy_notes_of(order)
    == ["Contains celery.", "Contains wheat and milk.", "Contains fish."]
}

// The combination comes first, before the dish that it serves.
fn mistake_serving(serving: Str, hours: Str, pie_days: Str = "null") -> Text {
  dishes = `
    {"name": "Lunch", "price": 9, "hours": HOURS,
     "choices": [{"name": "Main", "options": [{"name": "Pie", "serves": SERVING}]}]},
    {"name": "Pie", "price": 5, "hours": {"from": "11:00", "until": "15:00", "days": DAYS},
     "choices": [{"name": "Top", "min": 0, "max": 2, "options": [{"name": "Jam"}, {"name": "Ham"}]}],
     "forbidden": [["Jam", "Ham"]]}
    `
  mistake_with(dishes.replace("HOURS", hours).replace("SERVING", serving).replace("DAYS", pie_days))
}

test "a combination is no way around the kitchen's rules" {
  noon = `{"from": "12:00", "until": "15:00"}`
  expect mistake_serving(`{"dish": "Pie", "options": ["Jam"]}`, noon) == "no mistake"
  expect mistake_serving(`{"dish": "Pie", "options": ["Jam", "Ham"]}`, noon)
    == "Lunch: the kitchen doesn't make Pie with [Jam, Ham]"
  expect mistake_serving(`{"dish": "Lunch"}`, noon)
    == "Lunch: Lunch isn't on the menu, or is a combination itself"

  hours = each("null", noon.replace("12:00", "10:59"), noon.replace("15:00", "15:01"))
  expect mistake_serving(`{"dish": "Pie"}`, hours)
    == "Lunch: Pie is only made from 11:00 until 15:00"
}

fn mistake_on(lunch_days: Str, pie_days: Str) -> Text {
  noon = `{"from": "12:00", "until": "15:00", "days": ` + lunch_days + "}"
  mistake_serving(`{"dish": "Pie"}`, noon, pie_days)
}

test "a combination can't serve a dish on a day when it isn't made" {
  weekend = `["Sun", "Sat"]`
  all_seven = `["Mon", "Tue", "Wed", "Thu", "Fri", "Sat", "Sun"]`
  expect mistake_on(`["Sun"]`, weekend) == "no mistake"
  expect mistake_on(`["Sat", "Sun"]`, weekend) == "no mistake"
  expect mistake_on(weekend, "null") == "no mistake"
  expect mistake_on("null", all_seven) == "no mistake"
  expect mistake_on(each("null", all_seven, `["Mon"]`, `["Fri", "Sat"]`), weekend)
    == "Lunch: Pie is only made on Sat, Sun from 11:00 until 15:00"
}

test "a menu is read as it was written, unless a combination gets around the kitchen" (seed: u64) {
  var rng = random.new(seed)
  for _ in 0..20 {
    file = random_menu_file(edit rng)
    if file.is_valid {
      expect parse(file.text).dishes == file.dishes
    } else {
      expect parse(file.text) fails Mistake { .. }
    }
  }
}
