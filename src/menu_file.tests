import ./fixtures { example_menu_json }

fn mistake_with(dishes: Str) -> Text {
  _ = parse(`{"restaurant": "R", "dishes": [` + dishes + "]}") catch e { return e.message }
  "no mistake"
}

test "the example menu is read, with its prices in cents" {
  whole = parse(example_menu_json)
  expect whole.restaurant == "Rosa's Kitchen" and whole.currency == "$"
  expect whole.dishes[0].price == 650 and whole.dishes[0].allergy_notes == ["Contains celery."]
}

test "a field that's misspelled, repeated or out of range is refused" {
  expect mistake_with(`{"name": "A", "price": 1, "alergy_note": "Nuts."}`).contains("alergy_note")
  expect mistake_with(`{"name": "A", "price": 1, "allergy_note": " "}`).contains("isn't blank")
  expect mistake_with(`{"name": "A", "price": 1, "price": 2}`) != "no mistake"
  expect mistake_with(`{"name": "A", "price": 1.005}`).contains("price")
  expect mistake_with(`{"name": "A", "price": -1}`).contains("price")
  expect mistake_with(`{"name": "A\nB", "price": 1}`).contains("one line")
  expect mistake_with(`{"name": "A", "price": 1, "hours": {"from": "14:00", "until": "11:00"}}`)
    .contains("before")
}

test "two dishes can't share a name, however it's capitalized" {
  expect mistake_with(`{"name": "Tea", "price": 1}, {"name": "tea", "price": 2}`)
    == "two dishes are called tea"
}

fn mistake_with_choice(choice: Str, forbidden: Str = "[]") -> Text {
  mistake_with(
    `{"name": "A", "price": 1, "choices": [{"name": "Size", `
      + choice
      + `}], "forbidden": `
      + forbidden
      + "}"
  )
}

test "choices and forbidden combinations have to make sense" {
  big = `"options": [{"name": "Big"}]`
  expect mistake_with_choice(big, `[["Big"]]`) == "no mistake"
  expect mistake_with_choice(`"min": 2, ` + big) == "A: Size has a min above its max"
  expect mistake_with_choice(`"options": []`) == "A: Size has fewer options than its min"
  expect mistake_with_choice(`"options": [{"name": "Big"}, {"name": "Big"}]`)
    == "A: two options are called Big"
  expect mistake_with_choice(big, `[["Bgi"]]`)
    == "A: Bgi is forbidden, but isn't one of its options"
  expect mistake_with_choice(big, `[[]]`) == "A: a forbidden combination is empty"
}
