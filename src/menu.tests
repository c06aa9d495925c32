import ./fixtures { example_dish, order_of }

test "the kitchen makes only whole orders that it doesn't forbid" {
  pizza = example_dish("Pizza")
  expect pizza.allows(order_of(["Large", "Stuffed", "Olives", "Anchovies"]))
  expect not pizza.allows(order_of(["Small", "Stuffed"]))
  expect not pizza.allows(order_of(["Small"]))
  expect not pizza.allows(order_of(["Small", "Large", "Thin"]))
  expect not pizza.allows(order_of(["Small", "Thin", "Pineapple"]))
}

test "an order has the prices and the allergy notes of its options" {
  pizza = example_dish("Pizza")
  order = order_of(["Large", "Thin", "Anchovies"])
  expect pizza.price_of(order) == 1600
  expect pizza.allergy_notes_of(order) == ["Contains wheat and milk.", "Contains fish."]
}

test is_time_of_day {
  "00:00" => true
  "23:59" => true
  "24:00" => true
  "24:01" => false
  "9:30"  => false
  "09:60" => false
}

const lunchtime = `{"from":"11:30","until":"14:30"}`

fn with_days(days: Str) -> Text { lunchtime.replace("}", `,"days":` + days + "}") }

fn as_sent(written: Str) -> Text { json.encode(json.decode_strict<Hours>(written)) }

test "days are sent in the week's order, and all seven as none" {
  expect as_sent(with_days(`["Sun","Mon","Wed"]`)) == with_days(`["Mon","Wed","Sun"]`)
  expect as_sent(with_days(`["Sun","Sat","Fri","Thu","Wed","Tue","Mon"]`)) == lunchtime
  expect as_sent(with_days("null")) == lunchtime
  expect as_sent(lunchtime) == lunchtime
}

test "days can't be empty, repeated or spelled any other way" {
  days = each("[]", `["Sat","Sun","Sat"]`, `["mon"]`, `["Monday"]`, "[0]", "[null]", `"Mon"`)
  expect as_sent(with_days(days)) fails json.Error { .. }
}
