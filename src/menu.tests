import ./fixtures { example_dish, order_of }

test "the kitchen makes only whole orders that it doesn't forbid" {
  pizza = example_dish("Pizza")
  expect pizza.allows(order_of(["Large", "Stuffed", "Olives", "Anchovies"]))
  expect not pizza.allows(order_of(["Small", "Stuffed"]))
  expect not pizza.allows(order_of(["Small"]))
  expect not pizza.allows(order_of(["Small", "Large", "Thin"]))
  expect not pizza.allows(order_of(["Small", "Thin", "Pineapple"]))
}

test "an order has the prices and the allergy notes of its options" {
  pizza = example_dish("Pizza")
  order = order_of(["Large", "Thin", "Anchovies"])
  expect pizza.price_of(order) == 1600
  expect pizza.allergy_notes_of(order) == ["Contains wheat and milk.", "Contains fish."]
}

test is_time_of_day {
  "00:00" => true
  "23:59" => true
  "24:00" => true
  "24:01" => false
  "9:30"  => false
  "09:60" => false
}
