import ./menu { Choice, Option }

fn dish_with(name: Str, names: [Text]) -> Dish {
  options = names.map(option => Option { name: option })
  Dish { name, price: 100, choices: [Choice { name: "With", min: 0, max: 9, options }] }
}

test "commas and brackets in a name do no harm by themselves" {
  names = Names([
    dish_with("Pizza", ["Large (14 in)", "Ham", "Ham, smoked"]),
    dish_with("Pizza (vegan)", ["Large"]),
  ])
  expect names.is_clear("Pizza", ["Large (14 in)", "Ham", "Ham, smoked"])
  expect names.is_clear("Pizza", ["Ham, smoked"]) and names.is_clear("Pizza (vegan)", ["Large"])
}

test "one option can't be told from two whose names it joins, in any order or case" {
  both = each("Ham, Œuf", "ham, œuf", "Œuf, Ham")
  names = Names([dish_with("Crêpe", ["Large", "Ham", "Œuf", both, "Chives"])])
  expect not names.is_clear("Crêpe", [both])
  expect not names.is_clear("Crêpe", ["Large", both, "Chives"])
  expect names.is_clear("Crêpe", ["Ham", "Œuf"]) == both.starts_with("Œuf")
  expect names.is_clear("Crêpe", ["Large", "Ham", "Chives"])
}

test "a dish with options can't be told from another dish that's spelled like it" {
  names = Names([dish_with("Tea", ["Iced", "Hot) (Milk"]), dish_with("tea (hot)", ["Milk"])])
  expect not names.is_clear("Tea", ["Hot) (Milk"]) and not names.is_clear("tea (hot)", ["Milk"])
  expect names.is_clear("Tea", ["Iced"]) and names.is_clear("tea (hot)", [])
}
