import ./fixtures { example_dish, order_of }
import ./menu { Choice, Option }

test "a markup is a percentage and an amount for each dish" {
  order = order_of(["Large", "Thin", "Olives"])
  expect Markup {}.charge(example_dish("Pizza"), order) == 1500
  expect Markup { basis_points: 2000, per_dish: 30 }.charge(example_dish("Pizza"), order) == 1830
}

test "the rounding decides whether three half cents become two cents or three" {
  options = [Option { name: "Jam", price: 150 }, Option { name: "Cream", price: 150 }]
  scone = Dish {
    name: "Scone",
    price: 150,
    choices: [Choice { name: "On", min: 0, max: 2, options }],
  }

  order = order_of(["Jam", "Cream"])
  on_total = Markup { basis_points: 1500 }
  on_each = Markup { basis_points: 1500, rounding: :each_price }

  expect on_total.charge(scone, order) == 518 and on_each.charge(scone, order) == 519
  expect not on_total.adds_up(150) and on_total.adds_up(100) and on_each.adds_up(150)
}
