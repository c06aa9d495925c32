import ./fixtures { example_dish }

const roomy = Limits {
  max_allergy_note_length: 100,
  option_allergy_notes: true,
  priced_options: true,
  multiple_picks: true,
}

fn large_pizza() -> Variant {
  var pizza = Variant.whole(Frozen.of(example_dish("Pizza")))
  pizza.include("Large")
  pizza.exclude("Small")
  pizza
}

test "included options go into the name, the price and the notes, and use up picks" {
  var pizza = large_pizza()
  pizza.include("Anchovies")
  listing = Offer(pizza, Markup { basis_points: 1000, per_dish: 25 }, roomy).listing

  expect listing.name == "Pizza (Large, Anchovies)" and listing.price == 1785
  expect listing.allergy_notes == ["Contains wheat and milk.", "Contains fish."]
  expect listing.choices.map(choice => choice.name) == ["Crust", "Extras"]
  options = [Option { name: "Olives", price: 110 }, Option { name: "Mushrooms", price: 165 }]
  expect listing.choices[1] == Choice { name: "Extras", min: 0, max: 2, options }
}

test "a variant that would break a rule can't be listed" {
  expect large_pizza().is_listable(Markup {}, roomy)
  expect not Variant.whole(Frozen.of(example_dish("Pizza"))).is_listable(Markup {}, roomy)
  expect not large_pizza().is_listable(Markup { basis_points: 1500 }, roomy)
  expect not large_pizza().is_listable(Markup {}, Limits { ..roomy, option_allergy_notes: false })
}

test "notes fit up to their last character" {
  limits = Limits { max_allergy_note_length: 10 }
  expect limits.shows_on_dish(["Crème", "Nuts"]) and not limits.shows_on_dish(["Crème", "Nuts."])
  expect Limits { max_allergy_note_length: 0 }.shows_on_dish([])
}
