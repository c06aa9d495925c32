import ./fixtures { example_dish, roomy }

fn large_pizza() -> Variant {
  var pizza = Variant.whole(Frozen.of(example_dish("Pizza")))
  pizza.include("Large")
  pizza.exclude("Small")
  pizza
}

test "included options go into the name, the price and the notes, and use up picks" {
  var pizza = large_pizza()
  pizza.include("Anchovies")
  listing = Offer(pizza, Markup { basis_points: 1000, per_dish: 25 }, roomy).listing

  expect listing.name == "Pizza (Large, Anchovies)" and listing.price == 1785
  expect listing.allergy_notes == ["Contains wheat and milk.", "Contains fish."]
  expect listing.choices.map(choice => choice.name) == ["Crust", "Extras"]
  options = [Option { name: "Olives", price: 110 }, Option { name: "Mushrooms", price: 165 }]
  expect listing.choices[1] == Choice { name: "Extras", min: 0, max: 2, options }
}

test "notes fit up to their last character" {
  limits = Limits { max_allergy_note_length: 10 }
  expect limits.shows_on_dish(["Crème", "Nuts"]) and not limits.shows_on_dish(["Crème", "Nuts."])
  expect Limits { max_allergy_note_length: 0 }.shows_on_dish([])
}

test "an included option whose note doesn't fit on the dish has to be picked, at no more cost" {
  var pizza = large_pizza()
  pizza.include("Anchovies")
  listing = Offer(pizza, Markup {}, Limits { ..roomy, max_allergy_note_length: 30 }).listing

  expect listing.price == 1600 and listing.allergy_notes == ["Contains wheat and milk."]
  options: List<Option> = [Option { name: "Anchovies", allergy_notes: ["Contains fish."] }]
  expect listing.choices.last() == Choice { name: "Comes with", min: 1, max: 1, options }
}
