import ./fixtures { example_dish, example_menu, roomy }
import ./menu { Choice, Option }
import ./omission { Omission }

fn flat_names(max_listings: Size) -> List<Text> {
  limits = Limits { ..roomy, max_choices: 0, max_listings }
  plan(example_menu().dishes, Markup {}, limits).offers.map(offer => offer.listing.name)
}

test "every dish gets room before any gets its extras" {
  expect flat_names(10).size == 10 and flat_names(12).size == 10 and flat_names(13).size == 13
  expect flat_names(10).has("Almond cake") and not flat_names(10).has("Pizza (Small, Thin, Olives)")
  expect flat_names(13).has("Almond cake") and flat_names(13).has("Pizza (Small, Thin, Olives)")
}

test "a dish that has no room is skipped for later ones that do" {
  expect flat_names(3) == ["Minestrone", "Green salad", "Almond cake"]
  expect flat_names(0).is_empty()
}

test "a variant never takes the name of another dish" {
  dishes = [example_dish("Pizza"), Dish { name: "Pizza (large)", price: 100 }]
  planned = plan(dishes, Markup {}, roomy)
  expect planned.offers.map(offer => offer.listing.name) == ["Pizza (Small, Thin)", "Pizza (large)"]
  expect planned.left_out == [Omission { dish: "Pizza", options: ["Large"], reason: :unclear_name }]
}

test "a name that could mean two orders is given to neither, and takes no room" {
  options = ["Ham", "Egg", "Ham, egg"].map(name => Option { name })
  toast = Dish {
    name: "Toast",
    price: 300,
    choices: [Choice { name: "On", min: 0, max: 2, options }],
  }

  limits = Limits { ..roomy, max_choices: 0, max_listings: 4 }
  planned = plan([toast, Dish { name: "Tea", price: 200 }], Markup {}, limits)
  expect planned.offers.map(offer => offer.listing.name)
    == ["Toast (Ham)", "Toast (Egg)", "Toast", "Tea"]
}

test "a set meal whose parts stay a choice gets room before another dish's extras do" {
  olives: List<Option> = [Option { name: "Olives", price: 100 }]
  roll: List<Option> = [Option { name: "Roll and butter" }]
  dishes = [
    Dish {
      name: "Pizza",
      price: 900,
      choices: [Choice { name: "On", min: 0, max: 1, options: olives }],
    },
    Dish {
      name: "Soup",
      price: 500,
      choices: [Choice { name: "With", min: 1, max: 1, options: roll }],
    },
  ]

  limits = Limits { ..roomy, priced_options: false, max_name_length: 15, max_listings: 2 }
  expect plan(dishes, Markup {}, limits).offers.map(offer => offer.listing.name)
    == ["Pizza", "Soup"]
}
