import ./fixtures { example_dish, roomy }
import ./menu { Choice, Hours, Option }

fn target_for(dish: Dish, limits: Limits, markup: Markup = Markup {}) -> Target {
  Target { markup, limits, names: Frozen.of(Names([dish])), long_names: :worked_around }
}

// One line for each listing, with its price and choices, and one for each omission.
fn outline(dish: Dish, limits: Limits, markup: Markup = Markup {}) -> List<Text> {
  translation = translate(Frozen.of(dish), target_for(dish, limits, markup), 8)
  listed = translation.offers.map(offer => {
    choices = offer.listing.choices.map(choice => {
      " [{choice.options.map(option => option.name).join(" ")}]"
    })

    "{offer.listing.name} {offer.listing.price}{choices.join("")}"
  })

  listed + translation.left_out.map(each => "no {each.label()}: {each.reason.name}")
}

test "a dish that fits stays whole" {
  expect outline(example_dish("Lunch for one"), roomy)
    == ["Lunch for one 1300 [Soup Salad] [Plain pizza Anchovy pizza]"]
}

test "a dish is split just enough to keep a forbidden combination off the menu" {
  expect outline(example_dish("Pizza"), roomy) == [
    "Pizza (Small, Thin) 1000 [Olives Mushrooms Anchovies]",
    "Pizza (Large) 1400 [Thin Stuffed] [Olives Mushrooms Anchovies]",
  ]
}

test "an option that many rules share takes one split, whichever way round they're written" {
  meats: List<Text> = ["Ham", "Bacon", "Salami", "Beef"]
  fruits: List<Text> = ["Fig", "Pear", "Pineapple", "Tomato"]
  groups: List<List<Text>> = [["Cheese", "Vegan"], ["Thin", "Deep"], meats + fruits]
  choices = groups.map(names => Choice {
    name: "",
    min: if names.size == 2 { 1 } else { 0 },
    max: if names.size == 2 { 1 } else { names.size },
    options: names.map(name => Option { name }),
  })

  var forbidden: List<List<Text>> =
    meats.map(meat => ["Vegan", meat]) + fruits.map(fruit => ["Thin", fruit])
  if each(false, true) { forbidden = forbidden.map(rule => rule.reversed()) }
  expect outline(Dish { name: "Pizza", price: 900, choices, forbidden }, roomy) == [
    "Pizza (Vegan, Thin) 900",
    "Pizza (Vegan, Deep) 900 [Fig Pear Pineapple Tomato]",
    "Pizza (Cheese, Thin) 900 [Ham Bacon Salami Beef]",
    "Pizza (Cheese, Deep) 900 [Ham Bacon Salami Beef Fig Pear Pineapple Tomato]",
  ]
}

test "with no choices at all, each order is a dish of its own" {
  expect outline(example_dish("Lunch for one"), Limits { ..roomy, max_choices: 0 }) == [
    "Lunch for one (Soup, Plain pizza) 1350",
    "Lunch for one (Soup, Anchovy pizza) 1500",
    "Lunch for one (Salad, Plain pizza) 1300",
    "Lunch for one (Salad, Anchovy pizza) 1450",
  ]
}

test "an option moves into the dish if its note or its marked-up price can't stand beside it" {
  pizza = example_dish("Pizza")
  expect outline(pizza, Limits { ..roomy, option_allergy_notes: false }).first_items(2) == [
    "Pizza (Small, Thin, Anchovies) 1200 [Olives Mushrooms]",
    "Pizza (Small, Thin) 1000 [Olives Mushrooms]",
  ]
  expect outline(pizza, roomy, Markup { basis_points: 1500 }).first_items(2) == [
    "Pizza (Small, Thin, Mushrooms) 1323 [Olives Anchovies]",
    "Pizza (Small, Thin) 1150 [Olives Anchovies]",
  ]
}

test "what can't be shown is left out, with the reason" {
  lunch = example_dish("Lunch for one")
  expect outline(example_dish("Minestrone"), Limits { max_allergy_note_length: 15 })
    == ["no Minestrone: allergy_note"]
  expect outline(lunch, Limits { ..roomy, hours: false }) == ["no Lunch for one: hours"]
  expect outline(lunch, Limits { ..roomy, max_name_length: 12 }) == ["no Lunch for one: long_name"]
  expect outline(Dish { ..lunch, forbidden: [["Soup"], ["Salad"]] }, roomy)
    == ["no Lunch for one: forbidden"]
}

test "a dish for just some days is left out where it would be sold on the others" {
  hours = Hours { from: "00:00", until: "24:00", days: [:sun] }
  roast = Dish { name: "Roast", price: 1800, hours }
  expect outline(roast, roomy) == ["Roast 1800"]
  expect outline(roast, Limits { ..roomy, days: false }) == ["no Roast: days"]
  expect outline(roast, Limits { ..roomy, days: false, hours: false }) == ["no Roast: hours"]
}

test "an option whose note fits nowhere is left out, and the rest of the dish is sold" {
  limits = Limits { ..roomy, max_allergy_note_length: 30, option_allergy_notes: false }
  expect outline(example_dish("Pizza"), limits) == [
    "Pizza (Small, Thin) 1000 [Olives Mushrooms]",
    "Pizza (Large) 1400 [Thin Stuffed] [Olives Mushrooms]",
    "no Pizza (Anchovies): allergy_note",
  ]
}

test "a dish that would take too many listings keeps its first extras" {
  lines = outline(example_dish("Pizza"), Limits { ..roomy, max_choices: 0 })
  expect lines.size == 8 and lines[0] == "Pizza (Small, Thin, Olives) 1100"
  expect lines.last_items(2)
    == ["no Pizza (Mushrooms): too_many_listings", "no Pizza (Anchovies): too_many_listings"]
}

test "a billion combinations are given up on at once" {
  options = List.filled_by(30, n => Option { name: "Topping {n}" })
  choices: List<Choice> = [Choice { name: "Toppings", min: 1, max: 30, options }]
  pizza = Dish { name: "Pizza", price: 900, choices }
  flat = Limits { ..roomy, max_choices: 0 }
  expect outline(pizza, Limits { ..flat, max_name_length: each(30, 1000) })
    == ["no Pizza: too_many_listings"]

  // No name this short has room for three toppings, and this pizza needs four.
  fourfold = Dish { ..pizza, choices: [Choice { ..choices[0], min: 4 }] }
  expect outline(fourfold, Limits { ..flat, max_name_length: 30 }) == ["no Pizza: too_intricate"]
}

test "a dish that's too hard to work out isn't said to take too many listings" {
  // Only one topping fits in a name, so this can't take more than 49 listings.
  options = List.filled_by(48, n => Option { name: "Topping {n}", price: 100 })
  choices: List<Choice> = [Choice { name: "Toppings", min: each(0, 1), max: 3, options }]
  pizza = Dish { name: "Pizza", price: 900, choices }
  limits = Limits { max_allergy_note_length: 0, max_name_length: 25 }
  target = target_for(pizza, limits)
  left_out = translate(Frozen.of(pizza), target, 500).left_out
  expect left_out.count(omission => omission.reason is :too_many_listings) == 0
}

test "a dish isn't blamed as a whole for what's only true of its parts" {
  flat = Limits { max_allergy_note_length: 30, max_choices: 0, max_name_length: 10 }
  expect outline(example_dish("Pizza"), flat) == [
    "no Pizza (Anchovies): allergy_note",
    "no Pizza (Small, Thin): long_name",
    "no Pizza (Large): long_name",
  ]
}

test "a line about some options says so if they're still sold along with another" {
  options = ["Ham", "Olives", "Egg", "Fig"].map(name => Option { name })
  choices: List<Choice> = [Choice { name: "Extras", min: 0, max: 4, options }]
  pizza = Dish {
    name: "Pizza",
    price: 900,
    choices,
    forbidden: [["Ham", "Egg"], ["Ham", "Fig"], ["Olives", "Egg"]],
  }

  expect outline(pizza, Limits { ..roomy, max_name_length: 11 }) == [
    "Pizza (Ham) 900 [Olives]",
    "Pizza 900 [Egg Fig]",
    "no Pizza (Olives) without Ham: long_name",
  ]
}

// Its name has 22 characters, and 30 with a size.
fn quattro_formaggi(extras: [Text], forbidden: List<List<Text>> = []) -> Dish {
  sizes: List<Option> = [Option { name: "Small" }, Option { name: "Large" }]
  choices: List<Choice> = [
    Choice { name: "Size", min: 1, max: 1, options: sizes },
    Choice { name: "Extras", min: 0, max: 2, options: extras.map(name => Option { name }) },
  ]

  Dish { name: "Quattro formaggi pizza", price: 1200, choices, forbidden }
}

test "an extra that gives way isn't said to have a long name, if that would fit" {
  pizza = quattro_formaggi(["Ham", "Olives"], [["Small", "Ham"]])
  expect outline(pizza, Limits { ..roomy, max_name_length: 28 }) == [
    "Quattro formaggi pizza 1200 [Small Large] [Olives]",
    "no Quattro formaggi pizza (Ham): lengthens_names",
  ]
}

test "extras are kept in the menu's order, and one that can't be sold costs no later one" {
  pizza = quattro_formaggi(["Olives", "Ham", "Egg"])
  expect outline(pizza, Limits { ..roomy, max_choices: 1, max_name_length: 28 }) == [
    "Quattro formaggi pizza (Ham) 1200 [Small Large]",
    "Quattro formaggi pizza 1200 [Small Large]",
    "no Quattro formaggi pizza (Olives): long_name",
    "no Quattro formaggi pizza (Egg): lengthens_names",
  ]
}

fn takes_all(names: [Text]) -> Choice {
  Choice {
    name: "With",
    min: names.size,
    max: names.size,
    options: names.map(name => Option { name }),
  }
}

fn roast(choices: List<Choice>) -> Dish { Dish { name: "Roast", price: 1800, choices } }

const carvery = Choice {
  name: "Meat",
  min: 1,
  max: 1,
  options: [Option { name: "Beef" }, Option { name: "Pork" }],
}

test "where choices are few, the one that has to stay is kept, and the others go in the name" {
  limits = Limits { ..roomy, max_choices: 1, max_name_length: 20 }
  potatoes = takes_all(["Potatoes and greens"])
  expect outline(roast([potatoes, takes_all(["Gravy"])]), limits)
    == ["Roast (Gravy) 1800 [Potatoes and greens]"]
  expect outline(roast([potatoes, carvery]), limits)
    == ["Roast (Beef) 1800 [Potatoes and greens]", "Roast (Pork) 1800 [Potatoes and greens]"]
  expect outline(roast([potatoes, carvery, takes_all(["Gravy and horseradish"])]), limits)
    == ["no Roast (Potatoes and greens, Gravy and horseradish): long_name"]
}

test "an option that another one calls for stays a choice too, but only where the name needs it" {
  expect outline(example_dish("Pizza"), Limits { ..roomy, max_name_length: 13 }) == [
    "Pizza (Small) 1000 [Thin] [Olives Mushrooms Anchovies]",
    "Pizza (Large) 1400 [Thin Stuffed] [Olives Mushrooms Anchovies]",
  ]
}

test "options don't stay a choice without their prices, their notes or all their picks" {
  var sides = takes_all(["Potatoes", "Greens"])
  sides.options[0].price = 100
  sides.options[1].allergy_notes = ["Contains milk."]
  short = Limits { ..roomy, max_name_length: 20 }
  expect outline(roast([sides]), short) == ["Roast 1800 [Potatoes Greens]"]
  limits = each(
    Limits { ..short, priced_options: false },
    Limits { ..short, option_allergy_notes: false },
    Limits { ..short, multiple_picks: false },
    Limits { ..short, max_options: 1 },
  )

  expect outline(roast([sides]), limits) == ["no Roast (Potatoes, Greens): long_name"]
}

test "a dish isn't lost for want of room for the listings that shorter names would add" {
  pizza = example_dish("Pizza")
  target = target_for(pizza, Limits { ..roomy, max_name_length: 13 })
  expect translate(Frozen.of(pizza), target, 1).offers.map(offer => offer.listing.name)
    == ["Pizza (Large)"]
}

test "a dish that the kitchen never makes isn't blamed on an option's note" {
  pizza = Dish { ..example_dish("Pizza"), forbidden: [["Small"], ["Large"]] }
  expect outline(pizza, Limits { max_allergy_note_length: 30 }) == ["no Pizza: forbidden"]
}

// ## Notes that don't fit on the dish

const terse = Limits {
  max_allergy_note_length: 30,
  priced_options: true,
  option_allergy_notes: true,
}

fn seafood_pizza(extras: [Text], forbidden: [Text]) -> Dish {
  sizes: List<Option> = [Option { name: "Small" }, Option { name: "Large", price: 400 }]
  seafood = [
    Option { name: "Anchovies", price: 200, allergy_notes: ["Contains fish."] },
    Option { name: "Prawns", price: 300, allergy_notes: ["Contains shellfish."] },
  ]
  options = seafood.filter(option => extras.has(option.name))
  Dish {
    name: "Pizza",
    price: 1000,
    allergy_notes: ["Contains wheat and milk."],
    choices: [
      Choice { name: "Size", min: 1, max: 1, options: sizes },
      Choice { name: "Extras", min: 0, max: options.size, options },
    ],
    forbidden: if forbidden.is_empty() { [] } else { [forbidden] },
  }
}

test "a large anchovy pizza is sold, whichever way round the small one is forbidden" {
  rule = each<List<Text>>(["Small", "Anchovies"], ["Anchovies", "Small"])
  expect outline(seafood_pizza(["Anchovies"], rule), terse)
    == ["Pizza (Small) 1000", "Pizza (Large) 1400 [Anchovies]"]
}

test "where one choice has to go, it's not the one whose notes need it" {
  expect outline(seafood_pizza(["Anchovies"], []), Limits { ..terse, max_choices: 1 })
    == ["Pizza (Small) 1000 [Anchovies]", "Pizza (Large) 1400 [Anchovies]"]
}

test "an option that has to join the dish is a required pick too, if that shows its note" {
  pizza = seafood_pizza(["Anchovies", "Prawns"], ["Anchovies", "Prawns"])
  expect outline(pizza, terse)
    == ["Pizza (Anchovies) 1200 [Small Large] [Anchovies]", "Pizza 1000 [Small Large] [Prawns]"]
}

test "required picks share a choice where they can, and otherwise need one each" {
  var pizza = seafood_pizza(["Anchovies", "Prawns"], ["Small"])
  pizza.choices[1].min = 2
  one_choice = Limits { ..terse, max_choices: 1 }
  expect outline(pizza, terse) == ["Pizza (Large, Anchovies, Prawns) 1900 [Anchovies] [Prawns]"]
  expect outline(pizza, Limits { ..one_choice, multiple_picks: true })
    == ["Pizza (Large, Anchovies, Prawns) 1900 [Anchovies Prawns]"]
  expect outline(pizza, one_choice) == ["no Pizza (Large, Anchovies, Prawns): crowded_notes"]
  expect outline(pizza, Limits { ..terse, max_choices: 0 }) == ["no Pizza: allergy_note"]
}

test "an extra isn't left out for want of room that a later extra has made" {
  var pizza = seafood_pizza(["Anchovies"], [])
  pizza.choices[0].options[1].name = "Large enough for two"
  pizza.choices[1].options.insert(0, Option { name: "Olives" })
  target = target_for(pizza, Limits { ..terse, max_choices: 1, max_name_length: 15 })
  translation = translate(Frozen.of(pizza), target.leaving_out_long_names(), 1)
  expect translation.offers[0].listing.choices[0].options.map(option => option.name)
    == ["Olives", "Anchovies"]
  expect translation.left_out.map(omission => omission.reason) == [:long_name]

  // That room was made at the large pizza's cost, so in the end both extras give way.
  expect translate(Frozen.of(pizza), target, 1).offers.map(offer => offer.listing.name) == ["Pizza"]
}
