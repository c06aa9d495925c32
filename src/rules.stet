// The owner's rules, as the proofs understand them. None of this runs, and it calls none of the
// code that it judges.
import ./menu { Choice, Dish, Order }
import ./pricing { Markup }

pub spec fn picked(choice: Choice, order: Order) -> Int {
  choice.options.count(option => order.has(option.name))
}

pub spec fn counts_fit(choices: [Choice], order: Order) -> Bool {
  every choice in choices { choice.min <= picked(choice, order) <= choice.max }
}

pub spec fn has_option(choices: [Choice], name: Text) -> Bool {
  any choice in choices {
    any option in choice.options { option.name == name }
  }
}

pub spec fn kitchen_makes(dish: Dish, order: Order) -> Bool {
  every name in order { has_option(dish.choices, name) }
    and counts_fit(dish.choices, order)
    and every rule in dish.forbidden {
      any name in rule { not order.has(name) }
    }
}

pub spec fn choice_price(choice: Choice, order: Order) -> Int {
  choice.options.sum(option => if order.has(option.name) { option.price } else { 0 })
}

pub spec fn options_price(choices: [Choice], order: Order) -> Int {
  choices.sum(choice => choice_price(choice, order))
}

// Adds the markup's percentage, and rounds to the nearest cent, with half a cent going up.
pub spec fn raised(markup: Markup, cents: Int) -> Int {
  (cents * (10_000 + markup.basis_points) + 5_000) / 10_000
}

pub spec fn raised_choice_price(markup: Markup, choice: Choice, order: Order) -> Int {
  choice.options.sum(option => if order.has(option.name) {
    raised(markup, option.price)
  } else {
    0
  })
}

pub spec fn raised_options_price(markup: Markup, choices: [Choice], order: Order) -> Int {
  choices.sum(choice => raised_choice_price(markup, choice, order))
}

// What the master menu says, plus the service's stated markup.
pub spec fn right_price(dish: Dish, markup: Markup, order: Order) -> Int {
  markup.per_dish + match markup.rounding {
    :total => raised(markup, dish.price + options_price(dish.choices, order))
    :each_price => raised(markup, dish.price) + raised_options_price(markup, dish.choices, order)
  }
}
