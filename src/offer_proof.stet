// The terms and lemmas that the proof of an Offer's claims uses.
part of offer

// What an Offer remembers of its making, so that one with fewer options can be made from it.
spec fn is_listing_of(
  variant: Variant,
  dish: Dish,
  markup: Markup,
  limits: Limits,
  listing: Listing,
) -> Bool {
  opaque
  variant.dish.value == dish
    and variant.needs_no_split(markup, limits)
    and can_show_notes(dish, variant.included, limits)
    and listing.name.bytes == rules.spelled(dish.name, variant.named())
    and every order: Order {
      can_order(listing, variant.included, order)
        == (variant.covers(order) and rules.kitchen_makes(dish, order))
    }
}

spec fn can_complete(variant: Variant, choice: Choice) -> Bool {
  taken = picked(choice.options, variant.included)
  taken <= choice.max and choice.min <= taken + picked(choice.options, variant.open)
}

spec fn is_copy(listed: Option, option: Option) -> Bool {
  listed.name == option.name and listed.allergy_notes == option.allergy_notes
}

spec fn has_only_open(listed: Choice, choice: Choice, variant: Variant) -> Bool {
  every each in listed.options {
    variant.open.has(each.name) and any option in choice.options { is_copy(each, option) }
  }
}

spec fn has_all_open(listed: Choice, choice: Choice, variant: Variant) -> Bool {
  every option in choice.options {
    if variant.open.has(option.name) {
      any each in listed.options { is_copy(each, option) }
    }
  }
}

proof fn required_picks_change_nothing(required: [Choice], included: Order, order: Order) {
  require every choice in required { is_required_pick(choice, included) }
  claim if every name in included { order.has(name) } {
    options_price(required, order) == 0 and counts_fit(required, order)
  }
}

// ## Rounding the total

// Options whose markup is a whole number of cents don't disturb the rounding of the total.
proof fn total_rounds_once(dish: Dish, variant: Variant, markup: Markup, order: Order) {
  require variant.covers(order),
    every choice in dish.choices { has_whole_markups(choice.options, variant, markup) }
  claim raised(markup, dish.price + options_price(dish.choices, order))
      - raised(markup, dish.price + options_price(dish.choices, variant.included))
    == raised_options_price(markup, dish.choices, order)
      - raised_options_price(markup, dish.choices, variant.included)

  choices_scale(dish.choices, variant, markup, order)
}

spec fn has_whole_markups(options: [Option], variant: Variant, markup: Markup) -> Bool {
  every option in options {
    if variant.open.has(option.name) {
      raised(markup, option.price) * 10_000 == option.price * (10_000 + markup.basis_points)
    }
  }
}

proof fn choices_scale(choices: [Choice], variant: Variant, markup: Markup, order: Order) {
  require variant.covers(order),
    every choice in choices { has_whole_markups(choice.options, variant, markup) }
  claim (
    raised_options_price(markup, choices, order)
      - raised_options_price(markup, choices, variant.included)
  ) * 10_000
    == (options_price(choices, order) - options_price(choices, variant.included))
      * (10_000 + markup.basis_points)

  if choices.last() is some(last) {
    options_scale(last.options, variant, markup, order)
    choices_scale(choices[..choices.size - 1], variant, markup, order)
  }
}

proof fn options_scale(options: [Option], variant: Variant, markup: Markup, order: Order) {
  require variant.covers(order), has_whole_markups(options, variant, markup)
  claim (raised_sum(markup, options, order) - raised_sum(markup, options, variant.included))
      * 10_000
    == (price_sum(options, order) - price_sum(options, variant.included))
      * (10_000 + markup.basis_points)

  if not options.is_empty() {
    options_scale(options[..options.size - 1], variant, markup, order)
  }
}
