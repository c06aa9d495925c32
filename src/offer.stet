// A listing that's proved to keep the owner's rules. Only this module can make one.
part offer_proof

import ./limits { Limits }
import ./listing { Listing }
import ./menu { Choice, Dish, Option, Order }
import ./names { name_with }
import ./notes { can_show_notes, is_required_pick, lay_out_notes }
import ./pricing { Markup }
import ./rules {
  can_order, counts_fit, options_price, picked, price_sum, raised, raised_options_price, raised_sum,
}
import ./variant { Variant, nothing_impossible_is_made }

pub type Offer {
  pub readonly dish: Frozen<Dish>,
  pub readonly markup: Markup,
  pub readonly limits: Limits,
  pub readonly included: Order,
  pub readonly listing: Listing,
  variant: Variant,  // what it was made from
}
  // Whatever can be ordered costs what the menu says, plus the markup.
  claim every order: Order {
    if can_order(@listing, @included, order) {
      @listing.price + options_price(@listing.choices, order)
        == rules.right_price(@dish.value, @markup, order)
    }
  }
  // It comes with all of its allergy notes, and the service can show them.
  claim every order: Order {
    if can_order(@listing, @included, order) { rules.has_every_note(@listing, @dish.value, order) }
  }
  claim rules.can_show_notes(@limits, @listing)
  // An included option that's also in a choice has to be picked, as the claims above suppose.
  claim every choice in @listing.choices {
    every option in choice.options {
      if @included.has(option.name) { choice.min == choice.options.size }
    }
  }
  // The kitchen makes it, and at the times when it can be ordered.
  claim every order: Order {
    if can_order(@listing, @included, order) { rules.kitchen_makes(@dish.value, order) }
  }
  claim @listing.hours == @dish.hours and rules.can_set_hours(@limits, @dish.value)
  // A service that doesn't understand days isn't sent that field.
  claim if @listing.hours is some(hours) { @limits.days or hours.stand_in().days is none }
  // Its name tells the kitchen the dish, and just the options that it includes.
  claim any options: List<Text> {
    rules.reads_as(@listing.name, @dish.value, options) and rules.are_same(options, @included)
  }
  claim identical(@variant.included, @included)
    and is_listing_of(@variant, @dish.value, @markup, @limits, @listing)

pub spec fn Offer.sells(self, order: Order) -> Bool { can_order(@listing, @included, order) }

pub fn Offer.new(variant: Variant, markup: Markup, limits: Limits) -> Offer {
  proved require variant.is_possible() and variant.needs_no_split(markup, limits)
  proved require can_show_notes(variant.dish.value, variant.included, limits)
  proved require rules.can_set_hours(limits, variant.dish.value)
  claim result.dish.value == variant.dish.value
    and result.markup == markup
    and result.limits == limits
  claim identical(result.included, variant.included)
    and result.listing.name.bytes == rules.spelled(variant.dish.name, variant.named())

  // It sells every one of the variant's orders that the kitchen makes.
  claim every order: Order {
    result.sells(order)
      == (variant.covers(order) and rules.kitchen_makes(variant.dish.value, order))
  }

  dish = variant.dish
  included_names = variant.included_names()
  layout = lay_out_notes(dish.value, variant.included, limits)
  open_choices = listed_choices(dish.choices, variant, markup)
  spec open = open_choices
  spec required = layout.required
  listing = Listing {
    name: name_with(dish.name, included_names),
    section: dish.section,
    description: dish.description,
    price: markup.charge(dish.value, variant.included),
    allergy_notes: layout.on_dish,
    hours: dish.hours,
    choices: open_choices + layout.required,
  }

  prove every order: Order {
    if variant.covers(order) {
      options_price(listing.choices, order) == options_price(open, order)
        and counts_fit(listing.choices, order) == counts_fit(open, order)
    }
  } by {
    required_picks_change_nothing(required, variant.included, order)
  }

  prove every order: Order {
    if can_order(listing, variant.included, order) { variant.covers(order) }
  }

  prove every order: Order {
    if variant.covers(order) {
      listing.price + options_price(listing.choices, order)
        == rules.right_price(dish.value, markup, order)
    }
  } by {
    if markup.rounding is :total and variant.covers(order) {
      total_rounds_once(dish.value, variant, markup, order)
    }
  }

  prove every choice in dish.choices {
    every option in choice.options {
      if variant.open.has(option.name) {
        picked(choice.options, variant.open) > 0
          and every note in option.allergy_notes { rules.sees_note(listing, option.name, note) }
      }
    }
  }

  prove rules.reads_as(listing.name, dish.value, included_names)
    and rules.are_same(included_names, variant.included)
  prove every order: Order {
    can_order(listing, variant.included, order)
      == (variant.covers(order) and rules.kitchen_makes(dish.value, order))
  }

  prove is_listing_of(variant, dish.value, markup, limits, listing)
  Offer { dish, markup, limits, included: variant.included, listing, variant }
}

// The same listing without these options, with each `max` cut to the options left and an emptied
// choice dropped. It's none if that leaves no order.
pub fn Offer.without(self, names: [Text]) -> Offer? {
  claim every order: Order {
    (result is some(rest) and rest.sells(order))
      == (@sells(order) and every name in names { not order.has(name) })
  }

  claim if result is some(rest) { rest.is_like(self) }

  if names.any(name => @included.has(name)) { return none }
  if not names.any(name => @variant.open.has(name)) { return self }

  fewer = @variant.without(names)
  if fewer.is_possible() { return Offer(fewer, @markup, @limits) }

  prove every order: Order {
    not (fewer.covers(order) and rules.kitchen_makes(fewer.dish.value, order))
  } by {
    nothing_impossible_is_made(fewer, order)
  }

  none
}

// Whether both are of one dish, with the same name, markup and limits.
pub spec fn Offer.is_like(self, other: Offer) -> Bool {
  @dish.value == other.dish.value
    and @markup == other.markup
    and @limits == other.limits
    and @listing.name == other.listing.name
}

// What's left of the choices for the customer to decide.
fn listed_choices(choices: [Choice], variant: Variant, markup: Markup) -> List<Choice> {
  proved require every choice in choices { can_complete(variant, choice) }
  claim every order: Order {
    if variant.covers(order) { counts_fit(result, order) == counts_fit(choices, order) }
  }

  claim every order: Order {
    if variant.covers(order) {
      options_price(result, order) + raised_options_price(markup, choices, variant.included)
        == raised_options_price(markup, choices, order)
    }
  }

  claim every listed in result {
    any choice in choices { has_only_open(listed, choice, variant) }
  }

  claim every choice in choices {
    picked(choice.options, variant.open) == 0
      or any listed in result { has_all_open(listed, choice, variant) }
  }

  var all_listed = List<Choice>()
  for choice in choices {
    listed = listed_choice(choice, variant, markup)
    if not listed.options.is_empty() { all_listed.push(listed) }
  }

  all_listed
}

fn listed_choice(choice: Choice, variant: Variant, markup: Markup) -> Choice {
  proved require can_complete(variant, choice)
  claim result.options.size == picked(choice.options, variant.open)
  claim has_only_open(result, choice, variant) and has_all_open(result, choice, variant)
  claim result.options.size > 0 or result.min == 0
  claim every order: Order {
    if variant.covers(order) {
      (result.min <= picked(result.options, order) <= result.max)
        == (choice.min <= picked(choice.options, order) <= choice.max)
    }
  }

  claim every order: Order {
    if variant.covers(order) {
      price_sum(result.options, order) + raised_sum(markup, choice.options, variant.included)
        == raised_sum(markup, choice.options, order)
    }
  }

  taken = choice.count_in(variant.included)
  options = listed_options(choice.options, variant, markup)
  Choice {
    name: choice.name,
    min: max(choice.min - taken, 0),
    max: min(choice.max - taken, options.size),
    options,
  }
}

fn listed_options(options: [Option], variant: Variant, markup: Markup) -> List<Option> {
  claim result.size == picked(options, variant.open)
  claim every order: Order {
    if variant.covers(order) {
      picked(result, order) + picked(options, variant.included) == picked(options, order)
    }
  }

  claim every order: Order {
    if variant.covers(order) {
      price_sum(result, order) + raised_sum(markup, options, variant.included)
        == raised_sum(markup, options, order)
    }
  }

  claim every listed in result {
    variant.open.has(listed.name) and any option in options { is_copy(listed, option) }
  }

  claim every option in options {
    if variant.open.has(option.name) {
      any listed in result { is_copy(listed, option) }
    }
  }

  var all_listed = List<Option>()
  for at, option in options {
    invariant every order: Order {
      if variant.covers(order) {
        picked(all_listed, order) + picked(options[..at], variant.included)
          == picked(options[..at], order)
      }
    }

    invariant every order: Order {
      if variant.covers(order) {
        price_sum(all_listed, order) + raised_sum(markup, options[..at], variant.included)
          == raised_sum(markup, options[..at], order)
      }
    }

    if variant.open.has(option.name) {
      all_listed.push(Option { ..option, price: markup.raise(option.price) })
    }
  }

  all_listed
}
