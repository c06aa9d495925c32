// The owner's rules, as the proofs understand them. None of this runs, and it calls none of the
// code that it judges.
import ./days { Day }
import ./limits { Limits }
import ./listing { Listing }
import ./menu { Choice, Dish, Option, Order }
import ./omission { Reason }
import ./pricing { Markup }

pub spec fn picked(options: [Option], order: Order) -> Int {
  options.count(option => order.has(option.name))
}

pub spec fn counts_fit(choices: [Choice], order: Order) -> Bool {
  every choice in choices { choice.min <= picked(choice.options, order) <= choice.max }
}

pub spec fn has_option(choices: [Choice], name: Text) -> Bool {
  any choice in choices {
    any option in choice.options { option.name == name }
  }
}

pub spec fn kitchen_makes(dish: Dish, order: Order) -> Bool {
  every name in order { has_option(dish.choices, name) }
    and counts_fit(dish.choices, order)
    and every rule in dish.forbidden {
      any name in rule { not order.has(name) }
    }
}

pub spec fn have_distinct_names(dishes: [Dish]) -> Bool {
  every later in 0..dishes.size {
    every earlier in 0..later { dishes[earlier].name != dishes[later].name }
  }
}

pub spec fn price_sum(options: [Option], order: Order) -> Int {
  options.sum(option => if order.has(option.name) { option.price } else { 0 })
}

pub spec fn options_price(choices: [Choice], order: Order) -> Int {
  choices.sum(choice => price_sum(choice.options, order))
}

// Adds the markup's percentage, and rounds to the nearest cent, with half a cent going up.
pub spec fn raised(markup: Markup, cents: Int) -> Int {
  (cents * (10_000 + markup.basis_points) + 5_000) / 10_000
}

pub spec fn raised_sum(markup: Markup, options: [Option], order: Order) -> Int {
  options.sum(option => if order.has(option.name) { raised(markup, option.price) } else { 0 })
}

pub spec fn raised_options_price(markup: Markup, choices: [Choice], order: Order) -> Int {
  choices.sum(choice => raised_sum(markup, choice.options, order))
}

// What the master menu says, plus the service's stated markup.
pub spec fn right_price(dish: Dish, markup: Markup, order: Order) -> Int {
  markup.per_dish + match markup.rounding {
    :total => raised(markup, dish.price + options_price(dish.choices, order))
    :each_price => raised(markup, dish.price) + raised_options_price(markup, dish.choices, order)
  }
}

// Whether a customer can get this order from a listing that always comes with `included`.
pub spec fn can_order(listing: Listing, included: Order, order: Order) -> Bool {
  every name in included { order.has(name) }
    and every name in order { included.has(name) or has_option(listing.choices, name) }
    and counts_fit(listing.choices, order)
}

pub spec fn notes_fit(limits: Limits, notes: [Text]) -> Bool {
  notes.sum(note => note.char_count() + 1) - 1 <= limits.max_allergy_note_length
}

// Whether the customer sees a note, either on the listing or beside the option that's named.
pub spec fn sees_note(listing: Listing, option_name: Text, note: Text) -> Bool {
  listing.allergy_notes.has(note) or any choice in listing.choices {
    any option in choice.options {
      option.name == option_name and option.allergy_notes.has(note)
    }
  }
}

pub spec fn has_every_note(listing: Listing, dish: Dish, order: Order) -> Bool {
  every note in dish.allergy_notes { listing.allergy_notes.has(note) }
    and every choice in dish.choices {
      every option in choice.options {
        if order.has(option.name) {
          every note in option.allergy_notes { sees_note(listing, option.name, note) }
        }
      }
    }
}

pub spec fn can_show_notes(limits: Limits, listing: Listing) -> Bool {
  notes_fit(limits, listing.allergy_notes) and every choice in listing.choices {
    every option in choice.options {
      option.allergy_notes.is_empty()
        or (limits.option_allergy_notes and notes_fit(limits, option.allergy_notes))
    }
  }
}

pub spec fn has_days_off(dish: Dish) -> Bool {
  dish.hours is some(hours) and any day: Day { not hours.days.has(day) }
}

pub spec fn can_set_hours(limits: Limits, dish: Dish) -> Bool {
  (limits.hours or dish.hours is none) and (limits.days or not has_days_off(dish))
}

// ## What the kitchen reads

pub spec fn spelled(dish: Text, options: [Text]) -> [u8] {
  if options.is_empty() { dish.bytes } else { dish.bytes + " (" + options.join(", ") + ")" }
}

pub spec fn are_same(options: [Text], included: Order) -> Bool {
  every name in options { included.has(name) } and every name in included { options.has(name) }
}

// Whether `name` can be read as this dish with these of its options, which may be in any order.
pub spec fn reads_as(name: [u8], dish: Dish, options: [Text]) -> Bool {
  name == spelled(dish.name, options)
    and every option in options { has_option(dish.choices, option) }
}

// Whether a name that's meant for `dish` with `included` can be read as `other` and mean anything
// else.
pub spec fn can_be_misread(name: [u8], dish: Text, included: Order, other: Dish) -> Bool {
  any options: List<Text> {
    reads_as(name, other, options) and not (other.name == dish and are_same(options, included))
  }
}

// ## Reasons for leaving something out

pub spec fn is_note_of(dish: Dish, order: Order, note: Text) -> Bool {
  dish.allergy_notes.has(note) or any choice in dish.choices {
    any option in choice.options { order.has(option.name) and option.allergy_notes.has(note) }
  }
}

pub spec fn has_no_repeats(texts: [Text]) -> Bool {
  every later in 0..texts.size {
    every earlier in 0..later { texts[earlier] != texts[later] }
  }
}

// Whether an order's notes wouldn't all fit on the dish, though each were written just once.
pub spec fn too_long_together(dish: Dish, limits: Limits, order: Order) -> Bool {
  any notes: List<Text> {
    has_no_repeats(notes)
      and not notes_fit(limits, notes)
      and every note in notes { is_note_of(dish, order, note) }
  }
}

// Whether the dish and each of the order's options could show their own notes.
pub spec fn fit_apart(dish: Dish, limits: Limits, order: Order) -> Bool {
  limits.option_allergy_notes
    and limits.max_choices != 0
    and limits.max_options != 0
    and notes_fit(limits, dish.allergy_notes)
    and every choice in dish.choices {
      every option in choice.options {
        if order.has(option.name) { notes_fit(limits, option.allergy_notes) }
      }
    }
}

pub spec fn is_made_with(dish: Dish, options: [Text], order: Order) -> Bool {
  kitchen_makes(dish, order) and every name in options { order.has(name) }
}

// Whether a reason is true of the dish with these options.
pub spec fn is_true(reason: Reason, dish: Dish, options: [Text], limits: Limits) -> Bool {
  match reason {
    :allergy_note => every order: Order {
      if is_made_with(dish, options, order) {
        too_long_together(dish, limits, order) and not fit_apart(dish, limits, order)
      }
    }
    :crowded_notes => limits.max_choices is not none and every order: Order {
      if is_made_with(dish, options, order) { too_long_together(dish, limits, order) }
    }
    :hours => dish.hours is not none and not limits.hours
    :days => has_days_off(dish) and not limits.days
    :long_name =>
      limits.max_name_length is some(most) and spelled(dish.name, options).char_count() > most
    :forbidden => every order: Order { not kitchen_makes(dish, order) }
    // These are only tested.
    :too_many_listings | :too_intricate | :unclear_name | :lengthens_names => true
  }
}
