// What the kitchen has run out of, and which dishes and options that takes with it.
import json { Json }
import unicode
import ./menu { Choice, Dish, Order }
import ./offer { Offer }
import ./omission { label_with }
import ./rules

// Every dish and option that's called `name`, or else just that option of `dish`.
pub data Entry { name: Text, dish: Text? = none }

pub Entry is Json { is_saved = true }

// Entries that differ only in their case have the same key.
pub fn Entry.key(self) -> Entry {
  claim is_key_of(result, self)

  Entry { name: unicode.name_key(@name), dish: @dish.map(dish => unicode.name_key(dish)) }
}

pub type SoldOut { pub readonly entries: List<Entry>, keys: Set<Entry> }
  claim every entry in @entries {
    any key in @keys { is_key_of(key, entry) }
  }
  claim every key in @keys {
    any entry in @entries { is_key_of(key, entry) }
  }

pub fn SoldOut.new(entries: [Entry]) -> SoldOut {
  claim result.entries == entries

  SoldOut { entries, keys: Set.of(entries.map(entry => entry.key())) }
}

// Order, case and repeats make no difference.
pub fn SoldOut.is_same_as(self, other: SoldOut) -> Bool { @keys == other.keys }

fn SoldOut.names_dish(self, dish: Text) -> Bool {
  claim result == @lists_dish(dish)

  @keys.has(Entry { name: dish }.key())
}

fn SoldOut.names_option(self, dish: Text, option: Text) -> Bool {
  claim result == @lists_option(dish, option)

  @keys.has(Entry { name: option }.key()) or @keys.has(Entry { name: option, dish }.key())
}

// A served dish that has too few options left needs no case of its own. A serving has its `min` of
// each choice, so one of those is sold out.
fn SoldOut.has_option(self, dish: Dish, option: Text) -> Bool {
  claim result == @stops_option(dish, option)

  @names_option(dish.name, option) or dish.servings.any(serving => {
    serving.option == option
      and (@names_dish(serving.dish)
        or serving.options.any(served => @names_option(serving.dish, served)))
  })
}

pub fn SoldOut.has_dish(self, dish: Dish) -> Bool {
  @names_dish(dish.name) or dish.choices.any(choice => {
    choice.options.count(option => not @has_option(dish, option.name)) < choice.min
  })
}

// In the menu's order.
pub fn SoldOut.options_of(self, dish: Dish) -> List<Text> { @options_among(dish, dish.choices) }

// The same, of just the options in these choices.
pub fn SoldOut.options_among(self, dish: Dish, choices: [Choice]) -> List<Text> {
  claim every name in result {
    rules.has_option(choices, name) and @stops_option(dish, name)
  }

  claim every choice in choices {
    every option in choice.options {
      if @stops_option(dish, option.name) { result.has(option.name) }
    }
  }

  var names = List<Text>()
  for choice in choices {
    for option in choice.options {
      if @has_option(dish, option.name) { names.push(option.name) }
    }
  }

  names
}

// The listing without what's sold out, or none if it has no order left.
pub fn SoldOut.rest_of(self, offer: Offer) -> Offer? {
  claim every order: Order {
    (result is some(rest) and rest.sells(order))
      == (offer.sells(order) and not @stops(offer.dish.value, order))
  }

  claim if result is some(rest) { rest.is_like(offer) }
  claim if result is not none {
    not @lists_dish(offer.dish.name)
      and every name in offer.included { not @stops_option(offer.dish.value, name) }
  }

  if @names_dish(offer.dish.name) { none } else { offer.without(@options_of(offer.dish.value)) }
}

pub fn SoldOut.lines(self, dishes: [Dish]) -> List<Text> {
  var lines = List<Text>()
  for dish in dishes {
    if @has_dish(dish) {
      lines.push("sold out: {dish.name}")
    } else {
      for option in @options_of(dish) { lines.push("sold out: {label_with(dish.name, [option])}") }
    }
  }

  lines
}

// ## The rule, as the proofs understand it

// Whether an order takes something on the list, by itself or as what one of its options serves.
pub spec fn SoldOut.stops(self, dish: Dish, order: Order) -> Bool {
  @lists_dish(dish.name) or any option in order { @stops_option(dish, option) }
}

pub spec fn SoldOut.stops_option(self, dish: Dish, option: Text) -> Bool {
  opaque
  @lists_option(dish.name, option) or any serving in dish.servings {
    serving.option == option
      and (@lists_dish(serving.dish)
        or any served in serving.options { @lists_option(serving.dish, served) })
  }
}

pub spec fn SoldOut.lists_dish(self, dish: Text) -> Bool {
  opaque
  any entry in @entries { entry.dish is none and are_alike(entry.name, dish) }
}

spec fn SoldOut.lists_option(self, dish: Text, option: Text) -> Bool {
  opaque
  any entry in @entries {
    are_alike(entry.name, option) and (if entry.dish is some(named) { are_alike(named, dish) })
  }
}

spec fn is_key_of(key: Entry, entry: Entry) -> Bool {
  key.name == unicode.name_key(entry.name)
    and if entry.dish is some(dish) {
      key.dish is some(folded) and folded == unicode.name_key(dish)
    } else {
      key.dish is none
    }
}

spec fn are_alike(one: Text, other: Text) -> Bool {
  unicode.name_key(one) == unicode.name_key(other)
}
