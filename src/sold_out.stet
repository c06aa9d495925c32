// What the kitchen has run out of, and which dishes and options that takes with it.
import json { Json }
import unicode
import ./menu { Dish, Order }
import ./offer { Offer }
import ./omission { label_with }

// Every dish and option that's called `name`, or else just that option of `dish`.
pub data Entry { name: Text, dish: Text? = none }

pub Entry is Json { is_saved = true }

// Entries that differ only in their case have the same key.
pub fn Entry.key(self) -> Entry {
  Entry { name: unicode.name_key(@name), dish: @dish.map(dish => unicode.name_key(dish)) }
}

pub type SoldOut { keys: Set<Entry> }

pub fn SoldOut.new(entries: [Entry]) -> SoldOut {
  // An order is stopped just if it takes something on the list, by itself or in a combination.
  claim every dish: Dish, order: Order { result.stops(dish, order) == takes(entries, dish, order) }

  SoldOut { keys: Set.of(entries.map(entry => entry.key())) }
}

pub spec fn SoldOut.stops(self, dish: Dish, order: Order) -> Bool {
  @names_dish(dish.name) or any option in order { @has_option(dish, option) }
}

fn SoldOut.names_dish(self, dish: Text) -> Bool { @keys.has(Entry { name: dish }.key()) }

fn SoldOut.names_option(self, dish: Text, option: Text) -> Bool {
  @keys.has(Entry { name: option }.key()) or @keys.has(Entry { name: option, dish }.key())
}

// A served dish that has too few options left needs no case of its own. A serving has its `min` of
// each choice, so one of those is sold out.
pub fn SoldOut.has_option(self, dish: Dish, option: Text) -> Bool {
  @names_option(dish.name, option) or dish.servings.any(serving => {
    serving.option == option
      and (@names_dish(serving.dish)
        or serving.options.any(served => @names_option(serving.dish, served)))
  })
}

pub fn SoldOut.has_dish(self, dish: Dish) -> Bool {
  @names_dish(dish.name) or dish.choices.any(choice => {
    choice.options.count(option => not @has_option(dish, option.name)) < choice.min
  })
}

// In the menu's order.
pub fn SoldOut.options_of(self, dish: Dish) -> List<Text> {
  dish.choices
    .flat_map(choice => choice.options.map(option => option.name))
    .filter(name => @has_option(dish, name))
}

// The listing without what's sold out, or none if it has no order left.
pub fn SoldOut.rest_of(self, offer: Offer) -> Offer? {
  claim every order: Order {
    (result is some(rest) and rest.sells(order))
      == (offer.sells(order) and not @stops(offer.dish.value, order))
  }

  claim if result is some(rest) { rest.is_like(offer) }

  if @names_dish(offer.dish.name) { none } else { offer.without(@options_of(offer.dish.value)) }
}

pub fn SoldOut.lines(self, dishes: [Dish]) -> List<Text> {
  var lines = List<Text>()
  for dish in dishes {
    if @has_dish(dish) {
      lines.push("sold out: {dish.name}")
    } else {
      for option in @options_of(dish) { lines.push("sold out: {label_with(dish.name, [option])}") }
    }
  }

  lines
}

// ## The rule, as the proofs understand it

// Whether an order takes something on the list, by itself or as what one of its options serves.
pub spec fn takes(entries: [Entry], dish: Dish, order: Order) -> Bool {
  lists_dish(entries, dish.name)
    or any option in order { lists_option(entries, dish.name, option) }
    or any serving in dish.servings {
      order.has(serving.option)
        and (lists_dish(entries, serving.dish)
          or any option in serving.options { lists_option(entries, serving.dish, option) })
    }
}

spec fn lists_dish(entries: [Entry], dish: Text) -> Bool {
  any entry in entries { entry.dish is none and are_alike(entry.name, dish) }
}

spec fn lists_option(entries: [Entry], dish: Text, option: Text) -> Bool {
  any entry in entries {
    are_alike(entry.name, option) and (if entry.dish is some(named) { are_alike(named, dish) })
  }
}

spec fn are_alike(one: Text, other: Text) -> Bool {
  unicode.name_key(one) == unicode.name_key(other)
}
