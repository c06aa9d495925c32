// Reads the owner's menu file, and refuses one that contradicts itself.
part menu_file_rules

import json { Json }
import ./menu { Choice, Dish, Hours, Menu, Option, Order, Serving }
import ./owners_input { Line, Mistake, Price, repeated }
import ./rules

data MenuEntry is Json { restaurant: Line, currency: Line = "$", dishes: List<DishEntry> }

data DishEntry {
  name: Line,
  section: Line = "Menu",
  description: Text = "",
  price: Price,
  allergy_note: Line?,
  hours: Hours?,
  choices: List<ChoiceEntry> = [],
  forbidden: List<List<Text>> = [],
}

data ChoiceEntry { name: Line, min: Size = 1, max: Size = 1, options: List<OptionEntry> }
data OptionEntry { name: Line, price: Price = 0, allergy_note: Line?, serves: ServingEntry? }
data ServingEntry { dish: Text, options: List<Text> = [] }

pub fn parse(source: [u8]) -> Menu {
  claim if succeeds {
    json.decode_strict<MenuEntry>(source) returns entry
      and are_read_from(result.dishes, entry.dishes)
  }

  // The reading is strict, so that a misspelled "allergy_note" can't go unnoticed.
  entry = json.decode_strict<MenuEntry>(source) catch e { fail Mistake { message: "{e}" } }
  names: List<Text> = entry.dishes.map(dish => dish.name)
  if repeated(names) is some(name) { fail Mistake { message: "two dishes are called {name}" } }

  Menu(entry.restaurant, entry.currency, read_dishes(entry.dishes))
}

// A combination is read after the dishes that it serves, wherever it stands in the file.
fn read_dishes(entries: [DishEntry]) -> List<Dish> {
  claim if succeeds { are_read_from(result, entries) }

  var first_pass = List<Dish?>()
  for at, entry in entries {
    invariant first_pass.size == at and every done, read_early in first_pass {
      if read_early is some(dish) { is_dish_from(dish, entries[done], []) }
    }

    first_pass.push(if entry.is_combination() { none } else { read_dish(entry, []) })
  }

  plain = first_pass.filter_map(dish => dish)
  var dishes = List<Dish>()
  for at, entry in entries {
    invariant dishes.size == at and every done in 0..at {
      is_dish_from(dishes[done], entries[done], plain)
        and (first_pass[done] is none or first_pass[done] == dishes[done])
    }

    dishes.push(first_pass[at] else read_dish(entry, plain))
  }

  prove every dish in plain { dishes.has(dish) }
  dishes
}

fn DishEntry.is_combination(self) -> Bool {
  @choices.any(choice => choice.options.any(option => option.serves is not none))
}

fn read_dish(entry: DishEntry, servable: [Dish]) -> Dish {
  claim if succeeds { is_dish_from(result, entry, servable) }

  choices = entry.choices.map(choice => read_choice(choice, entry.hours, servable)) catch e {
    fail Mistake { message: "{entry.name}: {e.message}" }
  }

  dish = Dish {
    name: entry.name,
    section: entry.section,
    description: entry.description,
    price: entry.price.units,
    allergy_notes: notes(entry.allergy_note),
    hours: entry.hours,
    choices,
    forbidden: entry.forbidden,
    servings: read_servings(entry.choices),
  }

  if mistake_in(dish) is some(problem) { fail Mistake { message: "{dish.name}: {problem}" } }

  dish
}

fn read_servings(choices: [ChoiceEntry]) -> List<Serving> {
  claim are_servings_from(result, choices)

  var servings = List<Serving>()
  for choice in choices {
    for option in choice.options {
      served = option.serves else continue
      servings.push(Serving { option: option.name, dish: served.dish, options: served.options })
    }
  }

  servings
}

fn read_choice(entry: ChoiceEntry, hours: Hours?, servable: [Dish]) -> Choice {
  claim if succeeds { is_choice_from(result, entry, hours, servable) }

  options = entry.options.map(option => read_option(option, hours, servable))
  Choice { name: entry.name, min: entry.min, max: entry.max, options }
}

fn read_option(entry: OptionEntry, hours: Hours?, servable: [Dish]) -> Option {
  claim if succeeds { is_option_from(result, entry, hours, servable) }

  var allergy_notes = notes(entry.allergy_note)
  if entry.serves is some(serving) {
    served = served_notes(serving, hours, servable)
    for note in served { allergy_notes.push_unique(note) }
    prove every note in served { allergy_notes.has(note) }
  }

  Option { name: entry.name, price: entry.price.units, allergy_notes }
}

// Returns the allergy notes of a dish that a combination serves during these hours. It fails unless
// the kitchen would make that dish, in that way and at those times, if it were ordered by itself.
fn served_notes(serving: ServingEntry, hours: Hours?, servable: [Dish]) -> List<Text> {
  claim if succeeds {
    any dish in servable { may_serve(serving, hours, dish, result) }
  }

  dish = servable.first_where(each => each.name == serving.dish)
    else fail Mistake { message: "{serving.dish} isn't on the menu, or is a combination itself" }
  order = Set.of(serving.options)
  if not dish.allows(order) {
    fail Mistake {
      message: "the kitchen doesn't make {dish.name} with [{serving.options.join(", ")}]",
    }
  }

  if dish.hours is some(made) and not (hours is some(served) and served.is_within(made)) {
    fail Mistake { message: "{dish.name} is only made {made.label()}" }
  }

  dish.allergy_notes_of(order)
}

fn notes(note: Line?) -> List<Text> {
  if note is some(text) { [text] } else { [] }
}

fn mistake_in(dish: Dish) -> Text? {
  for choice in dish.choices {
    if choice.min > choice.max { return "{choice.name} has a min above its max" }
    if choice.min > choice.options.size { return "{choice.name} has fewer options than its min" }
  }

  names = dish.options().map(option => option.name)
  if repeated(names) is some(name) { return "two options are called {name}" }

  for rule in dish.forbidden {
    if rule.is_empty() { return "a forbidden combination is empty" }
    for name in rule {
      if not names.has(name) { return "{name} is forbidden, but isn't one of its options" }
    }
  }

  none
}
