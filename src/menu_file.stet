// Reads the owner's menu file, and refuses one that contradicts itself.
import json { Json }
import unicode
import ./menu { Choice, Dish, Hours, Menu, Option }

pub type Amount = Decimal(2)
pub type Price = Amount where 0 <= it <= 1_000_000

// Text that a customer sees on one line.
pub type Line = Text where is_line(it), "must be one line of text that isn't blank"

fn is_line(text: Str) -> Bool {
  not unicode.trim(text).is_empty() and not text.chars.any(c => c.is_unsafe_to_print())
}

data MenuEntry is Json { restaurant: Line, currency: Line = "$", dishes: List<DishEntry> }

data DishEntry {
  name: Line,
  section: Line = "Menu",
  description: Text = "",
  price: Price,
  allergy_note: Line?,
  hours: Hours?,
  choices: List<ChoiceEntry> = [],
  forbidden: List<List<Text>> = [],
}

data ChoiceEntry { name: Line, min: Size = 1, max: Size = 1, options: List<OptionEntry> }
data OptionEntry { name: Line, price: Price = 0, allergy_note: Line?, serves: Serving? }

// An option of a lunch combination may be another dish on the menu, made in one particular way.
data Serving { dish: Text, options: List<Text> = [] }

pub data Mistake { message: Text }

pub fn parse(source: [u8]) -> Menu {
  // The reading is strict, so that a misspelled "allergy_note" can't go unnoticed.
  entry = json.decode_strict<MenuEntry>(source) catch e { fail Mistake { message: "{e}" } }
  if repeated(entry.dishes.map(dish => dish.name)) is some(name) {
    fail Mistake { message: "two dishes are called {name}" }
  }

  // A combination is read after the dishes that it serves, wherever it stands in the file.
  plain = entry.dishes.filter(dish => not dish.is_combination()).map(dish => read_dish(dish, []))
  dishes = entry.dishes.map(dish => read_dish(dish, plain))
  Menu { restaurant: entry.restaurant, currency: entry.currency, dishes }
}

pub fn repeated(names: [Text]) -> Text? {
  var seen = Set<Text>()
  for name in names {
    if not seen.add(unicode.name_key(name)) { return name }
  }

  none
}

fn DishEntry.is_combination(self) -> Bool {
  @choices.any(choice => choice.options.any(option => option.serves is not none))
}

fn read_dish(entry: DishEntry, servable: [Dish]) -> Dish {
  choices = entry.choices.map(choice => read_choice(choice, entry.hours, servable)) catch e {
    fail Mistake { message: "{entry.name}: {e.message}" }
  }

  dish = Dish {
    name: entry.name,
    section: entry.section,
    description: entry.description,
    price: entry.price.units,
    allergy_notes: notes(entry.allergy_note),
    hours: entry.hours,
    choices,
    forbidden: entry.forbidden,
  }

  if mistake_in(dish) is some(problem) { fail Mistake { message: "{dish.name}: {problem}" } }

  dish
}

fn read_choice(entry: ChoiceEntry, hours: Hours?, servable: [Dish]) -> Choice {
  var options = List<Option>()
  for option in entry.options {
    var allergy_notes = notes(option.allergy_note)
    if option.serves is some(serving) {
      for note in served_notes(serving, hours, servable) { allergy_notes.push_unique(note) }
    }

    options.push(Option { name: option.name, price: option.price.units, allergy_notes })
  }

  Choice { name: entry.name, min: entry.min, max: entry.max, options }
}

// Returns the allergy notes of a dish that a combination serves during these hours. It fails unless
// the kitchen would make that dish, in that way and at those times, if it were ordered by itself.
fn served_notes(serving: Serving, hours: Hours?, servable: [Dish]) -> List<Text> {
  dish = servable.first_where(each => each.name == serving.dish)
    else fail Mistake { message: "{serving.dish} isn't on the menu, or is a combination itself" }
  order = Set.of(serving.options)
  if not dish.allows(order) {
    fail Mistake {
      message: "the kitchen doesn't make {dish.name} with [{serving.options.join(", ")}]",
    }
  }

  if dish.hours is some(made)
      and not (hours is some(served) and made.from <= served.from and served.until <= made.until) {
    fail Mistake { message: "{dish.name} is only made from {made.from} until {made.until}" }
  }

  dish.allergy_notes_of(order)
}

fn notes(note: Line?) -> List<Text> {
  if note is some(text) { [text] } else { [] }
}

fn mistake_in(dish: Dish) -> Text? {
  for choice in dish.choices {
    if choice.min > choice.max { return "{choice.name} has a min above its max" }
    if choice.min > choice.options.size { return "{choice.name} has fewer options than its min" }
  }

  names = dish.options().map(option => option.name)
  if repeated(names) is some(name) { return "two options are called {name}" }

  for rule in dish.forbidden {
    if rule.is_empty() { return "a forbidden combination is empty" }
    for name in rule {
      if not names.has(name) { return "{name} is forbidden, but isn't one of its options" }
    }
  }

  none
}
