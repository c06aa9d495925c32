// Reads the owner's menu file, and refuses one that contradicts itself.
import json { Json }
import unicode
import ./menu { Choice, Dish, Hours, Menu, Option }

pub type Amount = Decimal(2)
pub type Price = Amount where 0 <= it <= 1_000_000

// Text that a customer sees on one line.
pub type Line = Text where is_line(it), "must be one line of text that isn't blank"

fn is_line(text: Str) -> Bool {
  not unicode.trim(text).is_empty() and not text.chars.any(c => c.is_unsafe_to_print())
}

data MenuEntry is Json { restaurant: Line, currency: Line = "$", dishes: List<DishEntry> }

data DishEntry {
  name: Line,
  section: Line = "Menu",
  description: Text = "",
  price: Price,
  allergy_note: Line?,
  hours: Hours?,
  choices: List<ChoiceEntry> = [],
  forbidden: List<List<Text>> = [],
}

data ChoiceEntry { name: Line, min: Size = 1, max: Size = 1, options: List<OptionEntry> }
data OptionEntry { name: Line, price: Price = 0, allergy_note: Line? }

pub data Mistake { message: Text }

pub fn parse(source: [u8]) -> Menu {
  // The reading is strict, so that a misspelled "allergy_note" can't go unnoticed.
  entry = json.decode_strict<MenuEntry>(source) catch e { fail Mistake { message: "{e}" } }
  if repeated(entry.dishes.map(dish => dish.name)) is some(name) {
    fail Mistake { message: "two dishes are called {name}" }
  }

  dishes = entry.dishes.map(dish => read_dish(dish))
  Menu { restaurant: entry.restaurant, currency: entry.currency, dishes }
}

pub fn repeated(names: [Text]) -> Text? {
  var seen = Set<Text>()
  for name in names {
    if not seen.add(unicode.name_key(name)) { return name }
  }

  none
}

fn read_dish(entry: DishEntry) -> Dish {
  dish = Dish {
    name: entry.name,
    section: entry.section,
    description: entry.description,
    price: entry.price.units,
    allergy_notes: notes(entry.allergy_note),
    hours: entry.hours,
    choices: entry.choices.map(choice => read_choice(choice)),
    forbidden: entry.forbidden,
  }

  if mistake_in(dish) is some(problem) { fail Mistake { message: "{dish.name}: {problem}" } }

  dish
}

fn read_choice(entry: ChoiceEntry) -> Choice {
  options = entry.options.map(option => Option {
    name: option.name,
    price: option.price.units,
    allergy_notes: notes(option.allergy_note),
  })

  Choice { name: entry.name, min: entry.min, max: entry.max, options }
}

fn notes(note: Line?) -> List<Text> {
  if note is some(text) { [text] } else { [] }
}

fn mistake_in(dish: Dish) -> Text? {
  for choice in dish.choices {
    if choice.min > choice.max { return "{choice.name} has a min above its max" }
    if choice.min > choice.options.size { return "{choice.name} has fewer options than its min" }
  }

  names = dish.options().map(option => option.name)
  if repeated(names) is some(name) { return "two options are called {name}" }

  for rule in dish.forbidden {
    if rule.is_empty() { return "a forbidden combination is empty" }
    for name in rule {
      if not names.has(name) { return "{name} is forbidden, but isn't one of its options" }
    }
  }

  none
}
