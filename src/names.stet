// The kitchen sees only a listing's name, as in "Pizza (Large, Olives)", and reads it against the
// menu. The menu's own names may hold commas and brackets, so some names can be read in two ways.
import unicode
import ./menu { Dish, Order }
import ./rules

pub fn name_with(dish: Text, options: [Text]) -> Text {
  claim result.bytes == rules.spelled(dish, options)

  if options.is_empty() { dish } else { "{dish} ({options.join(", ")})" }
}

// The keys of the menu's dishes, each with those of its options.
pub type Names { options: Map<Text, Set<Text>> }

// The kitchen pays no attention to case.
fn key(name: [u8]) -> Text { unicode.name_key(name.utf8_lossy()) }

pub spec fn Names.knows(self, dish: Dish) -> Bool {
  @options.get(key(dish.name)) is some(known) and every choice in dish.choices {
    every option in choice.options { known.has(key(option.name)) }
  }
}

// Whether the kitchen is sure to take `name` for `dish` with `included`.
pub spec fn Names.leave_no_doubt(self, name: [u8], dish: Text, included: Order) -> Bool {
  opaque
  if included.is_empty() { return name == dish.bytes }
  every other: Dish {
    if @knows(other) { not rules.can_be_misread(name, dish, included, other) }
  }
}

pub fn Names.new(dishes: [Dish]) -> Names {
  claim every dish in dishes { result.knows(dish) }

  var names = Names { options: Map() }
  for at, dish in dishes {
    invariant every earlier in dishes[..at] { names.knows(earlier) }

    names.learn(dish)
  }

  names
}

fn Names.learn(edit self, dish: Dish) {
  claim @knows(dish) and every other: Dish {
    if (old self).knows(other) { @knows(other) }
  }

  keys = dish.choices.flat_map(choice => choice.options.map(option => key(option.name)))
  prove every choice in dish.choices {
    every option in choice.options { keys.has(key(option.name)) }
  }

  @options.get_or_insert(key(dish.name), Set()).extend(keys)
}

// Whether the name of a dish with these options can be read as nothing else on the menu. A dish's
// own name always means that dish.
pub fn Names.is_clear(self, dish: Text, options: [Text]) -> Bool {
  claim if result and not options.is_empty() {
    every other: Dish, reading: List<Text> {
      if @knows(other) and rules.reads_as(rules.spelled(dish, options), other, reading) {
        other.name == dish and reading == options
      }
    }
  }

  if options.is_empty() { return true }

  name = name_with(dish, options)
  if @options.has(key(name)) { return false }
  for end in 0..name.size {
    invariant every other: Dish, reading: List<Text> {
      if @knows(other) and rules.reads_as(name, other, reading) {
        other.name.size == dish.size or other.name.size >= end
      }
    }

    if end != dish.size and @reads_as_dish(name, end) { return false }
  }

  known = @options.get(key(dish)) else panic("the dish is on the menu")

  not has_other_reading(options, known)
}

// Whether `name` can be read as a dish whose own name ends at `end`, with some of its options.
fn Names.reads_as_dish(self, name: [u8], end: Size) -> Bool {
  claim every dish: Dish, reading: List<Text> {
    if @knows(dish)
        and dish.name.size == end
        and not reading.is_empty()
        and rules.reads_as(name, dish, reading) {
      result
    }
  }

  end + 2 < name.size
    and name[end] == ' '
    and name[end + 1] == '('
    and @options.get(key(name[..end])) is some(known)
    and can_read(name[end + 2..name.size - 1], known)
}

// Whether these options, once they're joined by commas, can also be read as others.
fn has_other_reading(options: [Text], known: Set<Text>) -> Bool {
  claim if not result and not options.is_empty() {
    every reading: List<Text> {
      if is_reading(reading, options.join(", "), known) { reading == options }
    }
  }

  last = options.last() else return false
  text = options.join(", ")
  for start in 0..text.size + 1 {
    invariant every reading: List<Text> {
      if is_reading(reading, text, known) {
        last_start(reading) >= start or last_start(reading) == text.size - last.size
      }
    }

    if start != text.size - last.size and can_read_with_last_at(text, start, known) { return true }
  }

  has_other_reading(options[..options.size - 1], known)
}

// Whether `text` can be read as known options with commas between them.
fn can_read(text: [u8], known: Set<Text>) -> Bool {
  claim every reading: List<Text> {
    if is_reading(reading, text, known) { result }
  }

  for start in 0..text.size + 1 {
    invariant every reading: List<Text> {
      if is_reading(reading, text, known) { last_start(reading) >= start }
    }

    if can_read_with_last_at(text, start, known) { return true }
  }

  false
}

fn can_read_with_last_at(text: [u8], start: Size, known: Set<Text>) -> Bool {
  require start <= text.size
  claim every reading: List<Text> {
    if is_reading(reading, text, known) and last_start(reading) == start { result }
  }

  if start == 0 { return known.has(key(text)) }
  start >= 2
    and text[start - 2] == ','
    and text[start - 1] == ' '
    and known.has(key(text[start..]))
    and can_read(text[..start - 2], known)
}

// ## Terms and lemmas for the proofs

spec fn are_known(options: [Text], known: Set<Text>) -> Bool {
  every option in options { known.has(key(option)) }
}

spec fn is_reading(options: [Text], text: [u8], known: Set<Text>) -> Bool {
  not options.is_empty() and are_known(options, known) and options.join(", ") == text
}

// Where the last of these options starts, once they're joined.
spec fn last_start(options: [Text]) -> Int {
  claim 0 <= result <= options.join(", ").size

  if options.size <= 1 { 0 } else { options[..options.size - 1].join(", ").size + 2 }
}
