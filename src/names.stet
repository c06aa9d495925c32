// The kitchen sees only a listing's name, as in "Pizza (Large, Olives)", and reads it against the
// menu. The menu's own names may hold commas and brackets, so some names can be read in two ways.
import unicode
import ./menu { Dish }
import ./rules

pub fn name_with(dish: Text, options: [Text]) -> Text {
  claim result.bytes == rules.spelled(dish, options)

  if options.is_empty() { dish } else { "{dish} ({options.join(", ")})" }
}

// The keys of the menu's dishes, each with those of its options.
pub type Names { options: Map<Text, Set<Text>> }

// The kitchen pays no attention to case.
fn key(name: [u8]) -> Text { unicode.name_key(name.utf8_lossy()) }

pub fn Names.new(dishes: [Dish]) -> Names {
  var options = Map<Text, Set<Text>>()
  for dish in dishes {
    edit known = options.get_or_insert(key(dish.name), Set())
    for choice in dish.choices {
      for option in choice.options { known.add(key(option.name)) }
    }
  }

  Names { options }
}

// Whether the name of a dish with these options can be read as nothing else on the menu. A dish's
// own name always means that dish.
pub fn Names.is_clear(self, dish: Text, options: [Text]) -> Bool {
  if options.is_empty() { return true }

  name = name_with(dish, options)
  if @options.has(key(name)) { return false }
  for end in 0..name.size {
    if end != dish.size and @reads_as_dish(name, end) { return false }
  }

  known = @options.get(key(dish)) else panic("the dish is on the menu")
  not has_other_reading(options, known)
}

// Whether `name` can be read as a dish whose own name ends at `end`, with some of its options.
fn Names.reads_as_dish(self, name: [u8], end: Size) -> Bool {
  end + 2 < name.size
    and name[end] == ' '
    and name[end + 1] == '('
    and @options.get(key(name[..end])) is some(known)
    and can_read(name[end + 2..name.size - 1], known)
}

// Whether these options, once they're joined by commas, can also be read as others.
fn has_other_reading(options: [Text], known: Set<Text>) -> Bool {
  last = options.last() else return false
  text = options.join(", ")
  for start in 0..=text.size {
    if start != text.size - last.size and can_read_with_last_at(text, start, known) { return true }
  }

  has_other_reading(options[..options.size - 1], known)
}

// Whether `text` can be read as known options with commas between them.
fn can_read(text: [u8], known: Set<Text>) -> Bool {
  for start in 0..=text.size {
    if can_read_with_last_at(text, start, known) { return true }
  }

  false
}

fn can_read_with_last_at(text: [u8], start: Size, known: Set<Text>) -> Bool {
  require start <= text.size

  if start == 0 { return known.has(key(text)) }
  start >= 2
    and text[start - 2] == ','
    and text[start - 1] == ' '
    and known.has(key(text[start..]))
    and can_read(text[..start - 2], known)
}
