// What the owner's files have in common: how money and names are written, and how one is refused.
import unicode
import ./rules

pub type Amount = Decimal(2)
pub type Price = Amount where 0 <= it <= 1_000_000

// Text that a customer sees on one line.
pub type Line = Text where is_line(it), "must be one line of text that isn't blank"

fn is_line(text: Str) -> Bool {
  not unicode.trim(text).is_empty() and not text.chars.any(c => c.is_unsafe_to_print())
}

pub data Mistake { message: Text }

// Returns a name that comes twice, whatever its case.
pub fn repeated(names: [Text]) -> Text? {
  claim if result is none { rules.has_no_repeats(names) }

  var seen = Set<Text>()
  for at, name in names {
    invariant rules.has_no_repeats(names[..at])
      and every earlier in names[..at] { seen.has(unicode.name_key(earlier)) }

    if not seen.add(unicode.name_key(name)) { return name }
  }

  none
}
