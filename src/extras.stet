// Chooses which of a dish's extras give way, where it can't have them all. Extras are the options
// of the choices that a customer can skip.
import ./split { Parts, Target, split }
import ./variant { Variant }

pub data Dropped {
  for_room: List<Text> = [],
  as_intricate: List<Text> = [],
  for_names: List<Text> = [],
}

pub fn Dropped.all(self) -> List<Text> { @for_room + @as_intricate + @for_names }

pub fn open_extras(variant: Variant) -> List<Text> {
  skippable = variant.dish.choices.filter(choice => choice.min == 0)
  skippable.flat_map(choice => variant.open_options(choice)).map(option => option.name)
}

type Objection = room | intricacy | names

// Keeps each extra in turn, in the menu's order, if the dish still fits. Returns the rest. Given
// the `plain` listings, which the dish has with no extras, it has to keep their orders too.
pub fn extras_to_drop(
  variant: Variant,
  target: Target,
  max_offers: Int,
  plain: [Variant] = [],
) -> Dropped {
  var dropped = open_extras(variant), at = 0, objections = Map<Text, Objection>()

  // Keeping one extra can change how the dish is split, so that an earlier one now fits too.
  while objections.size < dropped.size {
    at %= dropped.size
    extra = dropped[at]
    others = dropped[..at] + dropped[at + 1..]
    objection: Objection? = match split(variant.without(others), target, max_offers) {
      :too_many_listings => :room
      :too_intricate => :intricacy
      :done(_) if plain.is_empty() => none
      :done(parts) => if loses_any(parts, plain) or is_unsold(extra, parts) { :names } else { none }
    }

    if objection is some(found) {
      objections[extra] = found
      at += 1
    } else {
      dropped = others
      objections.clear()
    }
  }

  Dropped {
    for_room: dropped.filter(name => objections[name] is :room),
    as_intricate: dropped.filter(name => objections[name] is :intricacy),
    for_names: dropped.filter(name => objections[name] is :names),
  }
}

// Whether an order of one of these listings is in a part whose name is too long.
pub fn loses_any(parts: Parts, listings: [Variant]) -> Bool {
  parts.unlisted.any(part => {
    part.reason is :long_name and listings.any(listed => listed.overlaps(part.variant))
  })
}

// Such an extra would sell nothing for being kept, and might stand in the way of a later one.
fn is_unsold(extra: Text, parts: Parts) -> Bool {
  parts.listed.all(listed => listed.excludes(extra))
    and parts.unlisted.any(part => part.reason is :long_name and part.variant.included.has(extra))
}
