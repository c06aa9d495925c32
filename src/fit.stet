// Chooses how a dish is made to fit a service: whether its names are shortened, and which of its
// extras give way. Extras are the options of the choices that a customer can skip.
import ./split { Parts, Target, split }
import ./variant { Variant }

pub data Fit { shortens_names: Bool, dropped: Dropped }

pub data Dropped {
  for_room: List<Text> = [],
  as_intricate: List<Text> = [],
  for_names: List<Text> = [],
}

pub fn Dropped.all(self) -> List<Text> { @for_room + @as_intricate + @for_names }

// Unless it `minds_names`, what has a long name is just left out.
pub fn fit(variant: Variant, target: Target, max_offers: Int, minds_names: Bool) -> Fit {
  if not minds_names {
    fits = split(variant, target, max_offers) is :done(_)
    dropped = if fits { Dropped {} } else { extras_to_drop(variant, target, max_offers) }
    return Fit { shortens_names: target.shortens_names, dropped }
  }

  (aim, plain) = plain_listings(variant, target, max_offers, minds_names)
  is_saved = plain.any(listed => is_shortened(listed))
  var dropped = Dropped {}, attempt = split(variant, aim, max_offers)
  if attempt is not :done(_) and not is_saved {
    dropped = extras_to_drop(variant, aim, max_offers)
    attempt = split(variant.without(dropped.all()), aim, max_offers)
  }

  // A dish that's only sold by shortening its names seldom has room in them for extras, which are
  // better reported once each than with every other option.
  has_to_choose = if attempt is :done(parts) {
    loses_any(parts, plain) or (is_saved and parts.unlisted.any(part => part.reason is :long_name))
  } else {
    is_saved
  }

  if has_to_choose {
    dropped = extras_to_drop(variant, aim, max_offers, plain)
    attempt = split(variant.without(dropped.all()), aim, max_offers)
  }

  // Where shortening names sells no more, it only makes more lines about what's left out.
  shortens_names = attempt is :done(parts) and parts.listed.any(listed => is_shortened(listed))
  Fit { shortens_names, dropped }
}

// Whether it leaves open an option that a customer must take.
fn is_shortened(listed: Variant) -> Bool {
  var narrowed = copy listed
  narrowed.narrow()
  narrowed.included.size > listed.included.size
}

// The dish's listings with none of its extras, and how they're made. Names aren't shortened if the
// listings that this adds would leave no room for the dish at all.
pub fn plain_listings(
  variant: Variant,
  target: Target,
  max_offers: Int,
  minds_names: Bool,
) -> (Target, List<Variant>) {
  plain = variant.without(open_extras(variant))
  if minds_names {
    shortening = Target { ..target, shortens_names: true }
    if listings(plain, shortening, max_offers) is some(found) { return (shortening, found) }
  }

  (target, listings(plain, target, max_offers) else [])
}

fn listings(variant: Variant, target: Target, max_offers: Int) -> List<Variant>? {
  if split(variant, target, max_offers) is :done(parts) { parts.listed } else { none }
}

fn open_extras(variant: Variant) -> List<Text> {
  skippable = variant.dish.choices.filter(choice => choice.min == 0)
  skippable.flat_map(choice => variant.open_options(choice)).map(option => option.name)
}

type Objection = room | intricacy | names

// Keeps each extra in turn, in the menu's order, if the dish still fits. Returns the rest. Given
// the `plain` listings, which the dish has with no extras, it has to keep their orders too.
fn extras_to_drop(
  variant: Variant,
  target: Target,
  max_offers: Int,
  plain: [Variant] = [],
) -> Dropped {
  var dropped = open_extras(variant), at = 0, objections = Map<Text, Objection>()

  // Keeping one extra can change how the dish is split, so that an earlier one now fits too.
  while objections.size < dropped.size {
    at %= dropped.size
    extra = dropped[at]
    others = dropped[..at] + dropped[at + 1..]
    objection: Objection? = match split(variant.without(others), target, max_offers) {
      :too_many_listings => :room
      :too_intricate => :intricacy
      :done(_) if plain.is_empty() => none
      :done(parts) => if loses_any(parts, plain) or is_unsold(extra, parts) { :names } else { none }
    }

    if objection is some(found) {
      objections[extra] = found
      at += 1
    } else {
      dropped = others
      objections.clear()
    }
  }

  Dropped {
    for_room: dropped.filter(name => objections[name] is :room),
    as_intricate: dropped.filter(name => objections[name] is :intricacy),
    for_names: dropped.filter(name => objections[name] is :names),
  }
}

// Whether an order of one of these listings is in a part whose name is too long.
fn loses_any(parts: Parts, listings: [Variant]) -> Bool {
  parts.unlisted.any(part => {
    part.reason is :long_name and listings.any(listed => listed.overlaps(part.variant))
  })
}

// Such an extra would sell nothing for being kept, and might stand in the way of a later one.
fn is_unsold(extra: Text, parts: Parts) -> Bool {
  parts.listed.all(listed => listed.excludes(extra))
    and parts.unlisted.any(part => part.reason is :long_name and part.variant.included.has(extra))
}
