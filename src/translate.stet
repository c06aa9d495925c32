// Reshapes one dish to fit a service, and says what had to be left out.
import ./limits { Limits }
import ./menu { Dish }
import ./names { Names }
import ./notes { can_show_notes }
import ./offer { Offer }
import ./omission { Omission, Reason }
import ./pricing { Markup }
import ./split { Target, Unlisted, reason_to_omit, split }
import ./variant { Variant }

// Each order that the kitchen makes is in just one of these offers, or else in an omission.
pub data Translation { offers: List<Offer> = [], left_out: List<Omission> = [] }

// Lists as much of the dish as fits in `max_offers` listings. If that isn't all of it, it goes
// without some of its extras, which are the options of the choices that a customer can skip.
pub fn translate(dish: Frozen<Dish>, target: Target, max_offers: Int) -> Translation {
  var variant = Variant.whole(dish), left_out = List<Omission>()
  if reason_to_omit(variant, target.limits) is some(reason) {
    return omit_whole(dish.value, reason)
  }

  for name in options_with_hidden_notes(variant, target.limits) {
    variant.exclude(name)
    left_out.push(omit_option(dish.value, name, :allergy_note))
  }

  var parts = split(variant, target, max_offers)
  if parts is none {
    for name in extras_to_drop(variant, target, max_offers) {
      variant.exclude(name)
      left_out.push(omit_option(dish.value, name, :too_many_listings))
    }

    parts = split(variant, target, max_offers)
  }

  fitted = parts else return omit_whole(dish.value, :too_many_listings)
  for part in fitted.unlisted { left_out.push(omit_part(part, fitted.listed)) }

  if fitted.listed.is_empty() {
    if left_out.is_empty() or is_never_made(dish, target.names) {
      return omit_whole(dish.value, :forbidden)
    }

    // Any other reason is about a part of the dish, and wouldn't be true of the whole.
    if left_out.all(omission => omission.reason is :allergy_note) {
      return omit_whole(dish.value, :allergy_note)
    }
  }

  Translation {
    offers: fitted.listed.map(part => Offer(part, target.markup, target.limits)),
    left_out,
  }
}

// How many listings the dish takes with none of its extras, or none if that's over `max_offers`.
pub fn listings_without_extras(dish: Frozen<Dish>, target: Target, max_offers: Int) -> Int? {
  whole = Variant.whole(dish)
  plain = whole.without(options_with_hidden_notes(whole, target.limits) + open_extras(whole))
  split(plain, target, max_offers).map(parts => parts.listed.size)
}

// Whether not even a service that can show anything would list it.
fn is_never_made(dish: Frozen<Dish>, names: Names) -> Bool {
  limits = Limits {
    max_allergy_note_length: 1 << 56,
    option_allergy_notes: true,
    priced_options: true,
    multiple_picks: true,
    hours: true,
  }

  split(Variant.whole(dish), Target { markup: Markup {}, limits, names }, 0) is some(parts)
    and parts.listed.is_empty()
    and parts.unlisted.is_empty()
}

fn omit_whole(dish: Dish, reason: Reason) -> Translation {
  Translation { left_out: [Omission { dish: dish.name, reason }] }
}

fn omit_option(dish: Dish, option: Text, reason: Reason) -> Omission {
  Omission { dish: dish.name, options: [option], reason }
}

// A part's options may also be sold in a listed part, beside one that this part goes without. So
// the omission names that one too, or it would speak of orders that are on sale.
fn omit_part(part: Unlisted, listed: [Variant]) -> Omission {
  options = part.variant.included_names()
  var without = List<Text>()
  for other in listed {
    if not other.may_have_all(options) { continue }
    for name in other.included {
      if part.variant.excludes(name) { without.push_unique(name) }
    }
  }

  Omission { dish: part.variant.dish.name, options, without, reason: part.reason }
}

// Returns the options whose notes can be shown neither beside them nor on the dish.
fn options_with_hidden_notes(whole: Variant, limits: Limits) -> List<Text> {
  noted = whole.dish.options().filter(option => not option.allergy_notes.is_empty())
  noted
    .map(option => option.name)
    .filter(name => not can_show_notes(whole.dish.value, Set.of([name]), limits))
}

fn open_extras(variant: Variant) -> List<Text> {
  skippable = variant.dish.choices.filter(choice => choice.min == 0)
  skippable.flat_map(choice => variant.open_options(choice)).map(option => option.name)
}

// Keeps each extra in turn, in the menu's order, if the dish still fits. Returns the rest.
fn extras_to_drop(variant: Variant, target: Target, max_offers: Int) -> List<Text> {
  var dropped = open_extras(variant), at = 0, refused_in_a_row = 0

  // Keeping one extra can change how the dish is split, so that an earlier one now fits too.
  while refused_in_a_row < dropped.size {
    at %= dropped.size
    others = dropped[..at] + dropped[at + 1..]
    if split(variant.without(others), target, max_offers) is none {
      at += 1
      refused_in_a_row += 1
    } else {
      dropped = others
      refused_in_a_row = 0
    }
  }

  dropped
}
