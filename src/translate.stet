// Reshapes one dish to fit a service. A variant that the service can't show is split in two on one
// of its options, into the orders with that option and those without, until each part fits.
import ./limits { Limits, exceeds }
import ./menu { Choice, Dish }
import ./offer { Offer }
import ./pricing { Markup }
import ./variant { Variant, can_stay_open, name_with }

// Ends the search for a dish whose splits keep leading to parts that can't be listed.
const max_dead_ends = 1_000

pub table Reason    | explanation: Str {
  allergy_note      | "its allergy note can't be shown"
  hours             | "its hours can't be set"
  long_name         | "its name is too long"
  forbidden         | "the kitchen forbids every way of ordering it"
  too_many_listings | "it would take too many listings"
  name_taken        | "another listing has the same name"
}

// `name` is that of a dish, or of a variant such as "Pizza (Anchovies)".
pub data Omission { name: Text, reason: Reason }

// Each order that the kitchen makes is in just one of these offers, or else in an omission.
pub data Translation { offers: List<Offer> = [], left_out: List<Omission> = [] }

// Lists as much of the dish as fits in `max_offers` listings. If that isn't all of it, it goes
// without some of its extras, which are the options of the choices that a customer can skip.
pub fn translate(
  dish: Frozen<Dish>,
  markup: Markup,
  limits: Limits,
  max_offers: Int,
) -> Translation {
  var variant = Variant.whole(dish), left_out = List<Omission>()
  if reason_to_omit(variant, limits) is some(reason) { return omit_whole(dish.value, reason) }

  for name in options_with_hidden_notes(variant, limits) {
    variant.exclude(name)
    left_out.push(omit_option(dish.value, name, :allergy_note))
  }

  var translation = expand(variant, markup, limits, max_offers)
  if translation is none {
    for name in extras_to_drop(variant, markup, limits, max_offers) {
      variant.exclude(name)
      left_out.push(omit_option(dish.value, name, :too_many_listings))
    }

    translation = expand(variant, markup, limits, max_offers)
  }

  fitted = translation else return omit_whole(dish.value, :too_many_listings)
  left_out += fitted.left_out
  if fitted.offers.is_empty() {
    return omit_whole(dish.value, left_out.first()?.reason else :forbidden)
  }

  Translation { offers: fitted.offers, left_out }
}

// How many listings the dish takes with none of its extras, or none if that's over `max_offers`.
pub fn listings_without_extras(
  dish: Frozen<Dish>,
  markup: Markup,
  limits: Limits,
  max_offers: Int,
) -> Int? {
  whole = Variant.whole(dish)
  plain = whole.without(options_with_hidden_notes(whole, limits) + open_extras(whole))
  expand(plain, markup, limits, max_offers).map(translation => translation.offers.size)
}

fn omit_whole(dish: Dish, reason: Reason) -> Translation {
  Translation { left_out: [Omission { name: dish.name, reason }] }
}

fn omit_option(dish: Dish, option: Text, reason: Reason) -> Omission {
  Omission { name: name_with(dish.name, [option]), reason }
}

// Returns the options whose notes can be shown neither beside them nor on the dish.
fn options_with_hidden_notes(whole: Variant, limits: Limits) -> List<Text> {
  hidden = whole.dish.options().filter(option => {
    not limits.shows_on_option(option.allergy_notes)
      and not limits.shows_on_dish(whole.dish.allergy_notes_of(Set.of([option.name])))
  })

  hidden.map(option => option.name)
}

fn open_extras(variant: Variant) -> List<Text> {
  skippable = variant.dish.choices.filter(choice => choice.min == 0)
  skippable.flat_map(choice => variant.open_options(choice)).map(option => option.name)
}

// Keeps each extra in turn, in the menu's order, if the dish still fits. Returns the rest.
fn extras_to_drop(variant: Variant, markup: Markup, limits: Limits, max_offers: Int) -> List<Text> {
  var dropped = open_extras(variant)
  for extra in open_extras(variant) {
    others = dropped.filter(name => name != extra)
    if expand(variant.without(others), markup, limits, max_offers) is not none { dropped = others }
  }

  dropped
}

// Returns none if it would take more than `max_offers` listings.
fn expand(whole: Variant, markup: Markup, limits: Limits, max_offers: Int) -> Translation? {
  var translation = Translation {}, pending: List<Variant> = [whole], dead_ends = 0
  while pending.pop() is some(next) {
    var variant = next
    variant.narrow()
    if not variant.is_possible() {
      dead_ends += 1
    } else if reason_to_omit(variant, limits) is some(reason) {
      dead_ends += 1
      translation.left_out.push(Omission { name: variant.name(), reason })
    } else if option_to_split(variant, markup, limits) is some(name) {
      var with_option = copy variant
      with_option.include(name)
      variant.exclude(name)
      pending.push(variant)
      pending.push(with_option)
    } else {
      translation.offers.push(Offer(variant, markup, limits))
    }

    if translation.offers.size > max_offers or dead_ends > max_dead_ends { return none }
  }

  translation
}

// Splitting can't help with these, since it only makes a name and its notes longer.
fn reason_to_omit(variant: Variant, limits: Limits) -> Reason? {
  claim if result is none {
    limits.shows_on_dish(variant.allergy_notes()) and (limits.hours or variant.dish.hours is none)
  }

  if not limits.shows_on_dish(variant.allergy_notes()) { return :allergy_note }
  if variant.dish.hours is not none and not limits.hours { return :hours }
  if exceeds(variant.name().char_count(), limits.max_name_length) { return :long_name }

  none
}

fn option_to_split(variant: Variant, markup: Markup, limits: Limits) -> Text? {
  claim if result is none { variant.needs_no_split(markup, limits) }

  for rule in variant.dish.forbidden {
    if variant.risks(rule) {
      return rule.first_where(name => variant.open.has(name))
        else panic("a possible variant doesn't include all of a forbidden combination")
    }
  }

  for choice in variant.dish.choices {
    for option in choice.options {
      if variant.open.has(option.name) and not can_stay_open(option, markup, limits) {
        return option.name
      }
    }
  }

  choice = try choice_to_shrink(variant, limits)
  variant.open_options(choice)[0].name
}

// Returns a choice that the service can't show as it stands, or one choice too many.
fn choice_to_shrink(variant: Variant, limits: Limits) -> Choice? {
  choices = variant.dish.choices.filter(choice => choice.count_in(variant.open) > 0)
  for choice in choices {
    if exceeds(choice.count_in(variant.open), limits.max_options) { return choice }
    if takes_several(variant, choice) and not limits.multiple_picks { return choice }
  }

  if not exceeds(choices.size, limits.max_choices) { return none }

  // The one that makes the fewest listings goes first.
  choices.min_by(choice => (takes_several(variant, choice), choice.count_in(variant.open)))
}

fn takes_several(variant: Variant, choice: Choice) -> Bool {
  choice.max - choice.count_in(variant.included) > 1 and choice.count_in(variant.open) > 1
}
