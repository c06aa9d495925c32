// Splits a variant that a service can't show in two on one of its options, into the orders with
// that option and those without, until each part fits or can't be made to.
import ./limits { Limits, exceeds }
import ./menu { Choice, Order }
import ./names { Names }
import ./notes { can_show_notes, lay_out_notes }
import ./omission { Reason }
import ./pricing { Markup }
import ./rules
import ./variant { Variant, can_stay_open, is_narrowed, nothing_impossible_is_made }

// Ends the search for a dish whose splits keep leading to parts that can't be listed.
const max_dead_ends = 1_000

// What a dish is translated for: a service, and a kitchen that has to read its listings' names.
pub data Target {
  markup: Markup,
  limits: Limits,
  names: Frozen<Names>,
  long_names: LongNames = :left_out,
}

// What becomes of a listing whose name would be too long. There are two ways around that. Splitting
// shortens the name, by leaving options that a customer must take as a choice, and fit.stet has
// extras give way.
pub type LongNames = left_out | worked_around

pub fn Target.leaving_out_long_names(self) -> Target { Target { ..self, long_names: :left_out } }

pub data Parts { listed: List<Variant> = [], unlisted: List<Unlisted> = [] }
pub data Unlisted { variant: Variant, reason: Reason }

// How many of the parts an order is in.
pub spec fn Parts.holding(self, order: Order) -> Int {
  @listed.count(variant => variant.covers(order))
    + @unlisted.count(part => part.variant.covers(order))
}

pub type Attempt<T> = done(T) | too_many_listings | too_intricate

// Gives up once it has more than `max_offers` listings, or has met too many dead ends.
pub fn split(whole: Variant, target: Target, max_offers: Int) -> Attempt<Parts> {
  // Each of the whole's orders that the kitchen makes is in one part. The parts have no others.
  claim if result is :done(parts) {
    every order: Order { is_right_count(parts.holding(order), whole, order) }
  }

  claim if result is :done(parts) {
    parts.listed.size <= max_offers
      and every variant in parts.listed {
        variant.dish.value == whole.dish.value and is_ready(variant, target)
      }
      and every part in parts.unlisted {
        part.variant.dish.value == whole.dish.value
          and has_reason(part.variant, part.reason, target.limits)
      }
  }

  var parts = Parts {}, pending: List<Variant> = [whole], dead_ends = 0
  while pending.pop() is some(next) {
    invariant every order: Order {
      is_right_count(
        parts.holding(order) + pending.count(variant => variant.covers(order)),
        whole,
        order,
      )
    }

    invariant pending.size > 0 or parts.listed.size <= max_offers
    invariant every variant in pending { variant.dish.value == whole.dish.value }
    invariant every variant in parts.listed {
      variant.dish.value == whole.dish.value and is_ready(variant, target)
    }

    invariant every part in parts.unlisted {
      part.variant.dish.value == whole.dish.value
        and has_reason(part.variant, part.reason, target.limits)
    }

    (narrowed, decision) = decide(next, target)
    var variant = narrowed
    match decision {
      :drop => dead_ends += 1
      :omit(reason) => {
        dead_ends += 1
        parts.unlisted.push(Unlisted { variant, reason })
      }
      :split_on(name) => {
        var with_option = copy variant
        with_option.include(name)
        variant.exclude(name)
        pending.push(variant)
        pending.push(with_option)
      }
      :list => parts.listed.push(variant)
    }

    if parts.listed.size > max_offers { return :too_many_listings }
    if dead_ends > max_dead_ends { return :too_intricate }
  }

  :done(parts)
}

pub spec fn is_right_count(count: Int, whole: Variant, order: Order) -> Bool {
  if not whole.covers(order) { return count == 0 }
  if rules.kitchen_makes(whole.dish.value, order) { count == 1 } else { count <= 1 }
}

// Whether an Offer can be made of it, with a name that the kitchen can't misread.
pub spec fn is_ready(variant: Variant, target: Target) -> Bool {
  opaque
  variant.is_possible()
    and variant.needs_no_split(target.markup, target.limits)
    and can_show_notes(variant.dish.value, variant.included, target.limits)
    and rules.can_set_hours(target.limits, variant.dish.value)
    and target.names.leave_no_doubt(
      rules.spelled(variant.dish.name, variant.named()),
      variant.dish.name,
      variant.included,
    )
}

pub spec fn has_reason(variant: Variant, reason: Reason, limits: Limits) -> Bool {
  rules.is_true(reason, variant.dish.value, variant.named(), limits)
}

type Decision = drop | omit(Reason) | split_on(Text) | list

spec fn Decision.suits(self, variant: Variant, target: Target) -> Bool {
  match self {
    :drop => every order: Order {
      not (variant.covers(order) and rules.kitchen_makes(variant.dish.value, order))
    }
    :omit(reason) => has_reason(variant, reason, target.limits)
    :split_on(name) => variant.open.has(name)
    :list => is_ready(variant, target)
  }
}

// Returns a part in the form that it's to take, and what to do with it.
fn decide(part: Variant, target: Target) -> (Variant, Decision) {
  claim is_narrowed(result.0, part) and result.1.suits(result.0, target)

  var narrowed = copy part
  narrowed.narrow()
  decision = decision_for(narrowed, target)
  if target.long_names is :left_out { return (narrowed, decision) }

  if decision is :omit(:long_name) and shorten(part, narrowed, target) is some(shortened) {
    return shortened
  }

  // Splitting the part as it was keeps apart the options that a customer must take, which can leave
  // the name, from those that were split on, which tell one listing from another.
  if decision is :split_on(_) { (part, decision) } else { (narrowed, decision) }
}

// Takes out of the name the options that narrowing put there, and shows them as choices. It's none
// if the service can't show enough of them for the name to fit.
fn shorten(part: Variant, narrowed: Variant, target: Target) -> (Variant, Decision)? {
  proved require is_narrowed(narrowed, part)
  claim if result is some((variant, decision)) {
    is_narrowed(variant, part) and decision.suits(variant, target)
  }

  limits = target.limits
  var kept = showable_musts(part, narrowed, target)
  var shown = part.narrowed_but_for(narrowed, kept.flat_map(names => names))
  if has_long_name(shown, limits) { return none }

  // Where that's too many choices, the shortest go back in the name while it fits.
  for musts in copy kept {
    if not exceeds(choice_count(shown, limits), limits.max_choices) { break }
    others = kept.filter(names => names != musts)
    longer = part.narrowed_but_for(narrowed, others.flat_map(names => names))
    if not has_long_name(longer, limits)
        and choice_count(longer, limits) < choice_count(shown, limits) {
      kept = others
      shown = longer
    }
  }

  var to_split = option_to_split(narrowed, target.markup, limits)
  if to_split is none and exceeds(choice_count(shown, limits), limits.max_choices) {
    to_split = narrowed.open_options(try cheapest_to_split(narrowed, limits))[0].name
  }

  if to_split is some(name) { return (part, :split_on(name)) }
  (shown, decision_for(shown, target))
}

// For each choice, the options that a customer must take from it, if the service can show them all.
// The shortest come first.
fn showable_musts(part: Variant, narrowed: Variant, target: Target) -> List<List<Text>> {
  if target.limits.max_choices == 0 { return [] }
  part.dish.choices
    .map(choice => part.open_options(choice).filter(option => narrowed.included.has(option.name)))
    .filter(options => {
      not options.is_empty()
        and target.limits.takes_picks(options.size)
        and options.all(option => can_stay_open(option, target.markup, target.limits))
    })
    .map(options => options.map(option => option.name))
    .sorted_by(names => names.join(", ").char_count())
}

fn decision_for(variant: Variant, target: Target) -> Decision {
  claim if result is :drop {
    every order: Order {
      not (variant.covers(order) and rules.kitchen_makes(variant.dish.value, order))
    }
  }

  claim if result is :omit(reason) { has_reason(variant, reason, target.limits) }
  claim if result is :split_on(name) { variant.open.has(name) }
  claim if result is :list { is_ready(variant, target) }

  if not variant.is_possible() {
    prove every order: Order {
      not (variant.covers(order) and rules.kitchen_makes(variant.dish.value, order))
    } by {
      nothing_impossible_is_made(variant, order)
    }

    return :drop
  }

  if reason_to_omit(variant, target.limits) is some(reason) { return :omit(reason) }
  if option_to_split(variant, target.markup, target.limits) is some(name) { return :split_on(name) }
  prove variant.included.is_empty() or variant.named().has(variant.included.key_at(0))
  prove variant.named().is_empty() or variant.included.has(variant.named()[0])
  if target.names.is_clear(variant.dish.name, variant.included_names()) {
    :list
  } else {
    :omit(:unclear_name)
  }
}

// Splitting can't help with these, since it only makes a name and its notes longer.
pub fn reason_to_omit(variant: Variant, limits: Limits) -> Reason? {
  claim if result is some(reason) { has_reason(variant, reason, limits) }
  claim if result is none {
    can_show_notes(variant.dish.value, variant.included, limits)
      and rules.can_set_hours(limits, variant.dish.value)
  }

  if not can_show_notes(variant.dish.value, variant.included, limits) { return :allergy_note }
  if variant.dish.hours is not none and not limits.hours { return :hours }
  if variant.dish.hours is some(hours) and not hours.is_daily() and not limits.days { return :days }
  if exceeds(required_choices(variant, limits), limits.max_choices) { return :crowded_notes }
  if has_long_name(variant, limits) { return :long_name }

  none
}

fn has_long_name(variant: Variant, limits: Limits) -> Bool {
  exceeds(variant.name().char_count(), limits.max_name_length)
}

fn open_choices(variant: Variant) -> List<Choice> {
  variant.dish.choices.filter(choice => choice.count_in(variant.open) > 0)
}

fn choice_count(variant: Variant, limits: Limits) -> Int {
  variant.dish.choices.count(choice => choice.count_in(variant.open) > 0)
    + required_choices(variant, limits)
}

// How many choices it takes to show the notes that don't fit on the dish.
fn required_choices(variant: Variant, limits: Limits) -> Int {
  if not limits.has_room_beside() { return 0 }
  lay_out_notes(variant.dish.value, variant.included, limits).required.size
}

// Whether this option's notes, which can stand beside it, would be too much for the dish.
fn is_better_open(variant: Variant, name: Text, limits: Limits) -> Bool {
  limits.has_room_beside()
    and not limits.shows_on_dish(
      variant.dish.allergy_notes_of(Set.of([name]).union(variant.included))
    )
}

fn option_to_split(variant: Variant, markup: Markup, limits: Limits) -> Text? {
  claim if result is some(name) {
    variant.open.has(name)
  } else {
    variant.needs_no_split(markup, limits)
  }

  if variant.dish.forbidden.any(rule => variant.may_have_all(rule)) {
    return most_forbidden_option(variant, limits)
  }

  for choice in variant.dish.choices {
    for option in choice.options {
      if variant.open.has(option.name) and not can_stay_open(option, markup, limits) {
        return option.name
      }
    }
  }

  choice = try choice_to_shrink(variant, limits)
  variant.open_options(choice)[0].name
}

// Of the open options in combinations that still have to be kept out, returns the one that's in the
// most, since one split on it ends them all for the part without it. Those whose notes fit on the
// dish come before the rest, and a tie goes by the menu's order.
fn most_forbidden_option(variant: Variant, limits: Limits) -> Text {
  claim variant.open.has(result)

  var counts = Map<Text, Int>()
  for rule in variant.dish.forbidden {
    if not variant.may_have_all(rule) { continue }
    for name in rule { counts.increment(name) }
  }

  variant.dish.choices
      .flat_map(choice => choice.options.map(option => option.name))
      .filter(name => variant.open.has(name) and counts.has(name))
      .min_by(name => (is_better_open(variant, name, limits), -counts[name]))
    else panic("a possible variant doesn't include all of a forbidden combination")
}

// Returns a choice that the service can't show as it stands, or one choice too many.
fn choice_to_shrink(variant: Variant, limits: Limits) -> Choice? {
  for choice in open_choices(variant) {
    if exceeds(choice.count_in(variant.open), limits.max_options) { return choice }
    if takes_several(variant, choice) and not limits.multiple_picks { return choice }
  }

  if not exceeds(choice_count(variant, limits), limits.max_choices) { return none }
  cheapest_to_split(variant, limits)
}

// Of the choices whose notes fit on the dish, it's the one that makes the fewest listings.
fn cheapest_to_split(variant: Variant, limits: Limits) -> Choice? {
  open_choices(variant).min_by(
    choice => (
      choice.options.any(
        option => variant.open.has(option.name) and is_better_open(variant, option.name, limits)
      ),
      takes_several(variant, choice),
      choice.count_in(variant.open),
    )
  )
}

fn takes_several(variant: Variant, choice: Choice) -> Bool {
  choice.max - choice.count_in(variant.included) > 1 and choice.count_in(variant.open) > 1
}
