// Chooses how a dish is made to fit a service: whether its names are shortened, and which of its
// extras give way. Extras are the options of the choices that a customer can skip.
import ./limits { exceeds }
import ./names { name_with }
import ./omission { Reason }
import ./rules
import ./split { Attempt, Parts, Target, split }
import ./variant { Variant }

// The dish is to be split for this target, without these options.
pub data Fit { target: Target, dropped: List<Dropped> }

pub data Dropped { option: Text, reason: Reason }

pub fn Dropped.is_for_a_name(self) -> Bool { @reason is :long_name | :lengthens_names }

pub fn options_in(dropped: [Dropped]) -> List<Text> { dropped.map(each => each.option) }

pub fn fit(variant: Variant, target: Target, max_offers: Int) -> Fit {
  claim identical(result.target, Target { ..target, long_names: result.target.long_names })
  claim every each in result.dropped {
    rules.is_true(each.reason, variant.dish.value, [each.option], target.limits)
  }

  match target.long_names {
    :left_out => fit_for_room(variant, target, max_offers)
    :worked_around => fit_for_names(variant, target, max_offers)
  }
}

fn fit_for_room(variant: Variant, target: Target, max_offers: Int) -> Fit {
  if split(variant, target, max_offers) is :done(_) { return Fit { target, dropped: [] } }
  Fit { target, dropped: Search { variant, target, max_offers }.drop_for_room() }
}

fn fit_for_names(variant: Variant, target: Target, max_offers: Int) -> Fit {
  plain = without_extras(variant, target, max_offers)
  chosen = Search { variant, target: plain.target, max_offers }.choose_extras(plain.listings)

  // Where shortening names sells no more, it only makes more lines about what's left out.
  is_worth_it = chosen.attempt is :done(parts) and is_any_shortened(parts.listed)
  Fit {
    target: if is_worth_it { target } else { target.leaving_out_long_names() },
    dropped: chosen.dropped,
  }
}

// Whether one of them leaves open an option that a customer must take.
fn is_any_shortened(listings: [Variant]) -> Bool {
  listings.any(listed => {
    var narrowed = copy listed
    narrowed.narrow()
    narrowed.included.size > listed.included.size
  })
}

// ## The dish with no extras

// Its listings, and the target that they were split for.
pub data Plain { target: Target, listings: List<Variant> }

// Names aren't shortened if the listings that this adds would leave no room for the dish at all.
pub fn without_extras(variant: Variant, target: Target, max_offers: Int) -> Plain {
  plain = variant.without(open_extras(variant))
  if target.long_names is :worked_around
      and listings_of(plain, target, max_offers) is some(listings) {
    return Plain { target, listings }
  }

  fallback = target.leaving_out_long_names()
  Plain { target: fallback, listings: listings_of(plain, fallback, max_offers) else [] }
}

fn listings_of(variant: Variant, target: Target, max_offers: Int) -> List<Variant>? {
  if split(variant, target, max_offers) is :done(parts) { parts.listed } else { none }
}

fn open_extras(variant: Variant) -> List<Text> {
  skippable = variant.dish.choices.filter(choice => choice.min == 0)
  skippable.flat_map(choice => variant.open_options(choice)).map(option => option.name)
}

// ## Choosing the extras

type Search { variant: read Variant, target: Target, max_offers: Int }

// How the dish splits without some of its extras.
data Trial { dropped: List<Dropped>, attempt: Attempt<Parts> }

fn Search.try_without(self, take dropped: List<Dropped>) -> Trial {
  attempt = split(@variant.without(options_in(dropped)), @target, @max_offers)
  Trial { dropped, attempt }
}

// The dish has to keep every order of the `plain` listings, which it has with no extras.
fn Search.choose_extras(self, plain: [Variant]) -> Trial {
  whole = @try_without([])
  if is_any_shortened(plain) {
    // Such a dish seldom has room in its names for extras, which are better reported once each than
    // with every other option.
    if whole.attempt is :done(parts) and parts.unlisted.all(part => part.reason is not :long_name) {
      return whole
    }
  } else {
    within_room = if whole.attempt is :done(_) { whole } else { @try_without(@drop_for_room()) }
    if not (within_room.attempt is :done(parts) and loses_any(parts, plain)) { return within_room }
  }

  @try_without(@drop_extras((extra, parts) => loses_any(parts, plain) or is_unsold(extra, parts)))
}

fn Search.drop_for_room(self) -> List<Dropped> { @drop_extras((_, _) => false) }

// Keeps each extra in turn, in the menu's order, if the dish still fits and the parts that it then
// has cost no name. Returns the rest.
fn Search.drop_extras(self, costs_a_name: fn(Text, Parts) -> Bool) -> List<Dropped> {
  claim every each in result {
    rules.is_true(each.reason, @variant.dish.value, [each.option], @target.limits)
  }

  var extras = open_extras(@variant), at = 0, reasons = Map<Text, Reason>()

  // Keeping one extra can change how the dish is split, so that an earlier one now fits too.
  while reasons.size < extras.size {
    invariant every extra, reason in reasons {
      rules.is_true(reason, @variant.dish.value, [extra], @target.limits)
    }

    at %= extras.size
    extra = extras[at]
    others = extras[..at] + extras[at + 1..]
    objection: Reason? = match split(@variant.without(others), @target, @max_offers) {
      :too_many_listings => :too_many_listings
      :too_intricate => :too_intricate
      :done(parts) => if costs_a_name(extra, parts) { @name_reason(extra) } else { none }
    }

    if objection is some(reason) {
      reasons[extra] = reason
      at += 1
    } else {
      extras = others
      reasons.clear()
    }
  }

  extras
    .map(option => Dropped { option, reason: reasons[option] })
    .sorted_by(each => place_in_report(each.reason))
}

// An extra that gives way may fit in the dish's name, and only leave no room there for other
// options.
fn Search.name_reason(self, extra: Text) -> Reason {
  length = name_with(@variant.dish.name, [extra]).char_count()
  if exceeds(length, @target.limits.max_name_length) { :long_name } else { :lengthens_names }
}

table place_in_report(reason: Reason) -> Int {
  :too_many_listings => 0
  :too_intricate     => 1
  else               => 2
}

// Whether an order of one of these listings is in a part whose name is too long.
fn loses_any(parts: Parts, listings: [Variant]) -> Bool {
  parts.unlisted.any(part => {
    part.reason is :long_name and listings.any(listed => listed.overlaps(part.variant))
  })
}

// Such an extra would sell nothing for being kept, and might stand in the way of a later one.
fn is_unsold(extra: Text, parts: Parts) -> Bool {
  parts.listed.all(listed => listed.excludes(extra))
    and parts.unlisted.any(part => part.reason is :long_name and part.variant.included.has(extra))
}
