// Reshapes one dish to fit a service, and says what had to be left out.
import ./fit { Dropped, fit, options_in, without_extras }
import ./limits { Limits }
import ./menu { Dish, Order }
import ./names { Names }
import ./notes { can_show_notes }
import ./offer { Offer }
import ./omission { Omission, Reason }
import ./pricing { Markup }
import ./rules
import ./split { Attempt, Parts, Target, Unlisted, is_ready, reason_to_omit, split }
import ./variant { Variant }

pub data Translation { offers: List<Offer> = [], left_out: List<Omission> = [] }

// How many of the listings sell this order.
pub spec fn sales(offers: [Offer], dish: Text, order: Order) -> Int {
  offers.count(offer => offer.dish.name == dish and offer.sells(order))
}

pub spec fn is_reported(left_out: [Omission], dish: Text, order: Order) -> Bool {
  any omission in left_out { omission.speaks_of(dish, order) }
}

// Whether each order that the kitchen makes is sold once, or else is reported and isn't sold.
pub spec fn accounts_for(offers: [Offer], left_out: [Omission], dish: Dish) -> Bool {
  every order: Order {
    if rules.kitchen_makes(dish, order) {
      sales(offers, dish.name, order) == if is_reported(left_out, dish.name, order) { 0 } else { 1 }
    }
  }
}

pub spec fn is_true_of(omission: Omission, dish: Dish, limits: Limits) -> Bool {
  omission.dish == dish.name and rules.is_true(omission.reason, dish, omission.options, limits)
}

// Lists as much of the dish as fits in `max_offers` listings. If that isn't all of it, it goes
// without some of its extras.
pub fn translate(dish: Frozen<Dish>, target: Target, max_offers: Size) -> Translation {
  claim accounts_for(result.offers, result.left_out, dish.value)
  claim result.offers.size <= max_offers
  claim every offer in result.offers { is_made_from(offer, dish.value, target) }
  claim every omission in result.left_out { is_true_of(omission, dish.value, target.limits) }

  whole = Variant.whole(dish)
  if reason_to_omit(whole, target.limits) is some(reason) { return omit_whole(dish.value, reason) }

  hidden = options_with_hidden_notes(whole, target.limits)
  fitted = fit(whole.without(options_in(hidden)), target, max_offers)
  dropped = hidden + fitted.dropped
  attempt = translate_all(whole.without(options_in(dropped)), fitted.target, max_offers)
  Translation { offers, left_out: unlisted } = match take attempt {
    :done(all) => all
    :too_many_listings => return omit_whole(dish.value, :too_many_listings)
    :too_intricate => return omit_whole(dish.value, :too_intricate)
  }

  left_out = all_omissions(dish.value, dropped, unlisted, target.limits)
  prove accounts_for(offers, left_out, dish.value)
  prove every omission in left_out { is_true_of(omission, dish.value, target.limits) }
  if offers.is_empty() {
    if left_out.is_empty() or is_never_made(dish, target.names) {
      return omit_whole(dish.value, :forbidden)
    }

    // Any other reason is about a part of the dish, and wouldn't be true of the whole.
    if left_out.all(omission => omission.reason is :allergy_note) {
      prove every order: Order {
        if rules.kitchen_makes(dish.value, order) {
          any omission in left_out {
            omission.reason is :allergy_note
              and rules.is_made_with(dish.value, omission.options, order)
          }
        }
      }

      prove rules.is_true(:allergy_note, dish.value, [], target.limits)
      return omit_whole(dish.value, :allergy_note)
    }
  }

  Translation { offers, left_out }
}

pub spec fn is_made_from(offer: Offer, dish: Dish, target: Target) -> Bool {
  offer.dish.value == dish
    and offer.markup == target.markup
    and offer.limits == target.limits
    and target.names.leave_no_doubt(offer.listing.name, dish.name, offer.included)
}

fn translate_all(variant: Variant, target: Target, max_offers: Size) -> Attempt<Translation> {
  claim if result is :done(all) {
    every order: Order {
      if rules.kitchen_makes(variant.dish.value, order) {
        sales(all.offers, variant.dish.name, order)
          == if variant.covers(order) and not is_reported(all.left_out, variant.dish.name, order) {
            1
          } else {
            0
          }
      }
    }
  }

  claim if result is :done(all) {
    all.offers.size <= max_offers
      and every offer in all.offers { is_made_from(offer, variant.dish.value, target) }
      and every omission in all.left_out { is_true_of(omission, variant.dish.value, target.limits) }
  }

  parts = match split(variant, target, max_offers) {
    :done(found) => found
    :too_many_listings => return :too_many_listings
    :too_intricate => return :too_intricate
  }

  offers = make_offers(variant.dish.value, parts.listed, target)
  left_out = omit_parts(variant.dish.value, parts)
  :done(Translation { offers, left_out })
}

fn make_offers(dish: Dish, listed: [Variant], target: Target) -> List<Offer> {
  proved require every variant in listed {
    variant.dish.value == dish and is_ready(variant, target)
  }

  claim result.size == listed.size and every offer in result { is_made_from(offer, dish, target) }
  claim every order: Order {
    if rules.kitchen_makes(dish, order) {
      sales(result, dish.name, order) == listed.count(variant => variant.covers(order))
    }
  }

  var offers = List<Offer>()
  for variant in listed {
    offer = Offer(variant, target.markup, target.limits)
    prove is_made_from(offer, dish, target)
    offers.push(offer)
  }

  offers
}

fn omit_parts(dish: Dish, parts: Parts) -> List<Omission> {
  proved require every order: Order { parts.holding(order) <= 1 }
  proved require every part in parts.unlisted { part.variant.dish.value == dish }
  claim every omission in result {
    omission.dish == dish.name and any part in parts.unlisted {
      omission.reason == part.reason and omission.options == part.variant.named()
    }
  }

  claim every order: Order {
    if parts.holding(order) == 1 {
      is_reported(result, dish.name, order)
        == (parts.listed.count(variant => variant.covers(order)) == 0)
    }
  }

  var omissions = List<Omission>()
  for part in parts.unlisted { omissions.push(omit_part(part, parts.listed)) }

  omissions
}

// How many listings the dish takes with none of its extras, or 0 if splitting it is given up.
pub fn listings_without_extras(dish: Frozen<Dish>, target: Target, max_offers: Int) -> Int {
  without_extras(showable_part(dish, target.limits), target, max_offers).listings.size
}

// The dish without the options whose notes the service can't show.
pub fn showable_part(dish: Frozen<Dish>, limits: Limits) -> Variant {
  whole = Variant.whole(dish)
  whole.without(options_in(options_with_hidden_notes(whole, limits)))
}

// Whether not even a service that can show anything would list it.
fn is_never_made(dish: Frozen<Dish>, names: Frozen<Names>) -> Bool {
  claim if result {
    every order: Order { not rules.kitchen_makes(dish.value, order) }
  }

  limits = Limits {
    max_allergy_note_length: Size.largest(),  // This limit can't be left unset, as the others can.
    option_allergy_notes: true,
    priced_options: true,
    multiple_picks: true,
    hours: true,
    days: true,
  }

  split(Variant.whole(dish), Target { markup: Markup {}, limits, names }, 0) is :done(parts)
    and parts.listed.is_empty()
    and parts.unlisted.is_empty()
}

fn omit_whole(dish: Dish, reason: Reason) -> Translation {
  claim result.offers.is_empty() and result.left_out == [Omission { dish: dish.name, reason }]
  claim accounts_for(result.offers, result.left_out, dish)

  Translation { left_out: [Omission { dish: dish.name, reason }] }
}

// The lines about the options that were dropped, and those about the parts that weren't listed.
// What gave way to a name comes last.
fn all_omissions(
  dish: Dish,
  dropped: [Dropped],
  unlisted: List<Omission>,
  limits: Limits,
) -> List<Omission> {
  proved require every each in dropped { rules.is_true(each.reason, dish, [each.option], limits) }
  claim every omission in result { unlisted.has(omission) or is_true_of(omission, dish, limits) }
  claim every order: Order {
    is_reported(result, dish.name, order)
      == (is_reported(unlisted, dish.name, order) or any each in dropped { order.has(each.option) })
  }

  omit_options(dish, dropped.filter(each => not each.is_for_a_name()))
    + unlisted
    + omit_options(dish, dropped.filter(each => each.is_for_a_name()))
}

fn omit_options(dish: Dish, dropped: [Dropped]) -> List<Omission> {
  claim every omission in result {
    omission.dish == dish.name and any each in dropped {
      omission.reason == each.reason and omission.options == [each.option]
    }
  }

  claim every order: Order {
    is_reported(result, dish.name, order) == any each in dropped { order.has(each.option) }
  }

  dropped.map(each => Omission { dish: dish.name, options: [each.option], reason: each.reason })
}

// A part's options may also be sold in a listed part, beside one that this part goes without. So
// the omission names that one too, or it would speak of orders that are on sale.
fn omit_part(part: Unlisted, listed: [Variant]) -> Omission {
  proved require every other in listed {
    every order: Order { not (other.covers(order) and part.variant.covers(order)) }
  }

  claim result.dish == part.variant.dish.name and result.reason == part.reason
  claim result.options == part.variant.named()
  claim every order: Order {
    if part.variant.covers(order) { result.speaks_of(result.dish, order) }
  }

  claim every other in listed {
    every order: Order {
      if other.covers(order) { not result.speaks_of(result.dish, order) }
    }
  }

  options = part.variant.included_names()
  var without = List<Text>()
  for at, other in listed {
    invariant every earlier in listed[..at] {
      if earlier.may_have_all(options) {
        any name in without { earlier.included.has(name) }
      }
    }

    if not other.may_have_all(options) { continue }
    without += other.options_apart_from(part.variant).filter(name => not without.has(name))
  }

  Omission { dish: part.variant.dish.name, options, without, reason: part.reason }
}

// Returns the options whose notes can be shown neither beside them nor on the dish.
fn options_with_hidden_notes(whole: Variant, limits: Limits) -> List<Dropped> {
  claim every each in result {
    each.reason is :allergy_note
      and rules.is_true(:allergy_note, whole.dish.value, [each.option], limits)
  }

  noted = whole.dish.options().filter(option => not option.allergy_notes.is_empty())
  noted
    .map(option => option.name)
    .filter(name => not can_show_notes(whole.dish.value, Set.of([name]), limits))
    .map(option => Dropped { option, reason: :allergy_note })
}
