// Translates a whole menu for one service.
import ./limits { Limits }
import ./menu { Dish }
import ./names { Names }
import ./pricing { Markup }
import ./rules
import ./split { Target }
import ./translate {
  Translation, accounts_for, is_made_from, is_true_of, listings_without_extras, translate,
}

// Long names are only worked around for the dishes in `worked_around`, which a dish joins once it
// has lost something to one. So that work can't disturb a service where every name fits.
pub fn plan(
  dishes: [Dish],
  markup: Markup,
  limits: Limits,
  worked_around: Set<Text> = Set(),
) -> Translation {
  // Nothing goes missing quietly, and nothing is said to be left out that's on sale.
  claim if rules.have_distinct_names(dishes) {
    every dish in dishes { accounts_for(result.offers, result.left_out, dish) }
  }

  claim every omission in result.left_out {
    any dish in dishes { is_true_of(omission, dish, limits) }
  }

  // So an offer's own claims are about one of these dishes, at this markup and within these limits.
  claim every offer in result.offers {
    dishes.has(offer.dish.value) and offer.markup == markup and offer.limits == limits
  }

  // A listing has its dish's own name, or else one that can be read as nothing else on the menu.
  claim every offer in result.offers {
    if offer.included.is_empty() {
      offer.listing.name == offer.dish.name
    } else {
      every other in dishes {
        not rules.can_be_misread(offer.listing.name, offer.dish.name, offer.included, other)
      }
    }
  }

  target = Target { markup, limits, names: Frozen.of(Names(dishes)) }
  shared = dishes.map(dish => Frozen.of(dish))
  var spare = limits.max_listings else Int.max_value()

  // Room is set aside for each dish before any gets room for its extras.
  var reserved = List<Int>()
  for dish in shared {
    room = min(spare, limits.max_listings_per_dish)
    needed = listings_without_extras(dish, target_for(dish.name, target, worked_around), room)
    reserved.push(needed)
    spare -= needed
  }

  var whole = Translation {}
  for index, dish in shared {
    invariant every offer in whole.offers {
      any earlier in dishes[..index] { is_made_from(offer, earlier, target) }
    }

    invariant every omission in whole.left_out {
      any earlier in dishes[..index] { is_true_of(omission, earlier, limits) }
    }

    invariant if rules.have_distinct_names(dishes) {
      every earlier in dishes[..index] { accounts_for(whole.offers, whole.left_out, earlier) }
    }

    spare += reserved[index]
    room = min(spare, limits.max_listings_per_dish)
    part = translate(dish, target_for(dish.name, target, worked_around), room)
    spare -= part.offers.size
    prove every each in dishes {
      if every offer in part.offers { offer.dish.name != each.name }
          and every omission in part.left_out { omission.dish != each.name }
          and accounts_for(whole.offers, whole.left_out, each) {
        accounts_for(whole.offers + part.offers, whole.left_out + part.left_out, each)
      }
    }

    prove if rules.have_distinct_names(dishes) {
      accounts_for(whole.offers + part.offers, whole.left_out + part.left_out, dish.value)
    }

    whole.left_out += part.left_out
    whole.offers += part.offers
  }

  prove every offer in whole.offers {
    if not offer.included.is_empty() {
      every other in dishes {
        not rules.can_be_misread(offer.listing.name, offer.dish.name, offer.included, other)
      }
    }
  }

  too_long = whole.left_out.filter(omission => omission.reason is :long_name)
  widened = worked_around.union(Set.of(too_long.map(omission => omission.dish)))
  if widened.size == worked_around.size { whole } else { plan(dishes, markup, limits, widened) }
}

fn target_for(dish: Text, target: Target, worked_around: Set<Text>) -> Target {
  Target { ..target, long_names: if worked_around.has(dish) { :worked_around } else { :left_out } }
}
