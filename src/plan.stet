// Translates a whole menu for one service.
import unicode
import ./limits { Limits }
import ./menu { Dish }
import ./pricing { Markup }
import ./omission { Omission }
import ./translate { Translation, listings_without_extras, translate }

pub fn plan(dishes: [Dish], markup: Markup, limits: Limits) -> Translation {
  shared = dishes.map(dish => Frozen.of(dish))
  var spare = limits.max_listings else Int.max_value()

  // Room is set aside for each dish before any gets room for its extras.
  var reserved = List<Int>()
  for dish in shared {
    room = min(spare, limits.max_listings_per_dish)
    needed = listings_without_extras(dish, markup, limits, room) else 0
    reserved.push(needed)
    spare -= needed
  }

  var whole = Translation {}, names = Set.of(dishes.map(dish => unicode.name_key(dish.name)))
  for index, dish in shared {
    spare += reserved[index]
    part = translate(dish, markup, limits, min(spare, limits.max_listings_per_dish))
    spare -= part.offers.size
    whole.left_out += part.left_out

    // A variant gives way to a dish of the same name, or the kitchen couldn't tell them apart.
    for offer in part.offers {
      if offer.included.is_empty() or names.add(unicode.name_key(offer.listing.name)) {
        whole.offers.push(offer)
      } else {
        whole.left_out.push(Omission { name: offer.listing.name, reason: :name_taken })
      }
    }
  }

  whole
}
