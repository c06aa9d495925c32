// Translates a whole menu for one service.
import ./limits { Limits }
import ./menu { Dish }
import ./names { Names }
import ./pricing { Markup }
import ./split { Target }
import ./translate { Translation, listings_without_extras, translate }

pub fn plan(dishes: [Dish], markup: Markup, limits: Limits) -> Translation {
  target = Target { markup, limits, names: Names(dishes) }
  shared = dishes.map(dish => Frozen.of(dish))
  var spare = limits.max_listings else Int.max_value()

  // Room is set aside for each dish before any gets room for its extras.
  var reserved = List<Int>()
  for dish in shared {
    room = min(spare, limits.max_listings_per_dish)
    needed = listings_without_extras(dish, target, room) else 0
    reserved.push(needed)
    spare -= needed
  }

  var whole = Translation {}
  for index, dish in shared {
    spare += reserved[index]
    part = translate(dish, target, min(spare, limits.max_listings_per_dish))
    spare -= part.offers.size
    whole.left_out += part.left_out
    whole.offers += part.offers
  }

  whole
}
