// What a service is to hold of its translation, given what's sold out. The translation itself takes
// no notice of that, so that names and prices stay, and freed room goes to nothing else.
import ./limits { Pauses }
import ./menu { Menu, Order }
import ./offer { Offer }
import ./pause { Pause }
import ./sold_out { SoldOut }

// A listing that the service is to hold, and what of it has to be paused.
pub data Item { offer: Offer, pause: Pause = Pause {} }

pub spec fn Item.sells(self, order: Order) -> Bool {
  @offer.sells(order) and not @pause.refuses(order)
}

// Returns none if the listing has to be removed.
pub fn item_for(offer: Offer, gone: SoldOut, pauses: Pauses) -> Item? {
  // Nothing that's sold out can be ordered, and every other order still can.
  claim every order: Order {
    (result is some(item) and item.sells(order)) == is_left(offer, gone, order)
  }

  claim if result is some(item) { item.offer.is_like(offer) }
  claim match pauses {
    :nothing => if result is some(item) { item.pause.is_empty() }
    :listings => result is some(item) and item.pause.options.is_empty()
    :options => result is some(item) and item.offer.listing == offer.listing
  }

  if pauses is not :options and gone.rest_of(offer) is some(rest) { return Item { offer: rest } }
  if pauses is :nothing { none } else { Item { offer, pause: shortage(offer, gone) } }
}

// The pause that would stop just what's sold out.
fn shortage(offer: Offer, gone: SoldOut) -> Pause {
  claim every order: Order {
    if offer.sells(order) { result.refuses(order) == gone.stops(offer.dish.value, order) }
  }

  if gone.rest_of(offer) is none { return Pause { listing: true } }
  Pause { options: gone.options_among(offer.dish.value, offer.listing.choices) }
}

pub data Stock {
  items: List<Item>,
  can_pause: Bool = false,
  // By a listing's name, what's sold out of it, in whichever form a service still has it.
  shortages: Map<Text, Pause> = Map(),
  lines: List<Text> = [],  // what the owner is told is sold out
}

pub fn Stock.new(planned: [Offer], pauses: Pauses, master: Menu, gone: SoldOut) -> Stock {
  claim result.is_for(planned, gone) and result.can_pause == (pauses is not :nothing)

  var items = List<Item>()
  for offer in planned {
    if item_for(offer, gone, pauses) is some(item) {
      prove stands_for(item, offer, gone)
      items.push(item)
    }
  }

  Stock {
    items,
    can_pause: pauses is not :nothing,
    shortages: Map.of(planned, offer => (offer.listing.name, shortage(offer, gone))),
    lines: gone.lines(master.dishes),
  }
}

// Whether it sells nothing that's sold out, and every other order of the planned listings.
pub spec fn Stock.is_for(self, planned: [Offer], gone: SoldOut) -> Bool {
  opaque
  every item in @items {
    any offer in planned { stands_for(item, offer, gone) }
  }
    and every offer in planned {
      has_no_order_left(offer, gone) or any item in @items { stands_for(item, offer, gone) }
    }
}

spec fn has_no_order_left(offer: Offer, gone: SoldOut) -> Bool {
  opaque
  every order: Order { not is_left(offer, gone, order) }
}

spec fn stands_for(item: Item, offer: Offer, gone: SoldOut) -> Bool {
  opaque
  item.offer.is_like(offer)
    and every order: Order { item.sells(order) == is_left(offer, gone, order) }
}

spec fn is_left(offer: Offer, gone: SoldOut, order: Order) -> Bool {
  offer.sells(order) and not gone.stops(offer.dish.value, order)
}
