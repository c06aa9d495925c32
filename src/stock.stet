// What a service is to hold of its translation, given what's sold out. The translation itself takes
// no notice of that, so that names and prices stay, and freed room goes to nothing else.
import ./menu { Menu, Order }
import ./offer { Offer }
import ./sold_out { SoldOut }

pub data Stock {
  offers: List<Offer>,
  lines: List<Text> = [],  // what the owner is told is sold out
}

pub fn Stock.new(planned: [Offer], master: Menu, gone: SoldOut) -> Stock {
  claim result.is_for(planned, gone)

  Stock {
    offers: planned.filter_map(offer => gone.rest_of(offer)),
    lines: gone.lines(master.dishes),
  }
}

// Whether it sells nothing that's sold out, and every other order of the planned listings.
pub spec fn Stock.is_for(self, planned: [Offer], gone: SoldOut) -> Bool {
  every rest in @offers {
    any offer in planned { stands_for(rest, offer, gone) }
  }
    and every offer in planned {
      any rest in @offers { stands_for(rest, offer, gone) }
        or every order: Order { not is_left(offer, gone, order) }
    }
}

spec fn stands_for(rest: Offer, offer: Offer, gone: SoldOut) -> Bool {
  rest.is_like(offer) and every order: Order { rest.sells(order) == is_left(offer, gone, order) }
}

spec fn is_left(offer: Offer, gone: SoldOut, order: Order) -> Bool {
  offer.sells(order) and not gone.stops(offer.dish.value, order)
}
