import random
import ./drawn { random_limits, random_markup, selections }
import ./drawn_files { valid_menu_file }
import ./plan
import ./samples { samples_under }
import ./sold_out_model { orders_left, random_entries, what_is_left }

// The picks of each order that the listing takes, with its price.
fn orders_of(item: Item) -> List<(List<Text>, Int)> {
  listing = item.offer.listing
  selections(listing.choices).map(picks => {
    (picks.map(pick => pick.name), listing.price + picks.sum(pick => pick.price))
  })
}

fn paused_among(item: Item, picks: [Text]) -> List<Text> {
  picks.filter(name => item.pause.options.has(name))
}

fn is_refused(item: Item, picks: [Text]) -> Bool {
  item.pause.listing or not paused_among(item, picks).is_empty()
}

// An honest service passes every sample, and one that overlooks any one pause fails.
fn expect_fair_samples(item: Item) {
  orders = orders_of(item)
  var refused = List<List<Text>>(), priced = Set<Text>()
  for sample in samples_under(item, item.pause) {
    order = orders.first_where(((picks, _)) => picks.sorted() == sample.picks.sorted())
    if order is some((picks, price)) and not is_refused(item, picks) {
      expect sample.price == price
      priced.extend(picks)
    } else {
      expect sample.price is none
      if order is not none { refused.push(paused_among(item, sample.picks)) }
    }
  }

  if item.pause.listing {
    expect not refused.is_empty()
    return
  }

  for option in item.offer.listing.choices.flat_map(choice => choice.options) {
    expect priced.has(option.name) or refused.has([option.name])
  }
}

test "a listing is paused, replaced or removed so as to stop just what's sold out" (seed: u64) {
  var rng = random.new(seed)
  for _ in 0..20 {
    dishes = valid_menu_file(edit rng).dishes
    entries = random_entries(edit rng, dishes)
    markup = random_markup(edit rng)
    for offer in plan.plan(dishes, markup, random_limits(edit rng)).offers {
      left = what_is_left(entries, dishes, offer)
      for pauses in Pauses.all {
        found = item_for(offer, SoldOut(entries), pauses)
        expect found?.offer.listing == match pauses {
          :nothing => left
          :listings => left else offer.listing
          :options => offer.listing
        }

        item = found else continue
        expect item.pause.listing == (left is none)
        expect orders_of(item).map(order => order.0).filter(picks => not is_refused(item, picks))
          == orders_left(entries, dishes, offer)
        expect_fair_samples(item)
      }
    }
  }
}
