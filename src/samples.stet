// The orders that a service is asked to price. Their right answers come from the master menu, and
// not from the listing, so they'd show a mistake in the translation too.
import ./menu { Cents, Choice }
import ./offer { Offer }
import ./pause { Pause }
import ./stock { Item }
import ./wording { money }

// A price of none means that the order has to be refused.
pub data Sample { picks: List<Text>, price: Cents?, is_sold_out: Bool = false }

// What's sold out has to be refused, and what the service doesn't show as paused has to be priced
// right. Nothing is asked of a pause that should have been lifted, as that may happen at any time.
pub fn samples_under(item: Item, shown: Pause) -> List<Sample> {
  rest = if shown.listing { none } else { item.offer.without(shown.options) }
  sold_out_orders(item).map(picks => Sample { picks, price: none, is_sold_out: true })
    + (rest.map(offer => samples(offer)) else [])
}

// Each of these is a good order but for one pause, so that nothing else can explain its refusal.
fn sold_out_orders(item: Item) -> List<List<Text>> {
  if item.pause.listing {
    return samples(item.offer)
      .filter(sample => sample.price is not none)
      .map(sample => sample.picks)
  }

  item.pause.options.map(paused => {
    item.offer.listing.choices.flat_map(choice => {
      names = choice.options.map(option => option.name)
      own = names.filter(name => name == paused)
      others = names.filter(name => not item.pause.options.has(name))
      own + others.first_items(max(choice.min - own.size, 0))
    })
  })
}

pub fn samples(offer: Offer) -> List<Sample> {
  // An included option may have to be picked as well, so that its notes are seen.
  required = offer.listing.choices
    .flat_map(choice => choice.options.map(option => option.name))
    .filter(name => offer.included.has(name))
  choices = offer.listing.choices.filter(choice => choice.count_in(offer.included) == 0)
  plainest = choices.flat_map(choice => picks_from(choice, 0, choice.min))
  var orders: List<List<Text>> = [plainest]

  // Full orders, until each option has been in one.
  rounds = choices.map(choice => choice.options.size.ceil_div(choice.max)).max() else 0
  for round in 0..rounds {
    orders.push_unique(
      choices.flat_map(choice => picks_from(choice, round * choice.max, choice.max))
    )
  }

  // One pick too few and one too many from each choice.
  for choice in choices {
    others = plainest.filter(name => not choice.options.any(option => option.name == name))
    for count in [choice.min - 1, choice.max + 1] {
      if 0 <= count <= choice.options.size {
        orders.push_unique(others + picks_from(choice, 0, count))
      }
    }
  }

  // Each forbidden combination, in place of the plainest picks from the same choices.
  for rule in offer.dish.forbidden {
    orders.push_unique(
      choices.flat_map(choice => {
        if choice.options.any(option => rule.has(option.name)) {
          []
        } else {
          picks_from(choice, 0, choice.min)
        }
      }) + rule.filter(name => not offer.included.has(name))
    )
  }

  orders.map(picks => {
    order = Set.of(picks).union(offer.included)
    is_made = offer.dish.allows(order)
    Sample {
      picks: picks + required,
      price: if is_made { offer.markup.charge(offer.dish.value, order) } else { none },
    }
  })
}

// Goes round to the first options if it runs out.
fn picks_from(choice: Choice, start: Int, count: Int) -> List<Text> {
  List.filled_by(count, step => choice.options[(start + step) % choice.options.size].name)
}

// Says what's wrong with the service's answer, if anything is.
pub fn Sample.mistake_in(self, quoted: Int?, currency: Str) -> Text? {
  claim (result is none) == (quoted == @price)

  order = if @picks.is_empty() {
    "an order with no picks"
  } else {
    "an order with {@picks.join(", ")}"
  }

  why_not = if @is_sold_out { "is sold out" } else { "the kitchen forbids" }
  expected = @price else return quoted.map(_ => Text("{order} was accepted, which {why_not}"))
  charged = quoted else return "{order} was refused"
  if charged == expected { return none }

  "{order} cost {money(currency, charged)} and not {money(currency, expected)}"
}
