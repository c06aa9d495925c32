// The orders that a service is asked to price. Their right answers come from the master menu, and
// not from the listing, so they'd show a mistake in the translation too.
import ./menu { Cents, Choice }
import ./offer { Offer }
import ./wording { money }

// A price of none means that the order has to be refused.
pub data Sample { picks: List<Text>, price: Cents? }

pub fn samples(offer: Offer) -> List<Sample> {
  // An included option may have to be picked as well, so that its notes are seen.
  required = offer.listing.choices
    .flat_map(choice => choice.options.map(option => option.name))
    .filter(name => offer.included.has(name))
  choices = offer.listing.choices.filter(choice => choice.count_in(offer.included) == 0)
  plainest = choices.flat_map(choice => picks_from(choice, 0, choice.min))
  var orders: List<List<Text>> = [plainest]

  // Full orders, until each option has been in one.
  rounds = choices.map(choice => choice.options.size.ceil_div(choice.max)).max() else 0
  for round in 0..rounds {
    orders.push_unique(
      choices.flat_map(choice => picks_from(choice, round * choice.max, choice.max))
    )
  }

  // One pick too few and one too many from each choice.
  for choice in choices {
    others = plainest.filter(name => not choice.options.any(option => option.name == name))
    for count in [choice.min - 1, choice.max + 1] {
      if 0 <= count <= choice.options.size {
        orders.push_unique(others + picks_from(choice, 0, count))
      }
    }
  }

  // Each forbidden combination, in place of the plainest picks from the same choices.
  for rule in offer.dish.forbidden {
    orders.push_unique(
      choices.flat_map(choice => {
        if choice.options.any(option => rule.has(option.name)) {
          []
        } else {
          picks_from(choice, 0, choice.min)
        }
      }) + rule.filter(name => not offer.included.has(name))
    )
  }

  orders.map(picks => {
    order = Set.of(picks).union(offer.included)
    is_made = offer.dish.allows(order)
    Sample {
      picks: picks + required,
      price: if is_made { offer.markup.charge(offer.dish.value, order) } else { none },
    }
  })
}

// Goes round to the first options if it runs out.
fn picks_from(choice: Choice, start: Int, count: Int) -> List<Text> {
  List.filled_by(count, step => choice.options[(start + step) % choice.options.size].name)
}

// Says what's wrong with the service's answer, if anything is.
pub fn Sample.mistake_in(self, quoted: Int?, currency: Str) -> Text? {
  claim (result is none) == (quoted == @price)

  order = if @picks.is_empty() {
    "an order with no picks"
  } else {
    "an order with {@picks.join(", ")}"
  }

  expected =
    @price else return quoted.map(_ => Text("{order} was accepted, which the kitchen forbids"))
  charged = quoted else return "{order} was refused"
  if charged == expected { return none }

  "{order} cost {money(currency, charged)} and not {money(currency, expected)}"
}
