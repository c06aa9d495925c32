// What's sold out, worked out slowly from README.md's "Selling out". It calls none of the code's
// helpers.
import random
import unicode
import ./drawn { one_of, selections }
import ./listing { Listing }
import ./menu { Dish }
import ./offer { Offer }
import ./sold_out { Entry }

// A few of the menu's names, in any case. Some options are listed for just one dish.
pub fn random_entries(edit rng: random.Rng, dishes: [Dish]) -> List<Entry> {
  var entries = List<Entry>()
  for _ in 0..rng.below(4) {
    dish = one_of(edit rng, dishes)
    options = dish.choices.flat_map(choice => choice.options)
    if options.is_empty() or rng.below(6) == 0 {
      entries.push(Entry { name: unicode.lower(dish.name) })
      continue
    }

    name = one_of(edit rng, options).name
    entries.push(one_of(edit rng, [
      Entry { name: unicode.upper(name) },
      Entry { name, dish: dish.name },
    ]))
  }

  entries
}

fn means(entry: Entry, name: Text) -> Bool { unicode.lower(entry.name) == unicode.lower(name) }

pub fn is_option_out(entries: [Entry], dishes: [Dish], dish: Dish, option: Text) -> Bool {
  if entries.any(entry => means(entry, option) and (entry.dish else dish.name) == dish.name) {
    return true
  }

  serving = dish.servings.first_where(each => each.option == option) else return false
  served = dishes.first_where(each => each.name == serving.dish) else panic("it's on the menu")
  is_order_out(entries, dishes, served, serving.options)
}

pub fn is_dish_out(entries: [Entry], dishes: [Dish], dish: Dish) -> Bool {
  entries.any(entry => entry.dish is none and means(entry, dish.name))
    or dish.choices.any(choice => {
      gone = choice.options.count(option => is_option_out(entries, dishes, dish, option.name))
      choice.options.size - gone < choice.min
    })
}

pub fn is_order_out(entries: [Entry], dishes: [Dish], dish: Dish, options: [Text]) -> Bool {
  is_dish_out(entries, dishes, dish)
    or options.any(option => is_option_out(entries, dishes, dish, option))
}

// The picks of each order that the listing takes, and that isn't sold out.
pub fn orders_left(entries: [Entry], dishes: [Dish], offer: Offer) -> List<List<Text>> {
  selections(offer.listing.choices)
    .map(picks => picks.map(pick => pick.name))
    .filter(
      picks => not is_order_out(entries, dishes, offer.dish.value, picks + offer.included.keys())
    )
}

pub fn what_is_left(entries: [Entry], dishes: [Dish], offer: Offer) -> Listing? {
  if orders_left(entries, dishes, offer).is_empty() { return none }

  var listing = copy offer.listing
  for edit choice in listing.choices {
    choice.options.retain(
      option => not is_option_out(entries, dishes, offer.dish.value, option.name)
    )
    choice.max = min(choice.max, choice.options.size)
  }

  listing.choices.retain(choice => not choice.options.is_empty())
  listing
}
