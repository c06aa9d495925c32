// Checks translations against the spec's words, by trying every order of small random menus. It
// looks only at what a customer and the kitchen see, and calls none of the code's helpers.
import random
import unicode
import ./limits { Limits }
import ./listing { Listing }
import ./menu { Choice, Dish, Hours, Option }
import ./omission { Omission }
import ./plan
import ./pricing { Markup }
import ./samples { Sample, samples }
import ./translate { Translation }

// ## Random menus

fn one_of<T: Copy + Owned>(edit rng: random.Rng, items: [T]) -> T { items[rng.below(items.size)] }

fn random_notes(edit rng: random.Rng) -> List<Text> {
  one_of<List<Text>>(edit rng, [[], [], [], ["Nuts."], ["Fish and shellfish."], ["Egg.", "Nuts."]])
}

// Many of these can be mistaken for each other, once they're in a listing's name.
const dish_names: List<Text> = ["A", "B", "C", "A (ham)", "A (Ham, Egg)", "B (Big)", "B (Jam"]

const option_names: List<Text> = [
  "Ham", "Egg", "Jam", "Big", "Hot", "Rye", "Fig", "Oat", "Œuf", "Ham, egg", "Jam, Ham",
  "Hot, mild", "œuf, Fig", "Big (9 in)", "Big) (Ham", "Ham)",
]

fn shuffled(edit rng: random.Rng, names: [Text]) -> List<Text> {
  var all = copy names
  rng.shuffle(edit all)
  all
}

fn random_dish(edit rng: random.Rng, name: Str) -> Dish {
  var dish = Dish { name, price: rng.below(2000), allergy_notes: random_notes(edit rng) }
  var names = List<Text>()
  unused = shuffled(edit rng, option_names)
  for group in 0..rng.below(4) {
    var options = List<Option>()
    for _ in 0..=rng.below(3) {
      price = one_of(edit rng, [0, 0, 100, 150, 33])
      options.push(Option {
        name: unused[names.size],
        price,
        allergy_notes: random_notes(edit rng),
      })

      names.push(unused[names.size])
    }

    least = rng.below(min(options.size, 2) + 1)
    dish.choices.push(Choice { name: "c{group}", min: least, max: least + rng.below(3), options })
  }

  for _ in 0..rng.below(min(names.size, 3) + 1) {
    var rule = List<Text>()
    for _ in 0..=rng.below(3) { rule.push(one_of(edit rng, names)) }
    dish.forbidden.push(rule)
  }

  if rng.below(8) == 0 { dish.hours = Hours { from: "11:00", until: "14:00" } }
  dish
}

fn random_limits(edit rng: random.Rng) -> Limits {
  Limits {
    max_allergy_note_length: one_of(edit rng, [0, 5, 19, 25, 99, 99]),
    option_allergy_notes: rng.below(2) == 0,
    priced_options: rng.below(4) > 0,
    multiple_picks: rng.below(2) == 0,
    hours: rng.below(2) == 0,
    max_choices: one_of<Size?>(edit rng, [none, none, 0, 1, 2]),
    max_options: one_of<Size?>(edit rng, [none, none, none, 0, 1, 2]),
    max_name_length: one_of<Size?>(edit rng, [none, none, none, 10, 18, 26]),
    max_listings: one_of<Size?>(edit rng, [none, none, 1, 4, 12]),
    max_listings_per_dish: one_of(edit rng, [2, 50, 600]),
  }
}

// ## The model

// Every set of options that has the right number from each choice.
fn selections(choices: [Choice]) -> List<List<Option>> {
  last = choices.last() else return [[]]
  var picks: List<List<Option>> = [[]]
  for option in last.options { picks += picks.map(others => others + [option]) }
  picks.retain(some_picks => last.min <= some_picks.size <= last.max)
  selections(choices[..choices.size - 1]).flat_map(earlier => picks.map(more => earlier + more))
}

fn names_of(options: [Option]) -> Set<Text> { Set.of(options.map(option => option.name)) }

fn orders_made(dish: Dish) -> List<List<Option>> {
  selections(dish.choices)
    .filter(options => not dish.forbidden.any(rule => names_of(options).has_all(Set.of(rule))))
}

// Every list of the dish's options that "A (Ham, Egg)" could stand for, whatever its case.
fn readings(dish: Dish, name: Str) -> List<List<Text>> {
  lowered = unicode.lower(name)
  rest = lowered.strip_prefix(unicode.lower("{dish.name} (")) else return []
  options_before_bracket(dish.choices.flat_map(choice => choice.options), rest)
}

fn options_before_bracket(options: [Option], text: Str) -> List<List<Text>> {
  var found = List<List<Text>>()
  for option in options {
    rest = text.strip_prefix(unicode.lower(option.name)) else continue
    first: List<Text> = [option.name]
    if rest == ")" { found.push(first) }
    if rest.strip_prefix(", ") is some(more) {
      found += options_before_bracket(options, more).map(others => first + others)
    }
  }

  found
}

// Reads a listing's name as the kitchen would, which has to be left in no doubt.
fn ticket(dishes: [Dish], name: Str) -> (Text, List<Text>) {
  if dishes.any(dish => dish.name == name) { return (name, []) }

  meanings = dishes.flat_map(dish => readings(dish, name).map(options => (dish.name, options)))
  expect meanings.size == 1
    and not dishes.any(dish => unicode.lower(dish.name) == unicode.lower(name))
  meanings[0]
}

fn with_percentage(markup: Markup, cents: Int) -> Int {
  cents.mul_div(10_000 + markup.basis_points, 10_000, :half_up) else panic("prices are small")
}

fn expect_within(limits: Limits, listing: Listing) {
  expect listing.name.char_count() <= (limits.max_name_length else 99)
  expect listing.choices.size <= (limits.max_choices else 99)
  expect listing.allergy_notes.join(" ").size <= limits.max_allergy_note_length
  expect limits.hours or listing.hours is none
  for choice in listing.choices {
    expect choice.min <= choice.max <= choice.options.size <= (limits.max_options else 99)
    expect choice.max == 1 or (choice.max > 1 and limits.multiple_picks)
    for option in choice.options {
      expect option.price == 0 or limits.priced_options
      room = if limits.option_allergy_notes { limits.max_allergy_note_length } else { 0 }
      expect option.allergy_notes.join(" ").size <= room
    }
  }
}

fn speaks_of(omission: Omission, dish: Dish, order: Set<Text>) -> Bool {
  omission.dish == dish.name
    and order.has_all(Set.of(omission.options))
    and not order.has_any(Set.of(omission.without))
}

fn expect_faithful(dishes: [Dish], dish: Dish, markup: Markup, planned: Translation) {
  var sales = List<(Listing, List<Option>, Set<Text>)>()
  for offer in planned.offers {
    (name, included) = ticket(dishes, offer.listing.name)
    if name != dish.name { continue }
    for picks in selections(offer.listing.choices) {
      sales.push((offer.listing, picks, Set.of(included + picks.map(pick => pick.name))))
    }
  }

  var sold = 0
  for options in orders_made(dish) {
    order = names_of(options)
    ways = sales.filter(sale => sale.2 == order)
    reports = planned.left_out.filter(omission => speaks_of(omission, dish, order))
    expect ways.size == if reports.is_empty() { 1 } else { 0 }
    [(listing, picks, _)] = ways else continue

    sold += 1
    prices = options.map(option => Int(option.price)) + [Int(dish.price)]
    expect listing.price + picks.sum(pick => pick.price)
      == markup.per_dish + match markup.rounding {
        :total => with_percentage(markup, prices.sum())
        :each_price => prices.sum(price => with_percentage(markup, price))
      }

    expect Set.of(listing.allergy_notes + picks.flat_map(pick => pick.allergy_notes))
      == Set.of(dish.allergy_notes + options.flat_map(option => option.allergy_notes))
    expect listing.hours == dish.hours
  }

  expect sold == sales.size  // So nothing is sold that the kitchen doesn't make.
}

// ## The reasons for leaving something out

fn fit_together(limits: Limits, notes: [Text]) -> Bool {
  Set.of(notes).keys().join(" ").char_count() <= limits.max_allergy_note_length
}

// Tries each option's notes both on the dish and beside that option.
fn can_be_shown(limits: Limits, on_dish: List<Text>, options: [Option]) -> Bool {
  option = options.first() else return fit_together(limits, on_dish)
  can_be_shown(limits, on_dish + option.allergy_notes, options[1..])
    or (most_picks(limits) > 0
      and limits.option_allergy_notes
      and fit_together(limits, option.allergy_notes)
      and can_be_shown(limits, on_dish, options[1..]))
}

fn most_picks(limits: Limits) -> Int {
  (limits.max_choices else 99)
    * min(limits.max_options else 99, if limits.multiple_picks { 99 } else { 1 })
}

fn expect_true_reason(dishes: [Dish], dish: Dish, limits: Limits, omission: Omission) {
  orders = orders_made(dish).filter(options => speaks_of(omission, dish, names_of(options)))
  name = if omission.options.is_empty() {
    dish.name
  } else {
    "{dish.name} ({omission.options.join(", ")})"
  }

  match omission.reason {
    :allergy_note => {
      expect orders.all(options => not can_be_shown(limits, dish.allergy_notes, options))

      // A dish with no note of its own to blame is blamed for a real order's.
      expect name != dish.name
        or not fit_together(limits, dish.allergy_notes)
        or not orders.is_empty()
    }
    :crowded_notes => for options in orders {
      expect not fit_together(
        limits,
        dish.allergy_notes + options.flat_map(option => option.allergy_notes),
      )
      expect options.count(option => not option.allergy_notes.is_empty()) > most_picks(limits)
    }
    :hours => expect dish.hours is not none and not limits.hours
    :long_name => expect name.char_count() > (limits.max_name_length else 999)
    :forbidden => expect name == dish.name and orders.is_empty()
    :unclear_name => expect name != dish.name
      and (dishes.flat_map(each => readings(each, name)).size > 1
        or dishes.any(each => unicode.lower(each.name) == unicode.lower(name)))
    :too_many_listings => {}  // See `expect_no_room`.
  }
}

// Puts back each thing that was left out for want of room, on a service that has room to spare, and
// counts the listings that its dish then takes.
fn expect_no_room(dishes: [Dish], markup: Markup, limits: Limits, planned: Translation) {
  boundless = Limits { ..limits, max_listings: none, max_listings_per_dish: 600 }
  for index, dish in dishes {
    others = planned.offers.count(offer => offer.dish.name != dish.name)
    room = min(limits.max_listings_per_dish, (limits.max_listings else 9999) - others)
    dropped = planned.left_out.filter(
      omission => omission.dish == dish.name and omission.reason is :too_many_listings
    )
    for omission in dropped {
      var restored = copy dishes
      restored[index].forbidden += dropped
        .filter(each => each != omission)
        .map(each => each.options)
      offers = plan.plan(restored, markup, boundless).offers
      expect offers.count(offer => offer.dish.name == dish.name) > room
    }
  }
}

// ## Sample orders

// An honest service passes every sample, and each of its options is priced in one.
fn expect_fair(tried: [Sample], listing: Listing) {
  orders = selections(listing.choices)
  for sample in tried {
    picks =
      orders.first_where(order => order.map(pick => pick.name).sorted() == sample.picks.sorted())
    expect sample.price == picks.map(order => listing.price + order.sum(pick => pick.price))
  }

  for option in listing.choices.flat_map(choice => choice.options) {
    expect tried.any(sample => sample.price is not none and sample.picks.has(option.name))
  }
}

// ## Tests

// Some reasons come up for only one menu in hundreds.
const menus_per_run = 50

fn checked_plan(dishes: [Dish], limits: Limits, edit rng: random.Rng) -> Translation {
  markup = Markup {
    basis_points: one_of(edit rng, [0, 1000, 1500, 1234]),
    per_dish: rng.below(50),
    rounding: if rng.below(2) == 0 { :total } else { :each_price },
  }

  planned = plan.plan(dishes, markup, limits)

  expect Set.of(planned.offers.map(offer => unicode.lower(offer.listing.name))).size
    == planned.offers.size
  expect planned.offers.size <= (limits.max_listings else 9999)
  for offer in planned.offers {
    expect_within(limits, offer.listing)
    expect_fair(samples(offer), offer.listing)
  }

  for dish in dishes {
    expect_faithful(dishes, dish, markup, planned)
    omissions = planned.left_out.filter(omission => omission.dish == dish.name)
    for omission in omissions { expect_true_reason(dishes, dish, limits, omission) }
    expect not omissions.is_empty() or not orders_made(dish).is_empty()
    expect planned.offers.count(offer => offer.dish.name == dish.name)
      <= limits.max_listings_per_dish
  }

  expect_no_room(dishes, markup, limits, planned)
  planned
}

test "each order is sold once, at its price and with its notes, or is left out for a true reason" (
  seed: u64,
) {
  var rng = random.new(seed)
  for _ in 0..menus_per_run {
    dishes = shuffled(edit rng, dish_names).first_items(3).map(name => random_dish(edit rng, name))
    limits = random_limits(edit rng)
    _ = checked_plan(dishes, limits, edit rng)
  }
}

test "given room, nothing that the kitchen makes is left out, however plain the service" (
  seed: u64,
) {
  var rng = random.new(seed)
  dish = random_dish(edit rng, "A")
  limits = Limits {
    ..random_limits(edit rng),
    max_allergy_note_length: 99,
    hours: true,
    max_name_length: none,
    max_listings: none,
    max_listings_per_dish: 600,
  }

  planned = checked_plan([dish], limits, edit rng)

  if not orders_made(dish).is_empty() {
    expect planned.left_out.all(
      omission => readings(dish, "A ({omission.options.join(", ")})").size > 1
    )
  } else {
    expect planned.left_out.map(omission => omission.label()) == [dish.name]
  }
}
