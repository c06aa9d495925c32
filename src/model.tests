// Checks translations against the spec's words, by trying every order of small random menus. It
// looks only at what a customer and the kitchen see, and calls none of the code's helpers.
import json
import random
import unicode
import ./drawn {
  names_of, orders_made, random_dish, random_dishes, random_limits, random_markup, selections,
}
import ./drawn_files { valid_menu_file }
import ./limits { Limits }
import ./listing { Listing }
import ./menu { Choice, Dish, Option }
import ./names { Names }
import ./omission { Omission, Reason }
import ./plan
import ./pricing { Markup }
import ./samples { Sample, samples }
import ./split { Target, split }
import ./translate { Translation, showable_part, translate }

// ## The model

// Every list of the dish's options that "A (Ham, Egg)" could stand for, whatever its case.
fn readings(dish: Dish, name: Str) -> List<List<Text>> {
  lowered = unicode.lower(name)
  rest = lowered.strip_prefix(unicode.lower("{dish.name} (")) else return []
  options_before_bracket(dish.choices.flat_map(choice => choice.options), rest)
}

fn options_before_bracket(options: [Option], text: Str) -> List<List<Text>> {
  var found = List<List<Text>>()
  for option in options {
    rest = text.strip_prefix(unicode.lower(option.name)) else continue
    first: List<Text> = [option.name]
    if rest == ")" { found.push(first) }
    if rest.strip_prefix(", ") is some(more) {
      found += options_before_bracket(options, more).map(others => first + others)
    }
  }

  found
}

// Reads a listing's name as the kitchen would, which has to be left in no doubt.
fn ticket(dishes: [Dish], name: Str) -> (Text, List<Text>) {
  if dishes.any(dish => dish.name == name) { return (name, []) }

  meanings = dishes.flat_map(dish => readings(dish, name).map(options => (dish.name, options)))
  expect meanings.size == 1
    and not dishes.any(dish => unicode.lower(dish.name) == unicode.lower(name))
  meanings[0]
}

fn with_percentage(markup: Markup, cents: Int) -> Int {
  cents.mul_div(10_000 + markup.basis_points, 10_000, :half_up) else panic("prices are small")
}

fn expect_within(limits: Limits, listing: Listing) {
  expect listing.name.char_count() <= (limits.max_name_length else 99)
  expect listing.choices.size <= (limits.max_choices else 99)
  expect listing.allergy_notes.join(" ").size <= limits.max_allergy_note_length
  expect limits.hours or listing.hours is none
  expect limits.days or not json.encode(listing).contains(`"days"`)
  for choice in listing.choices {
    expect choice.min <= choice.max <= choice.options.size <= (limits.max_options else 99)
    expect choice.max == 1 or (choice.max > 1 and limits.multiple_picks)
    for option in choice.options {
      expect option.price == 0 or limits.priced_options
      room = if limits.option_allergy_notes { limits.max_allergy_note_length } else { 0 }
      expect option.allergy_notes.join(" ").size <= room
    }
  }
}

fn speaks_of(omission: Omission, dish: Dish, order: Set<Text>) -> Bool {
  omission.dish == dish.name
    and order.has_all(Set.of(omission.options))
    and not order.has_any(Set.of(omission.without))
}

fn expect_faithful(dishes: [Dish], dish: Dish, markup: Markup, planned: Translation) {
  var sales = List<(Listing, List<Option>, Set<Text>)>()
  for offer in planned.offers {
    (name, included) = ticket(dishes, offer.listing.name)
    if name != dish.name { continue }
    for picks in selections(offer.listing.choices) {
      sales.push((offer.listing, picks, Set.of(included + picks.map(pick => pick.name))))
    }
  }

  var sold = 0
  for options in orders_made(dish) {
    order = names_of(options)
    ways = sales.filter(sale => sale.2 == order)
    reports = planned.left_out.filter(omission => speaks_of(omission, dish, order))
    expect ways.size == if reports.is_empty() { 1 } else { 0 }
    [(listing, picks, _)] = ways else continue

    sold += 1
    prices = options.map(option => Int(option.price)) + [Int(dish.price)]
    expect listing.price + picks.sum(pick => pick.price)
      == markup.per_dish + match markup.rounding {
        :total => with_percentage(markup, prices.sum())
        :each_price => prices.sum(price => with_percentage(markup, price))
      }

    expect Set.of(listing.allergy_notes + picks.flat_map(pick => pick.allergy_notes))
      == Set.of(dish.allergy_notes + options.flat_map(option => option.allergy_notes))
    expect listing.hours == dish.hours
  }

  expect sold == sales.size  // So nothing is sold that the kitchen doesn't make.
}

// ## The reasons for leaving something out

fn fit_together(limits: Limits, notes: [Text]) -> Bool {
  Set.of(notes).keys().join(" ").char_count() <= limits.max_allergy_note_length
}

// Tries each option's notes both on the dish and beside that option.
fn can_be_shown(limits: Limits, on_dish: List<Text>, options: [Option]) -> Bool {
  option = options.first() else return fit_together(limits, on_dish)
  can_be_shown(limits, on_dish + option.allergy_notes, options[1..])
    or (most_picks(limits) > 0
      and limits.option_allergy_notes
      and fit_together(limits, option.allergy_notes)
      and can_be_shown(limits, on_dish, options[1..]))
}

fn most_picks(limits: Limits) -> Int {
  (limits.max_choices else 99)
    * min(limits.max_options else 99, if limits.multiple_picks { 99 } else { 1 })
}

fn expect_true_reason(dishes: [Dish], dish: Dish, limits: Limits, omission: Omission) {
  orders = orders_made(dish).filter(options => speaks_of(omission, dish, names_of(options)))
  name = if omission.options.is_empty() {
    dish.name
  } else {
    "{dish.name} ({omission.options.join(", ")})"
  }

  match omission.reason {
    :allergy_note => {
      expect orders.all(options => not can_be_shown(limits, dish.allergy_notes, options))

      // A dish with no note of its own to blame is blamed for a real order's.
      expect name != dish.name
        or not fit_together(limits, dish.allergy_notes)
        or not orders.is_empty()
    }
    :crowded_notes => for options in orders {
      expect not fit_together(
        limits,
        dish.allergy_notes + options.flat_map(option => option.allergy_notes),
      )
      expect options.count(option => not option.allergy_notes.is_empty()) > most_picks(limits)
    }
    :hours => expect dish.hours is not none and not limits.hours
    :days =>
      expect dish.hours is some(hours) and hours.days.size < 7 and limits.hours and not limits.days
    :long_name => expect name.char_count() > (limits.max_name_length else 999)
    :lengthens_names => expect limits.max_name_length is some(most)
      and name.char_count() <= most
      and dish.choices.any(
        choice => choice.min == 0 and names_of(choice.options).has(omission.options[0])
      )
    :forbidden => expect name == dish.name and orders.is_empty()
    :unclear_name => expect name != dish.name
      and (dishes.flat_map(each => readings(each, name)).size > 1
        or dishes.any(each => unicode.lower(each.name) == unicode.lower(name)))
    :too_intricate => panic("a dish this small has at most 512 orders")
    :too_many_listings => {}  // See `expect_no_room`.
  }
}

fn is_dropped_extra(dish: Dish, omission: Omission) -> Bool {
  omission.dish == dish.name
    and omission.reason is :too_many_listings | :long_name | :lengthens_names
    and omission.without.is_empty()
    and omission.options is [name]
    and dish.choices.any(choice => choice.min == 0 and names_of(choice.options).has(name))
}

// The dish with none of the extras that these leave out, but for the one that's put back.
fn restoring(dish: Dish, omission: Omission, dropped: [Omission]) -> Frozen<Dish> {
  others = dropped.filter(each => each != omission).map(each => each.options)
  Frozen.of(Dish { ..dish, forbidden: dish.forbidden + others })
}

// Puts back each thing that was left out for want of room, on a service that has room to spare, and
// counts the listings that its dish then takes, before any extra gives way to a name. A line about
// a long name doesn't say whether its extra gave way, so it's tried with and without those.
fn expect_no_room(dishes: [Dish], markup: Markup, limits: Limits, planned: Translation) {
  target = Target { markup, limits, names: Frozen.of(Names(dishes)), long_names: :worked_around }
  for dish in dishes {
    others = planned.offers.count(offer => offer.dish.name != dish.name)
    room = min(limits.max_listings_per_dish, (limits.max_listings else 9999) - others)
    for_room = planned.left_out.filter(
      omission => omission.dish == dish.name and omission.reason is :too_many_listings
    )
    for_anything = planned.left_out.filter(omission => is_dropped_extra(dish, omission))
    for omission in for_room {
      expect [for_room, for_anything].any(dropped => {
        restored = showable_part(restoring(dish, omission, dropped), limits)
        split(restored, target, 600) is :done(parts) and parts.listed.size > room
      })
    }
  }
}

// ## Sample orders

// An honest service passes every sample, and each of its options is priced in one.
fn expect_fair(tried: [Sample], listing: Listing) {
  orders = selections(listing.choices)
  for sample in tried {
    picks =
      orders.first_where(order => order.map(pick => pick.name).sorted() == sample.picks.sorted())
    expect sample.price == picks.map(order => listing.price + order.sum(pick => pick.price))
  }

  for option in listing.choices.flat_map(choice => choice.options) {
    expect tried.any(sample => sample.price is not none and sample.picks.has(option.name))
  }
}

// ## Tests

// Some reasons come up for only one menu in hundreds.
const menus_per_run = 50

fn checked_plan(dishes: [Dish], limits: Limits, markup: Markup) -> Translation {
  planned = plan.plan(dishes, markup, limits)

  expect Set.of(planned.offers.map(offer => unicode.lower(offer.listing.name))).size
    == planned.offers.size
  expect planned.offers.size <= (limits.max_listings else 9999)
  for offer in planned.offers {
    expect_within(limits, offer.listing)
    expect_fair(samples(offer), offer.listing)
  }

  for dish in dishes {
    expect_faithful(dishes, dish, markup, planned)
    omissions = planned.left_out.filter(omission => omission.dish == dish.name)
    for omission in omissions { expect_true_reason(dishes, dish, limits, omission) }
    expect not omissions.is_empty() or not orders_made(dish).is_empty()
    expect planned.offers.count(offer => offer.dish.name == dish.name)
      <= limits.max_listings_per_dish
  }

  expect_no_room(dishes, markup, limits, planned)
  planned
}

test "each order is sold once, at its price and with its notes, or is left out for a true reason" (
  seed: u64,
) {
  var rng = random.new(seed)
  for _ in 0..menus_per_run {
    dishes = random_dishes(edit rng)
    limits = random_limits(edit rng)
    _ = checked_plan(dishes, limits, random_markup(edit rng))
  }
}

test "so is each order of a menu with a lunch combination" (seed: u64) {
  var rng = random.new(seed)
  for _ in 0..menus_per_run {
    file = valid_menu_file(edit rng)
    limits = random_limits(edit rng)
    _ = checked_plan(file.dishes, limits, random_markup(edit rng))
  }
}

test "what's sold doesn't depend on the order in which forbidden combinations are written" (
  seed: u64,
) {
  var rng = random.new(seed)
  for _ in 0..menus_per_run {
    dishes = random_dishes(edit rng)
    var rewritten = copy dishes
    for edit dish in rewritten {
      rng.shuffle(edit dish.forbidden)
      for edit rule in dish.forbidden { rng.shuffle(edit rule) }
    }

    markup = random_markup(edit rng)
    limits = random_limits(edit rng)
    expect plan.plan(dishes, markup, limits).offers.map(offer => offer.listing)
      == plan.plan(rewritten, markup, limits).offers.map(offer => offer.listing)
  }
}

// The limit is near the length of a name with one or two options.
fn limits_with_short_names(edit rng: random.Rng) -> Limits {
  Limits { ..random_limits(edit rng), max_name_length: 1 + rng.below(20), max_listings: none }
}

// They stay on the menu, since the kitchen would still read their names into a listing's.
fn without_extras(dish: Dish) -> Dish {
  extras = dish.choices.filter(choice => choice.min == 0).flat_map(choice => choice.options)
  Dish { ..dish, forbidden: dish.forbidden + extras.map(extra => List.filled(1, extra.name)) }
}

fn reasons_against(planned: Translation, dish: Dish, options: [Option]) -> List<Reason> {
  planned.left_out
    .filter(omission => speaks_of(omission, dish, names_of(options)))
    .map(omission => omission.reason)
}

// Puts back each extra that's said to make a name too long, and looks for an order that's lost to
// one. It's that extra's, or has no extras at all.
fn expect_had_to_give_way(dish: Dish, markup: Markup, limits: Limits, planned: Translation) {
  dropped = planned.left_out.filter(omission => is_dropped_extra(dish, omission))
  target = Target { markup, limits, names: Frozen.of(Names([dish])), long_names: :left_out }
  for omission in dropped {
    if omission.reason is not :lengthens_names { continue }
    left_out = translate(restoring(dish, omission, dropped), target, 600).left_out
    expect left_out.any(each => each.reason is :long_name)
  }
}

test "no order is left out for a long name that would be sold if its dish had no extras" (
  seed: u64,
) {
  var rng = random.new(seed)
  for _ in 0..menus_per_run {
    dish = random_dish(edit rng, "A")
    limits = limits_with_short_names(edit rng)
    markup = random_markup(edit rng)
    planned = checked_plan([dish], limits, markup)
    plain = without_extras(dish)
    planned_plain = plan.plan([plain], markup, limits)
    for options in orders_made(plain) {
      if reasons_against(planned_plain, plain, options).is_empty() {
        expect not reasons_against(planned, dish, options).has(:long_name)
      }
    }

    expect_had_to_give_way(dish, markup, limits, planned)
  }
}

// Whether the service could show the dish just as the menu has it.
fn fits_as_written(dish: Dish, limits: Limits) -> Bool {
  dish.choices.size <= (limits.max_choices else 99) and dish.choices.all(choice => {
    choice.options.size <= (limits.max_options else 99)
      and (min(choice.max, choice.options.size) <= 1 or limits.multiple_picks)
      and choice.options.all(option => {
        (option.price == 0 or limits.priced_options)
          and (option.allergy_notes.is_empty() or limits.option_allergy_notes)
      })
  })
}

// Forbidding single options leaves a customer less say, and never calls for a split.
test "nothing is left out for a long name, if the service can show the dish as it's written" (
  seed: u64,
) {
  var rng = random.new(seed)
  for _ in 0..menus_per_run {
    var dish = random_dish(edit rng, "A")
    dish.forbidden = dish.forbidden.map(rule => List.filled(1, rule[0]))
    limits = Limits { ..limits_with_short_names(edit rng), max_allergy_note_length: 99 }
    planned =
      checked_plan([dish], limits, Markup { ..random_markup(edit rng), rounding: :each_price })
    if fits_as_written(dish, limits) {
      expect not planned.left_out.any(omission => omission.reason is :long_name | :lengthens_names)
    }
  }
}

test "where nothing would be left out for long names, working around them changes nothing" (
  seed: u64,
) {
  var rng = random.new(seed)
  for _ in 0..menus_per_run {
    dish = random_dish(edit rng, "A")
    limits = limits_with_short_names(edit rng)
    markup = random_markup(edit rng)
    target = Target { markup, limits, names: Frozen.of(Names([dish])), long_names: :left_out }
    usual = translate(Frozen.of(dish), target, limits.max_listings_per_dish)
    if usual.left_out.any(omission => omission.reason is :long_name) { continue }

    planned = plan.plan([dish], markup, limits)
    expect planned.offers.map(offer => offer.listing) == usual.offers.map(offer => offer.listing)
    expect planned.left_out == usual.left_out
  }
}

type Toppings = Int where 40 <= it <= 55

test "a large dish isn't said to lack room, if there's room for every order that can be shown" (
  count: Toppings,
) {
  options = List.filled_by(count, n => Option { name: "No. {n}", allergy_notes: ["Has {n}."] })
  choices: List<Choice> = [Choice { name: "On", min: each(0, 1), max: count, options }]

  // Either way, no order with two toppings can be shown.
  flat = Limits { max_allergy_note_length: 99, max_choices: 0, max_listings_per_dish: count + 1 }
  limits =
    each(Limits { ..flat, max_name_length: 12 }, Limits { ..flat, max_allergy_note_length: 8 })
  planned = plan.plan([Dish { name: "A", price: 900, choices }], Markup {}, limits)
  expect not planned.left_out.any(omission => omission.reason is :too_many_listings)
}

test "given room, nothing that the kitchen makes is left out, however plain the service" (
  seed: u64,
) {
  var rng = random.new(seed)
  dish = random_dish(edit rng, "A")
  limits = Limits {
    ..random_limits(edit rng),
    max_allergy_note_length: 99,
    hours: true,
    days: true,
    max_name_length: none,
    max_listings: none,
    max_listings_per_dish: 600,
  }

  planned = checked_plan([dish], limits, random_markup(edit rng))

  if not orders_made(dish).is_empty() {
    expect planned.left_out.all(
      omission => readings(dish, "A ({omission.options.join(", ")})").size > 1
    )
  } else {
    expect planned.left_out.map(omission => omission.label()) == [dish.name]
  }
}
