// Small random menus and services, and every order that can be made from them.
import random
import ./days { Days, every_day }
import ./limits { Limits }
import ./menu { Choice, Dish, Hours, Option }
import ./pricing { Markup }

pub fn one_of<T: Copy + Owned>(edit rng: random.Rng, items: [T]) -> T {
  items[rng.below(items.size)]
}

fn random_notes(edit rng: random.Rng) -> List<Text> {
  one_of<List<Text>>(edit rng, [[], [], [], ["Nuts."], ["Fish and shellfish."], ["Egg.", "Nuts."]])
}

// Many of these can be mistaken for each other, once they're in a listing's name.
const dish_names: List<Text> = ["A", "B", "C", "A (ham)", "A (Ham, Egg)", "B (Big)", "B (Jam"]

const option_names: List<Text> = [
  "Ham", "Egg", "Jam", "Big", "Hot", "Rye", "Fig", "Oat", "Œuf", "Ham, egg", "Jam, Ham",
  "Hot, mild", "œuf, Fig", "Big (9 in)", "Big) (Ham", "Ham)",
]

fn shuffled(edit rng: random.Rng, names: [Text]) -> List<Text> {
  var all = copy names
  rng.shuffle(edit all)
  all
}

// Half are daily. Some of the rest are within others, and some only overlap.
pub fn random_days(edit rng: random.Rng) -> Days {
  if rng.below(2) == 0 { return every_day }
  one_of<Days>(edit rng, [[:sun], [:sat, :sun], [:mon, :sun], every_day[..6], every_day[1..]])
}

pub fn random_dish(edit rng: random.Rng, name: Str) -> Dish {
  var dish = Dish { name, price: rng.below(2000), allergy_notes: random_notes(edit rng) }
  var names = List<Text>()
  unused = shuffled(edit rng, option_names)
  for group in 0..rng.below(4) {
    var options = List<Option>()
    for _ in 0..=rng.below(3) {
      price = one_of(edit rng, [0, 0, 100, 150, 33])
      options.push(Option {
        name: unused[names.size],
        price,
        allergy_notes: random_notes(edit rng),
      })

      names.push(unused[names.size])
    }

    least = rng.below(min(options.size, 2) + 1)
    dish.choices.push(Choice { name: "c{group}", min: least, max: least + rng.below(3), options })
  }

  for _ in 0..rng.below(min(names.size, 3) + 1) {
    var rule = List<Text>()
    for _ in 0..=rng.below(3) { rule.push(one_of(edit rng, names)) }
    dish.forbidden.push(rule)
  }

  if rng.below(8) == 0 {
    dish.hours = Hours { from: "11:00", until: "14:00", days: random_days(edit rng) }
  }

  dish
}

pub fn random_dishes(edit rng: random.Rng) -> List<Dish> {
  shuffled(edit rng, dish_names).first_items(3).map(name => random_dish(edit rng, name))
}

pub fn random_markup(edit rng: random.Rng) -> Markup {
  Markup {
    basis_points: one_of(edit rng, [0, 1000, 1500, 1234]),
    per_dish: rng.below(50),
    rounding: if rng.below(2) == 0 { :total } else { :each_price },
  }
}

pub fn random_limits(edit rng: random.Rng) -> Limits {
  hours = rng.below(2) == 0
  Limits {
    max_allergy_note_length: one_of(edit rng, [0, 5, 19, 25, 99, 99]),
    option_allergy_notes: rng.below(2) == 0,
    priced_options: rng.below(4) > 0,
    multiple_picks: rng.below(2) == 0,
    hours,
    days: hours and rng.below(2) == 0,
    max_choices: one_of<Size?>(edit rng, [none, none, 0, 1, 2]),
    max_options: one_of<Size?>(edit rng, [none, none, none, 0, 1, 2]),
    max_name_length: one_of<Size?>(edit rng, [none, none, none, 10, 18, 26]),
    max_listings: one_of<Size?>(edit rng, [none, none, 1, 4, 12]),
    max_listings_per_dish: one_of(edit rng, [2, 50, 600]),
  }
}

// Every set of options that has the right number from each choice.
pub fn selections(choices: [Choice]) -> List<List<Option>> {
  last = choices.last() else return [[]]
  var picks: List<List<Option>> = [[]]
  for option in last.options { picks += picks.map(others => others + [option]) }
  picks.retain(some_picks => last.min <= some_picks.size <= last.max)
  selections(choices[..choices.size - 1]).flat_map(earlier => picks.map(more => earlier + more))
}

pub fn names_of(options: [Option]) -> Set<Text> { Set.of(options.map(option => option.name)) }

pub fn orders_made(dish: Dish) -> List<List<Option>> {
  selections(dish.choices)
    .filter(options => not dish.forbidden.any(rule => names_of(options).has_all(Set.of(rule))))
}
