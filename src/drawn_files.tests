// Writes random menus and services as the owner would, without any of the code that reads them.
import json
import random
import ./drawn { names_of, one_of, orders_made, random_days, random_dishes, selections }
import ./limits { Limits }
import ./menu { Dish, Hours, Option, Serving }
import ./pricing { Markup }

// `dishes` is what the text means. It isn't valid if a combination gets around the kitchen's rules.
pub data MenuFile { text: Text, dishes: List<Dish>, is_valid: Bool }

// One of its three dishes, in any position, is usually a combination of the others.
pub fn random_menu_file(edit rng: random.Rng) -> MenuFile {
  written = random_dishes(edit rng).map(dish => as_written(edit rng, dish))
  lunch = rng.below(written.size)
  others = written[..lunch] + written[lunch + 1..]
  var dishes = copy written, servings = Map<Text, Text>(), is_valid = true
  var meant = List<Serving>()
  for edit choice in dishes[lunch].choices {
    for edit option in choice.options {
      if rng.below(3) == 0 { continue }
      served = one_of(edit rng, others)
      picks = random_picks(edit rng, served)
      is_valid = is_valid and can_serve(written[lunch], served, picks)
      for note in served.allergy_notes + picks.flat_map(pick => pick.allergy_notes) {
        option.allergy_notes.push_unique(note)
      }

      names = picks.map(pick => pick.name).reversed()
      meant.push(Serving { option: option.name, dish: served.name, options: names })
      servings[option.name] =
        json.object().put("dish", served.name).raw("options", json.encode(names)).finish()
    }
  }

  dishes[lunch].servings = meant

  entries = List.filled_by(
    written.size,
    at => dish_json(edit rng, written[at], if at == lunch { servings } else { Map() }),
  )
  MenuFile {
    text: json.object().put("restaurant", "R").raw_list("dishes", entries).finish(),
    dishes,
    is_valid,
  }
}

pub fn valid_menu_file(edit rng: random.Rng) -> MenuFile {
  loop {
    file = random_menu_file(edit rng)
    if file.is_valid { return file }
  }
}

// A file has room for just one note on each dish and option.
fn as_written(edit rng: random.Rng, dish: Dish) -> Dish {
  var written = Dish { ..dish, section: "Menu", allergy_notes: dish.allergy_notes.first_items(1) }
  for edit choice in written.choices {
    for edit option in choice.options { option.allergy_notes.truncate(1) }
  }

  if rng.below(4) == 0 {
    written.hours = Hours {
      from: one_of<Text>(edit rng, ["09:30", "11:00", "11:01"]),
      until: one_of<Text>(edit rng, ["13:59", "14:00", "24:00"]),
      days: random_days(edit rng),
    }
  }

  written
}

// Mostly the right number from each choice, though they may be forbidden.
fn random_picks(edit rng: random.Rng, dish: Dish) -> List<Option> {
  if rng.below(10) > 0 { return one_of(edit rng, selections(dish.choices)) }
  dish.choices.flat_map(choice => choice.options).filter(_ => rng.below(2) == 0)
}

fn can_serve(lunch: Dish, served: Dish, picks: [Option]) -> Bool {
  if not orders_made(served).any(options => names_of(options) == names_of(picks)) { return false }
  made = served.hours else return true
  lunch.hours is some(open)
    and minutes(made.from) <= minutes(open.from)
    and minutes(open.until) <= minutes(made.until)
    and Set.of(made.days).has_all(Set.of(open.days))
}

fn minutes(time: Str) -> Int {
  (time[..2].to_int() else panic("an hour")) * 60 + (time[3..].to_int() else panic("a minute"))
}

fn hundredths(count: Int) -> Text { "{count / 100}.{(count % 100).zero_pad(2)}" }

pub fn day_names(hours: Hours) -> List<Text> {
  week: List<Text> = ["Mon", "Tue", "Wed", "Thu", "Fri", "Sat", "Sun"]
  hours.days.map(day => week[Int(day)])
}

// The days are in any order, and all seven may be left unsaid.
fn hours_json(edit rng: random.Rng, hours: Hours) -> Text {
  times = json.object().put("from", hours.from).put("until", hours.until)
  var names = day_names(hours)
  if names.size == 7 and rng.below(2) == 0 { return times.finish() }
  rng.shuffle(edit names)
  times.put("days", names).finish()
}

fn dish_json(edit rng: random.Rng, dish: Dish, servings: Map<Text, Text>) -> Text {
  choices = dish.choices.map(choice => {
    options = choice.options.map(option => {
      json.object()
        .put("name", option.name)
        .raw("price", hundredths(option.price))
        .raw("allergy_note", json.encode(option.allergy_notes.first()))
        .raw("serves", servings.get(option.name) else "null")
        .finish()
    })

    json.object()
      .put("name", choice.name)
      .put("min", choice.min)
      .put("max", choice.max)
      .raw_list("options", options)
      .finish()
  })

  hours = dish.hours.map(open => hours_json(edit rng, open))
  json.object()
    .put("name", dish.name)
    .raw("price", hundredths(dish.price))
    .raw("allergy_note", json.encode(dish.allergy_notes.first()))
    .raw("hours", hours else "null")
    .raw_list("choices", choices)
    .raw("forbidden", json.encode(dish.forbidden))
    .finish()
}

// An entry of places.json. Whatever README.md gives as the default is left unsaid.
pub fn service_json(name: Str, url: Str, markup: Markup, limits: Limits) -> Text {
  stated = object_without_defaults([
    ("percent", hundredths(markup.basis_points), "0.00"),
    ("per_dish", hundredths(markup.per_dish), "0.00"),
    ("rounding", json.encode(markup.rounding.name), `"total"`),
  ])
  features = object_without_defaults([
    ("max_allergy_note_length", "{limits.max_allergy_note_length}", ""),
    ("option_allergy_notes", "{limits.option_allergy_notes}", "false"),
    ("priced_options", "{limits.priced_options}", "false"),
    ("multiple_picks", "{limits.multiple_picks}", "false"),
    ("hours", "{limits.hours}", "false"),
    ("days", "{limits.days}", "false"),
    ("max_choices", json.encode(limits.max_choices), "null"),
    ("max_options", json.encode(limits.max_options), "null"),
    ("max_name_length", json.encode(limits.max_name_length), "null"),
    ("max_listings", json.encode(limits.max_listings), "null"),
    ("max_listings_per_dish", "{limits.max_listings_per_dish}", "50"),
    ("pauses", json.encode(limits.pauses.name), `"nothing"`),
  ])

  json.object()
    .put("name", name)
    .put("url", url)
    .raw("markup", stated)
    .raw("limits", features)
    .finish()
}

// Each field has its name, its value and its default.
fn object_without_defaults(fields: [(Text, Text, Text)]) -> Text {
  stated = fields.filter(((_, value, default)) => value != default)
  "\{" + stated.map(((name, value, _)) => "\"{name}\": {value}").join(", ") + "\}"
}
