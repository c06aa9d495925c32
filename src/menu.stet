// The master menu, and what the kitchen will make from it.
import json { Json }
import ./days { Day, Days, WrittenDays, every_day, in_week_order }
import ./rules

pub type Cents = Int where it >= 0

// An order of one dish is the names of all the options that it comes with. No two of a dish's
// options have the same name.
pub type Order = Set<Text>

pub type Menu {
  pub readonly restaurant: Text,
  pub readonly currency: Text,
  pub readonly dishes: List<Dish>,
}
  claim rules.have_distinct_names(@dishes)

pub fn Menu.new(restaurant: Text, currency: Text, take dishes: List<Dish>) -> Menu {
  proved require rules.have_distinct_names(dishes)

  Menu { restaurant, currency, dishes }
}

pub data Dish {
  name: Text,
  section: Text = "",
  description: Text = "",
  price: Cents,
  allergy_notes: List<Text> = [],
  hours: Hours? = none,
  choices: List<Choice> = [],
  // The kitchen refuses an order that has all the options in one of these lists.
  forbidden: List<List<Text>> = [],
  servings: List<Serving> = [],  // Only a combination has any.
}

// An option of a lunch combination may be another dish on the menu, made in one particular way.
pub data Serving { option: Text, dish: Text, options: List<Text> = [] }

// The customer picks from `min` to `max` different options.
pub data Choice { name: Text, min: Size, max: Size, options: List<Option> }

pub data Option { name: Text, price: Cents = 0, allergy_notes: List<Text> = [] }

// When a dish can be ordered, in the restaurant's own time: the same part of each of these days.
pub data Hours { from: TimeOfDay, until: TimeOfDay, days: Days = every_day } where from < until

pub fn Hours.is_daily(self) -> Bool {
  claim result == every day: Day { @days.has(day) }

  every_day.all(day => @days.has(day))
}

pub fn Hours.is_within(self, other: Hours) -> Bool {
  other.from <= @from and @until <= other.until and @days.all(day => other.days.has(day))
}

// As in "on Sat, Sun from 09:00 until 13:00".
pub fn Hours.label(self) -> Text {
  times = "from {@from} until {@until}"
  if @is_daily() { times } else { "on {@days.map(day => day.label).join(", ")} {times}" }
}

// Hours in JSON. Daily ones are written with no `days`, which some services would refuse, and which
// would change their listing's id.
pub data WrittenHours is Json { from: TimeOfDay, until: TimeOfDay, days: WrittenDays? }
  where from < until, "`from` has to be before `until`"

spec fn WrittenHours.means(self, hours: Hours) -> Bool {
  hours.from == @from and hours.until == @until and every day: Day {
    hours.days.has(day) == if @days is some(named) { named.has(day) } else { true }
  }
}

pub Hours is StandIn {
  fn stand_in(self) -> WrittenHours {
    claim result.means(self) and (result.days is none) == every day: Day { @days.has(day) }

    WrittenHours { from: @from, until: @until, days: if @is_daily() { none } else { @days } }
  }

  fn from_stand_in(take written: WrittenHours) -> Hours? {
    claim result is some(hours) and written.means(hours)

    Hours {
      from: written.from,
      until: written.until,
      days: in_week_order(written.days else every_day),
    }
  }
}

pub type TimeOfDay = Text where is_time_of_day(it), "must be a time such as 09:30"

fn is_time_of_day(text: Str) -> Bool {
  text == "24:00"
    or (text.bytes is ['0'..='2', '0'..='9', ':', '0'..='5', '0'..='9'] and text < "24:00")
}

pub fn Choice.count_in(self, order: Order) -> Int {
  @options.count(option => order.has(option.name))
}

// What the options picked from this choice add to the price.
pub fn Choice.price_in(self, order: Order) -> Int {
  @options.sum(option => if order.has(option.name) { option.price } else { 0 })
}

pub fn Dish.options(self) -> List<Option> { @choices.flat_map(choice => choice.options) }

pub fn Dish.allows(self, order: Order) -> Bool {
  claim result == rules.kitchen_makes(self, order)

  order.all(name => @choices.any(choice => choice.options.any(option => option.name == name)))
    and @choices.all(choice => choice.min <= choice.count_in(order) <= choice.max)
    and not @forbidden.any(rule => rule.all(name => order.has(name)))
}

pub fn Dish.price_of(self, order: Order) -> Cents {
  claim result == @price + rules.options_price(@choices, order)

  @price + @choices.sum(choice => choice.price_in(order))
}

// The dish's own notes and those of the options in the order, without repeats.
pub fn Dish.allergy_notes_of(self, order: Order) -> List<Text> {
  claim every note in @allergy_notes { result.has(note) }
  claim every choice in @choices {
    every option in choice.options {
      if order.has(option.name) {
        every note in option.allergy_notes { result.has(note) }
      }
    }
  }

  claim rules.has_no_repeats(result)
    and every note in result { rules.is_note_of(self, order, note) }

  var notes = List<Text>()
  for note in @allergy_notes { notes.push_unique(note) }
  for choice in @choices {
    for option in choice.options {
      if not order.has(option.name) { continue }
      for note in option.allergy_notes { notes.push_unique(note) }
    }
  }

  notes
}
