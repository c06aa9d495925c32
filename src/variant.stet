// A part of a dish's orders, such as all the large pizzas without anchovies. Each of the dish's
// options is either included in all of them, open for the customer to pick, or excluded.
import ./limits { Limits }
import ./menu { Choice, Dish, Option, Order }
import ./pricing { Markup }
import ./rules

pub type Variant {
  pub readonly dish: Frozen<Dish>,
  pub readonly included: Order,
  pub readonly open: Set<Text>,
}
  claim every name in @open {
    not @included.has(name) and rules.has_option(@dish.choices, name)
  }
  claim every name in @included { rules.has_option(@dish.choices, name) }

pub fn Variant.whole(take dish: Frozen<Dish>) -> Variant {
  var open = Set<Text>()
  for choice in dish.choices {
    for option in choice.options { open.add(option.name) }
  }

  Variant { dish, included: Set(), open }
}

pub fn Variant.include(edit self, name: Text) {
  if @open.swap_remove(name) { @included.add(name) }
}

pub fn Variant.exclude(edit self, name: Text) { @open.swap_remove(name) }

pub fn Variant.open_options(self, choice: Choice) -> List<Option> {
  choice.options.filter(option => @open.has(option.name))
}

// The kitchen reads the included options from this name, as in "Pizza (Large, Olives)".
pub fn Variant.name(self) -> Text {
  names = @dish.options().map(option => option.name).filter(name => @included.has(name))
  if names.is_empty() { @dish.name } else { "{@dish.name} ({names.join(", ")})" }
}

pub fn Variant.allergy_notes(self) -> List<Text> { @dish.allergy_notes_of(@included) }

// Whether each choice can still be completed, and no forbidden combination is included whole.
pub fn Variant.is_possible(self) -> Bool {
  @dish.choices.all(choice => {
    taken = choice.count_in(@included)
    taken <= choice.max and choice.min <= taken + choice.count_in(@open)
  }) and not @dish.forbidden.any(rule => rule.all(name => @included.has(name)))
}

// Whether an order of this variant might have all of a forbidden combination.
pub fn Variant.risks(self, rule: [Text]) -> Bool {
  rule.all(name => @included.has(name) or @open.has(name))
}

// Whether a service can leave this option to the customer, with its right price and its notes.
pub fn can_stay_open(option: Option, markup: Markup, limits: Limits) -> Bool {
  markup.adds_up(option.price)
    and (limits.priced_options or option.price == 0)
    and limits.shows_on_option(option.allergy_notes)
}

// Whether one listing can sell all of this variant's orders without breaking any of the rules.
pub fn Variant.is_listable(self, markup: Markup, limits: Limits) -> Bool {
  @is_possible()
    and (limits.hours or @dish.hours is none)
    and limits.shows_on_dish(@allergy_notes())
    and not @dish.forbidden.any(rule => @risks(rule))
    and @dish.choices.all(choice => choice.options.all(option => {
      not @open.has(option.name) or can_stay_open(option, markup, limits)
    }))
}
