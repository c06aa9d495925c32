// A part of a dish's orders, such as all the large pizzas without anchovies. Each of the dish's
// options is either included in all of them, open for the customer to pick, or excluded.
import ./limits { Limits }
import ./menu { Choice, Dish, Option, Order }
import ./names { name_with }
import ./pricing { Markup }
import ./rules

pub type Variant {
  pub readonly dish: Frozen<Dish>,
  pub readonly included: Order,
  pub readonly open: Set<Text>,
}
  claim every name in @open {
    not @included.has(name) and rules.has_option(@dish.choices, name)
  }
  claim every name in @included { rules.has_option(@dish.choices, name) }

// Whether this is one of the variant's orders, before any picks are counted.
pub spec fn Variant.covers(self, order: Order) -> Bool {
  every name in @included { order.has(name) }
    and every name in order { @included.has(name) or @open.has(name) }
}

pub fn Variant.whole(take dish: Frozen<Dish>) -> Variant {
  var open = Set<Text>()
  for choice in dish.choices {
    for option in choice.options { open.add(option.name) }
  }

  Variant { dish, included: Set(), open }
}

pub fn Variant.include(edit self, name: Text) {
  if @open.swap_remove(name) { @included.add(name) }
}

pub fn Variant.exclude(edit self, name: Text) { @open.swap_remove(name) }

pub fn Variant.excludes(self, name: Text) -> Bool {
  not @included.has(name) and not @open.has(name)
}

pub fn Variant.without(self, names: [Text]) -> Variant {
  var rest = copy self
  for name in names { rest.exclude(name) }
  rest
}

pub fn Variant.open_options(self, choice: Choice) -> List<Option> {
  choice.options.filter(option => @open.has(option.name))
}

// Decides every option about which the customer would have no say.
pub fn Variant.narrow(edit self) {
  dish = @dish
  loop {
    open_before = @open.size
    for choice in dish.choices {
      taken = choice.count_in(@included)
      options = @open_options(choice)
      for option in options {
        if taken >= choice.max {
          @exclude(option.name)
        } else if taken + options.size == choice.min {
          @include(option.name)
        }
      }
    }

    for rule in dish.forbidden {
      if rule.filter(name => not @included.has(name)) is [last] { @exclude(last) }
    }

    if @open.size == open_before { return }
  }
}

// In the menu's order.
pub fn Variant.included_names(self) -> List<Text> {
  var names = List<Text>()
  for choice in @dish.choices {
    for option in choice.options {
      if @included.has(option.name) { names.push(option.name) }
    }
  }

  names
}

pub fn Variant.name(self) -> Text { name_with(@dish.name, @included_names()) }

// Whether each choice can still be completed, and no forbidden combination is included whole.
pub fn Variant.is_possible(self) -> Bool {
  @dish.choices.all(choice => {
    taken = choice.count_in(@included)
    taken <= choice.max and choice.min <= taken + choice.count_in(@open)
  }) and not @dish.forbidden.any(rule => rule.all(name => @included.has(name)))
}

// Whether an order of this variant might have all of these options.
pub fn Variant.may_have_all(self, names: [Text]) -> Bool {
  names.all(name => @included.has(name) or @open.has(name))
}

// Whether a service can leave this option to the customer, with its right price and its notes.
pub fn can_stay_open(option: Option, markup: Markup, limits: Limits) -> Bool {
  markup.adds_up(option.price)
    and (limits.priced_options or option.price == 0)
    and limits.shows_on_option(option.allergy_notes)
}

// Whether a service can leave all the open options to the customer.
pub spec fn Variant.needs_no_split(self, markup: Markup, limits: Limits) -> Bool {
  every rule in @dish.forbidden { not @may_have_all(rule) } and every choice in @dish.choices {
    every option in choice.options {
      if @open.has(option.name) { can_stay_open(option, markup, limits) }
    }
  }
}
