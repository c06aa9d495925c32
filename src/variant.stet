// A part of a dish's orders, such as all the large pizzas without anchovies. Each of the dish's
// options is either included in all of them, open for the customer to pick, or excluded.
import ./limits { Limits }
import ./menu { Choice, Dish, Option, Order }
import ./names { name_with }
import ./pricing { Markup }
import ./rules

pub type Variant {
  pub readonly dish: Frozen<Dish>,
  pub readonly included: Order,
  pub readonly open: Set<Text>,
}
  claim every name in @open {
    not @included.has(name) and rules.has_option(@dish.choices, name)
  }
  claim every name in @included { rules.has_option(@dish.choices, name) }

// Whether this is one of the variant's orders, before any picks are counted.
pub spec fn Variant.covers(self, order: Order) -> Bool {
  every name in @included { order.has(name) }
    and every name in order { @included.has(name) or @open.has(name) }
}

pub fn Variant.whole(take dish: Frozen<Dish>) -> Variant {
  claim result.dish.value == (old dish).value and result.included.is_empty()
  claim every order: Order {
    if rules.kitchen_makes(result.dish.value, order) { result.covers(order) }
  }

  var open = Set<Text>()
  for at, choice in dish.choices {
    invariant every earlier in dish.choices[..at] {
      every option in earlier.options { open.has(option.name) }
    }

    for option in choice.options { open.add(option.name) }
  }

  Variant { dish, included: Set(), open }
}

pub fn Variant.include(edit self, name: Text) {
  claim @dish.value == old @dish.value
  claim every order: Order {
    @covers(order) == ((old self).covers(order) and (order.has(name) or not (old @open).has(name)))
  }

  if @open.swap_remove(name) { @included.add(name) }
}

pub fn Variant.exclude(edit self, name: Text) {
  claim @dish.value == old @dish.value and identical(@included, old @included)
  claim every order: Order {
    @covers(order) == ((old self).covers(order) and not (order.has(name) and (old @open).has(name)))
  }

  @open.swap_remove(name)
}

pub fn Variant.excludes(self, name: Text) -> Bool {
  not @included.has(name) and not @open.has(name)
}

pub fn Variant.without(self, names: [Text]) -> Variant {
  claim result.dish.value == @dish.value and identical(result.included, @included)
  claim every name in result.open { @open.has(name) }
  claim if every name in names { not @included.has(name) } {
    every order: Order {
      result.covers(order) == (@covers(order) and every name in names { not order.has(name) })
    }
  }

  var rest = copy self
  for name in names { rest.exclude(name) }
  rest
}

pub fn Variant.open_options(self, choice: Choice) -> List<Option> {
  choice.options.filter(option => @open.has(option.name))
}

// Decides every option about which the customer would have no say.
pub fn Variant.narrow(edit self) {
  claim is_narrowed(self, old self)

  dish = @dish
  loop {
    open_before = @open.size
    for choice in dish.choices { @narrow_choice(choice) }
    for rule in dish.forbidden { @narrow_by_rule(rule) }
    if @open.size == open_before { return }
  }
}

// Decides its options as `narrowed` has, but for those in `spared`, which stay open.
pub fn Variant.narrowed_but_for(self, narrowed: Variant, spared: [Text]) -> Variant {
  proved require is_narrowed(narrowed, self)
  claim is_narrowed(result, self)

  var rest = copy self
  for name in @open {
    invariant is_narrowed(rest, self)

    if narrowed.excludes(name) {
      rest.exclude(name)
    } else if narrowed.included.has(name) and not spared.has(name) {
      rest.include(name)
    }
  }

  rest
}

// Whether it has gained no order and no open option, and lost none that the kitchen makes.
pub spec fn is_narrowed(after: Variant, before: Variant) -> Bool {
  after.dish.value == before.dish.value
    and every name in after.open { before.open.has(name) }
    and every order: Order {
      (if after.covers(order) { before.covers(order) })
        and (if before.covers(order) and rules.kitchen_makes(before.dish.value, order) {
          after.covers(order)
        })
    }
}

fn Variant.narrow_choice(edit self, choice: Choice) {
  proved require @dish.choices.has(choice)
  claim is_narrowed(self, old self)

  taken = choice.count_in(@included)
  options = @open_options(choice)
  prove options.size == rules.picked(choice.options, @open)
  prove every order: Order {
    if @covers(order) {
      every option in options {
        if order.has(option.name) {
          rules.picked(choice.options, order) > taken
        } else {
          rules.picked(choice.options, order) < taken + options.size
        }
      }
    }
  } by {
    picks_are_bounded(self, choice.options, order)
  }

  for option in options {
    invariant is_narrowed(self, old self)

    if taken >= choice.max {
      @exclude(option.name)
    } else if taken + options.size == choice.min {
      @include(option.name)
    }
  }
}

fn Variant.narrow_by_rule(edit self, rule: List<Text>) {
  proved require @dish.forbidden.has(rule)
  claim is_narrowed(self, old self)

  if rule.filter(name => not @included.has(name)) is [last] { @exclude(last) }
}

proof fn picks_are_bounded(variant: Variant, options: [Option], order: Order) {
  spec least = rules.picked(options, variant.included)
  spec most = least + rules.picked(options, variant.open)
  claim if variant.covers(order) {
    least <= rules.picked(options, order) <= most and every option in options {
      if variant.open.has(option.name) {
        if order.has(option.name) {
          rules.picked(options, order) > least
        } else {
          rules.picked(options, order) < most
        }
      }
    }
  }

  if not options.is_empty() {
    picks_are_bounded(variant, options[..options.size - 1], order)
  }
}

// The included options, in the menu's order.
pub spec fn Variant.named(self) -> [Text] {
  claim every name in result { @included.has(name) }
  claim every name in @included { result.has(name) }

  @dish.choices
    .flat_map(choice => choice.options.map(option => option.name))
    .filter(name => @included.has(name))
}

pub fn Variant.included_names(self) -> List<Text> {
  claim result == @named()

  @dish.choices
    .flat_map(choice => choice.options.map(option => option.name))
    .filter(name => @included.has(name))
}

pub fn Variant.name(self) -> Text { name_with(@dish.name, @included_names()) }

// Whether each choice can still be completed, and no forbidden combination is included whole.
pub fn Variant.is_possible(self) -> Bool {
  @dish.choices.all(choice => {
    taken = choice.count_in(@included)
    taken <= choice.max and choice.min <= taken + choice.count_in(@open)
  }) and not @dish.forbidden.any(rule => rule.all(name => @included.has(name)))
}

pub proof fn nothing_impossible_is_made(variant: Variant, order: Order) {
  claim if variant.covers(order) and rules.kitchen_makes(variant.dish.value, order) {
    variant.is_possible()
  }

  prove every choice in variant.dish.choices {
    if variant.covers(order) {
      rules.picked(choice.options, variant.included)
        <= rules.picked(choice.options, order)
        <= rules.picked(choice.options, variant.included)
          + rules.picked(choice.options, variant.open)
    }
  }
}

// Whether an order of this variant might have all of these options.
pub fn Variant.may_have_all(self, names: [Text]) -> Bool {
  names.all(name => @included.has(name) or @open.has(name))
}

// Whether the two share an order with the right number of picks.
pub fn Variant.overlaps(self, other: Variant) -> Bool {
  if @included.any(name => other.excludes(name)) or other.included.any(name => @excludes(name)) {
    return false
  }

  var both = @without(@open.filter(name => other.excludes(name)).keys())
  for name in other.included { both.include(name) }
  both.is_possible()
}

// The options that it includes and `other` excludes. There's one at least, if the two share no
// order though this one can have all that `other` includes.
pub fn Variant.options_apart_from(self, other: Variant) -> List<Text> {
  proved require every order: Order { not (@covers(order) and other.covers(order)) }
  proved require every name in other.included { not @excludes(name) }
  claim not result.is_empty()
    and every name in result { @included.has(name) and other.excludes(name) }

  // This order is one of its own, so something in it has to keep it from being the other's.
  plainest = @included.union(other.included)
  prove @covers(plainest) and not other.covers(plainest)
  plainest.keys().filter(name => other.excludes(name))
}

// Whether a service can leave this option to the customer, with its right price and its notes.
pub fn can_stay_open(option: Option, markup: Markup, limits: Limits) -> Bool {
  markup.adds_up(option.price)
    and (limits.priced_options or option.price == 0)
    and limits.shows_on_option(option.allergy_notes)
}

// Whether a service can leave all the open options to the customer.
pub spec fn Variant.needs_no_split(self, markup: Markup, limits: Limits) -> Bool {
  every rule in @dish.forbidden { not @may_have_all(rule) } and every choice in @dish.choices {
    every option in choice.options {
      if @open.has(option.name) { can_stay_open(option, markup, limits) }
    }
  }
}
