// Where a listing shows the allergy notes of the options that it includes. They go on the dish
// while they fit. Any other such option is also a required pick, which has its notes beside it.
import ./limits { Limits }
import ./menu { Choice, Dish, Option, Order }
import ./rules

pub data Layout { on_dish: List<Text>, required: List<Choice> = [] }

pub spec fn is_required_pick(choice: Choice, included: Order) -> Bool {
  choice.min == choice.options.size
    and choice.max == choice.options.size
    and every pick in choice.options { pick.price == 0 and included.has(pick.name) }
}

pub spec fn has_pick(choices: [Choice], option: Option) -> Bool {
  any choice in choices {
    any pick in choice.options {
      pick.name == option.name and pick.allergy_notes == option.allergy_notes
    }
  }
}

// Whether the notes of a dish with these options fit either together, or each in a place of its
// own.
pub fn can_show_notes(dish: Dish, included: Order, limits: Limits) -> Bool {
  claim if not result {
    every order: Order {
      if every name in included { order.has(name) } {
        rules.too_long_together(dish, limits, order) and not rules.fit_apart(dish, limits, order)
      }
    }
  }

  limits.shows_on_dish(dish.allergy_notes_of(included))
    or (limits.has_room_beside()
      and limits.shows_on_dish(dish.allergy_notes)
      and noted_options(dish, included).all(option => limits.shows_on_option(option.allergy_notes)))
}

pub fn lay_out_notes(dish: Dish, included: Order, limits: Limits) -> Layout {
  claim every note in dish.allergy_notes { result.on_dish.has(note) }
  claim every choice in dish.choices {
    every option in choice.options {
      if included.has(option.name) {
        every note in option.allergy_notes { result.on_dish.has(note) }
          or has_pick(result.required, option)
      }
    }
  }

  claim every choice in result.required { is_required_pick(choice, included) }
  claim if not result.required.is_empty() {
    every order: Order {
      if every name in included { order.has(name) } { rules.too_long_together(dish, limits, order) }
    }
  }

  claim if can_show_notes(dish, included, limits) {
    rules.notes_fit(limits, result.on_dish) and every choice in result.required {
      every pick in choice.options {
        limits.option_allergy_notes and rules.notes_fit(limits, pick.allergy_notes)
      }
    }
  }

  together = dish.allergy_notes_of(included)
  if limits.shows_on_dish(together) { return Layout { on_dish: together } }

  // The shortest go first, so that few options have to be picked.
  var on_dish = copy dish.allergy_notes, beside = List<Option>()
  noted = noted_options(dish, included).sorted_by(option => length_of(option))
  for at, option in noted {
    invariant on_dish == dish.allergy_notes or rules.notes_fit(limits, on_dish)
    invariant every each in beside { noted.has(each) }
    invariant every each in noted[..at] {
      beside.has(each) or every note in each.allergy_notes { on_dish.has(note) }
    }

    more = on_dish + option.allergy_notes.filter(note => not on_dish.has(note))
    if limits.shows_on_dish(more) { on_dish = more } else { beside.push(option) }
  }

  Layout { on_dish, required: required_picks(beside, limits) }
}

fn noted_options(dish: Dish, included: Order) -> List<Option> {
  claim every option in result {
    included.has(option.name)
      and not option.allergy_notes.is_empty()
      and any choice in dish.choices { choice.options.has(option) }
  }

  claim every choice in dish.choices {
    every option in choice.options {
      if included.has(option.name) and not option.allergy_notes.is_empty() { result.has(option) }
    }
  }

  var noted = List<Option>()
  for choice in dish.choices {
    for option in choice.options {
      if included.has(option.name) and not option.allergy_notes.is_empty() { noted.push(option) }
    }
  }

  noted
}

fn length_of(option: Option) -> Int { option.allergy_notes.join(" ").char_count() }

// Their prices are already in the listing's.
fn required_picks(options: [Option], limits: Limits) -> List<Choice> {
  claim every option in options { has_pick(result, option) }
  claim every choice in result {
    choice.min == choice.options.size
      and choice.max == choice.options.size
      and every pick in choice.options {
        pick.price == 0 and any option in options {
          pick.name == option.name and pick.allergy_notes == option.allergy_notes
        }
      }
  }

  var choices = List<Choice>()
  for option in options {
    var picks: List<Option> = [Option { ..option, price: 0 }]
    if choices.last() is some(last) and limits.takes_picks(last.options.size + 1) {
      picks = last.options + picks
      _ = choices.pop()
    }

    choices.push(Choice { name: "Comes with", min: picks.size, max: picks.size, options: picks })
  }

  choices
}
