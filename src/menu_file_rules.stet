// What it means to have read the menu file right. None of this runs.
part of menu_file

spec fn are_read_from(dishes: [Dish], entries: [DishEntry]) -> Bool {
  dishes.size == entries.size
    and every at, entry in entries { is_dish_from(dishes[at], entry, dishes) }
}

spec fn is_dish_from(dish: Dish, entry: DishEntry, on_menu: [Dish]) -> Bool {
  dish.name == entry.name
    and dish.price == entry.price.units
    and is_just(dish.allergy_notes, entry.allergy_note)
    and dish.hours == entry.hours
    and dish.forbidden == entry.forbidden
    and are_servings_from(dish.servings, entry.choices)
    and dish.choices.size == entry.choices.size
    and every at, choice in entry.choices {
      is_choice_from(dish.choices[at], choice, entry.hours, on_menu)
    }
}

spec fn are_servings_from(servings: [Serving], choices: [ChoiceEntry]) -> Bool {
  every serving in servings {
    any choice in choices {
      any option in choice.options { is_serving_from(serving, option) }
    }
  }
    and every choice in choices {
      every option in choice.options {
        option.serves is none or any serving in servings { is_serving_from(serving, option) }
      }
    }
}

spec fn is_serving_from(serving: Serving, entry: OptionEntry) -> Bool {
  entry.serves is some(served)
    and serving.option == entry.name
    and serving.dish == served.dish
    and serving.options == served.options
}

spec fn is_choice_from(choice: Choice, entry: ChoiceEntry, hours: Hours?, on_menu: [Dish]) -> Bool {
  choice.min == entry.min
    and choice.max == entry.max
    and choice.options.size == entry.options.size
    and every at, option in entry.options {
      is_option_from(choice.options[at], option, hours, on_menu)
    }
}

spec fn is_option_from(option: Option, entry: OptionEntry, hours: Hours?, on_menu: [Dish]) -> Bool {
  option.name == entry.name
    and option.price == entry.price.units
    and (if entry.allergy_note is some(note) { option.allergy_notes.has(note) })
    and if entry.serves is some(serving) {
      any dish in on_menu { may_serve(serving, hours, dish, option.allergy_notes) }
    } else {
      is_just(option.allergy_notes, entry.allergy_note)
    }
}

spec fn is_just(all: [Text], written: Line?) -> Bool {
  if written is some(note) { all.size == 1 and all[0] == note } else { all.is_empty() }
}

// Whether a combination that's sold during `hours`, and shows `shown`, may serve this dish: the
// kitchen makes it in that way, on those days and at those times, and none of its allergy notes is
// missing.
spec fn may_serve(serving: ServingEntry, hours: Hours?, dish: Dish, shown: [Text]) -> Bool {
  dish.name == serving.dish
    and (if dish.hours is some(made) {
      hours is some(sold)
        and made.from <= sold.from
        and sold.until <= made.until
        and every day in sold.days { made.days.has(day) }
    })
    and any order: Order {
      rules.are_same(serving.options, order)
        and rules.kitchen_makes(dish, order)
        and every note: Text {
          if rules.is_note_of(dish, order, note) { shown.has(note) }
        }
    }
}
