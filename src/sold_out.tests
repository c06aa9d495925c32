import random
import ./drawn { random_limits, random_markup }
import ./drawn_files { valid_menu_file }
import ./plan
import ./sold_out_model { is_dish_out, is_option_out, random_entries, what_is_left }

test "the lines name each dish that's sold out, or else each of its options" (seed: u64) {
  var rng = random.new(seed)
  for _ in 0..20 {
    dishes = valid_menu_file(edit rng).dishes
    entries = random_entries(edit rng, dishes)
    var expected = List<Text>()
    for dish in dishes {
      if is_dish_out(entries, dishes, dish) {
        expected.push("sold out: {dish.name}")
        continue
      }

      for option in dish.options() {
        if not is_option_out(entries, dishes, dish, option.name) { continue }
        quote = if option.name.contains(", ") { "\"" } else { "" }
        expected.push("sold out: {dish.name} ({quote}{option.name}{quote})")
      }
    }

    expect SoldOut(entries).lines(dishes) == expected
  }
}

test "what's left of a listing is the same listing, without what's sold out" (seed: u64) {
  var rng = random.new(seed)
  for _ in 0..20 {
    dishes = valid_menu_file(edit rng).dishes
    entries = random_entries(edit rng, dishes)
    markup = random_markup(edit rng)
    for offer in plan.plan(dishes, markup, random_limits(edit rng)).offers {
      expect SoldOut(entries).rest_of(offer)?.listing == what_is_left(entries, dishes, offer)
    }
  }
}
