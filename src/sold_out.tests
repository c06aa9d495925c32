import random
import ./drawn_files { valid_menu_file }
import ./sold_out_model { is_dish_out, is_option_out, random_entries }

test "the lines name each dish that's sold out, or else each of its options" (seed: u64) {
  var rng = random.new(seed)
  for _ in 0..20 {
    dishes = valid_menu_file(edit rng).dishes
    entries = random_entries(edit rng, dishes)
    var expected = List<Text>()
    for dish in dishes {
      if is_dish_out(entries, dishes, dish) {
        expected.push("sold out: {dish.name}")
        continue
      }

      for option in dish.options() {
        if not is_option_out(entries, dishes, dish, option.name) { continue }
        quote = if option.name.contains(", ") { "\"" } else { "" }
        expected.push("sold out: {dish.name} ({quote}{option.name}{quote})")
      }
    }

    expect SoldOut(entries).lines(dishes) == expected
  }
}
