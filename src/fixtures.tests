// What the tests of several modules share.
import ./limits { Limits }
import ./menu { Dish, Menu, Order }
import ./menu_file

pub const example_menu_json: [u8] = embed "../example/menu.json"

pub fn example_menu() -> Menu { menu_file.parse(example_menu_json) }

pub fn example_dish(name: Str) -> Dish {
  whole = example_menu()
  whole.dishes.first_where(dish => dish.name == name) else panic("it's on the example menu")
}

pub fn order_of(names: [Text]) -> Order { Set.of(names) }

// A service that can show anything but a forbidden combination.
pub const roomy = Limits {
  max_allergy_note_length: 100,
  option_allergy_notes: true,
  priced_options: true,
  multiple_picks: true,
  hours: true,
  days: true,
}
