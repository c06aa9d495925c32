// What the tests of several modules share.
import ./menu { Dish, Menu, Order }
import ./menu_file

pub const example_menu_json: [u8] = embed "../example/menu.json"

pub fn example_menu() -> Menu { menu_file.parse(example_menu_json) }

pub fn example_dish(name: Str) -> Dish {
  whole = example_menu()
  whole.dishes.first_where(dish => dish.name == name) else panic("it's on the example menu")
}

pub fn order_of(names: [Text]) -> Order { Set.of(names) }
