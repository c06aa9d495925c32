import random
import ./drawn_files { day_names, valid_menu_file }
import ./fixtures { example_menu }
import ./sold_out_model { is_dish_out, is_option_out, random_entries }

test "the page has every price, allergy note and rule" {
  html = page(example_menu(), SoldOut([]))
  for dish in example_menu().dishes {
    article = html.split_text("<article>")
        .first_where(part => part.starts_with("<h3>{dish.name} <"))
      else panic("{dish.name} is missing")
    for note in dish.allergy_notes + dish.options().flat_map(option => option.allergy_notes) {
      expect article.contains(note)
    }
  }

  expect html.contains("<h3>Pizza <span>$10.00</span></h3>") and html.contains("<li>Large +$4.00")
  expect html.contains("Not available: Small with Stuffed.")
  expect html.contains("Served from 11:30 until 14:30.")
}

test "the menu's text can't become markup" {
  dishes: List<Dish> = [Dish { name: "Fish & <i>chips", price: 5, allergy_notes: ["<!-- Fish"] }]
  html = page(Menu("R", "£", dishes), SoldOut([]))
  expect html.contains("Fish &amp; &lt;i&gt;chips <span>£0.05") and html.contains("&lt;!-- Fish")
}

fn dollars(cents: Int) -> Text { "${cents / 100}.{(cents % 100).zero_pad(2)}" }

test "each price, note and sold-out mark stands by its own dish or option" (seed: u64) {
  var rng = random.new(seed)
  dishes = valid_menu_file(edit rng).dishes
  entries = random_entries(edit rng, dishes)
  articles = page(Menu("R", "$", dishes), SoldOut(entries)).split_text("<article>").list()
  expect articles.size == dishes.size + 1
  for at, dish in dishes {
    items = articles[at + 1].split_text("<li>").list()
    top = items[0]
    expect top.starts_with("<h3>{dish.name} <span>{dollars(dish.price)}</span>")
    expect dish.allergy_notes.all(note => top.contains(note))
    expect top.contains("Sold out") == is_dish_out(entries, dishes, dish)
    expect top.contains("Served") == (dish.hours is not none)
    if dish.hours is some(hours) {
      days: Text = if hours.days.size == 7 { "" } else { "on {day_names(hours).join(", ")} " }
      expect top.contains("<p>Served {days}from {hours.from} until {hours.until}.</p>")
    }

    expect dish.forbidden.all(
      rule => articles[at + 1].contains("Not available: {rule.join(" with ")}.")
    )

    expect items.size == dish.options().size + 1
    for index, option in dish.options() {
      price: Text = if option.price == 0 { "" } else { " +{dollars(option.price)}" }
      expect items[index + 1].starts_with("{option.name}{price} <")
      expect option.allergy_notes.all(note => items[index + 1].contains(note))
      expect items[index + 1].contains("Sold out")
        == is_option_out(entries, dishes, dish, option.name)
    }
  }
}
