import ./fixtures { example_menu }

test "the page has every price, allergy note and rule" {
  html = page(example_menu())
  for dish in example_menu().dishes {
    article = html.split_text("<article>")
        .first_where(part => part.starts_with("<h3>{dish.name} <"))
      else panic("{dish.name} is missing")
    for note in dish.allergy_notes + dish.options().flat_map(option => option.allergy_notes) {
      expect article.contains(note)
    }
  }

  expect html.contains("<h3>Pizza <span>$10.00</span></h3>") and html.contains("<li>Large +$4.00")
  expect html.contains("Not available: Small with Stuffed.")
  expect html.contains("Served from 11:30 until 14:30.")
}

test "the menu's text can't become markup" {
  dishes: List<Dish> = [Dish { name: "Fish & <i>chips", price: 5, allergy_notes: ["<!-- Fish"] }]
  html = page(Menu { restaurant: "R", currency: "£", dishes })
  expect html.contains("Fish &amp; &lt;i&gt;chips <span>£0.05") and html.contains("&lt;!-- Fish")
}
