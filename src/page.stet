// The website's menu page. It can show everything, so it has the master menu as it stands,
// with a mark on what's sold out.
import markup
import ./menu { Choice, Dish, Menu }
import ./sold_out { SoldOut }
import ./wording { how_many, money, priced_option, served }

const style: Html = embed "page_style.html"
const sold_out_mark: Html = "<strong>Sold out</strong>"

pub fn page(master: Menu, gone: SoldOut) -> Text {
  var sections = List<Html>()
  for title, dishes in master.dishes.group_by(dish => dish.section) {
    articles = dishes.map(dish => article(master.currency, dish, gone))
    sections.push("<section><h2>{title}</h2>\n{articles}</section>\n")
  }

  html: Html = """
    <!doctype html>
    <meta charset="utf-8">
    <meta name="viewport" content="width=device-width, initial-scale=1">
    <title>{master.restaurant}</title>
    {style}
    <h1>{master.restaurant}</h1>
    {sections}
    """
  html.text()
}

fn article(currency: Str, dish: Dish, gone: SoldOut) -> Html {
  var parts: List<Html> = ["<h3>{dish.name} <span>{money(currency, dish.price)}</span></h3>"]
  if gone.has_dish(dish) { parts.push("<p>{sold_out_mark}</p>") }
  if not dish.description.is_empty() { parts.push("<p>{dish.description}</p>") }
  if dish.hours is some(hours) { parts.push("<p>{served(hours)}</p>") }
  if not dish.allergy_notes.is_empty() { parts.push("<p>{allergy(dish.allergy_notes)}</p>") }
  marked = gone.options_of(dish)
  for choice in dish.choices { parts.push(choice_list(currency, choice, marked)) }
  for rule in dish.forbidden { parts.push("<p>Not available: {rule.join(" with ")}.</p>") }

  "<article>{parts}</article>\n"
}

fn choice_list(currency: Str, choice: Choice, marked: [Text]) -> Html {
  var items = List<Html>()
  for option in choice.options {
    mark: Html = if marked.has(option.name) { "{sold_out_mark} " } else { "" }
    items.push("<li>{priced_option(currency, option)} {mark}{allergy(option.allergy_notes)}</li>")
  }

  "<p><b>{choice.name}</b>, {how_many(choice)}:</p><ul>{items}</ul>"
}

fn allergy(notes: [Text]) -> Html {
  if notes.is_empty() { "" } else { "<span class='allergy'>{notes.join(" ")}</span>" }
}
