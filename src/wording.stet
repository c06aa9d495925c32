// How prices and choices are put to people, on the website and in reports alike.
import ./menu { Choice, Hours, Option }
import ./owners_input { Amount }

pub fn money(currency: Str, cents: Int) -> Text { "{currency}{Amount.units(cents)}" }

pub fn priced_option(currency: Str, option: Option) -> Text {
  if option.price == 0 { option.name } else { "{option.name} +{money(currency, option.price)}" }
}

pub fn how_many(choice: Choice) -> Text {
  if choice.min == choice.max { return "pick {choice.min}" }
  if choice.min == 0 { "up to {choice.max}" } else { "pick {choice.min} to {choice.max}" }
}

pub fn served(hours: Hours) -> Text { "Served {hours.label()}." }

test "a choice says how many to pick" {
  expect how_many(Choice { name: "", min: 1, max: 1, options: [] }) == "pick 1"
  expect how_many(Choice { name: "", min: 0, max: 3, options: [] }) == "up to 3"
  expect how_many(Choice { name: "", min: 1, max: 2, options: [] }) == "pick 1 to 2"
}
