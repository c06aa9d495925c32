// What was left out of a service's menu, and why.
import ./menu { Order }
import ./names { name_with }

pub table Reason    | explanation: Str {
  allergy_note      | "its allergy note can't be shown"
  crowded_notes     | "its allergy notes are too long together, and too many to show apart"
  hours             | "its hours can't be set"
  days              | "its hours can't be set for just some days"
  long_name         | "its name is too long"
  lengthens_names   | "offering it would make a listing's name too long"
  forbidden         | "the kitchen forbids every way of ordering it"
  too_many_listings | "it would take too many listings"
  too_intricate     | "it has too many combinations to work through"
  unclear_name      | "its name could be read as something else on the menu"
}

// The orders of a dish that have all of `options` and none of `without`.
pub data Omission { dish: Text, options: List<Text> = [], without: List<Text> = [], reason: Reason }

pub spec fn Omission.speaks_of(self, dish: Text, order: Order) -> Bool {
  @dish == dish
    and every name in @options { order.has(name) }
    and every name in @without { not order.has(name) }
}

// As in "Pizza (Anchovies)", or "Pizza (Olives) without Ham or Egg".
pub fn Omission.label(self) -> Text {
  name = label_with(@dish, @options)
  if @without.is_empty() { return name }

  "{name} without {@without.map(option => quoted_if_needed(option)).join(" or ")}"
}

pub fn label_with(dish: Text, options: [Text]) -> Text {
  name_with(dish, options.map(option => quoted_if_needed(option)))
}

fn quoted_if_needed(option: Text) -> Text {
  if option.contains(", ") or option.contains(" or ") { "\"{option}\"" } else { option }
}

test "a label keeps one option apart from the next" {
  omission = Omission {
    dish: "Toast",
    options: ["Big", "Ham, egg"],
    without: ["Jam", "Fig or date"],
    reason: :long_name,
  }

  expect omission.label() == `Toast (Big, "Ham, egg") without Jam or "Fig or date"`
}
