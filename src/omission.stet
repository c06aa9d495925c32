// What was left out of a service's menu, and why.

pub table Reason    | explanation: Str {
  allergy_note      | "its allergy note can't be shown"
  hours             | "its hours can't be set"
  long_name         | "its name is too long"
  forbidden         | "the kitchen forbids every way of ordering it"
  too_many_listings | "it would take too many listings"
  unclear_name      | "its name could be read as something else on the menu"
}

// `name` is that of a dish, or of a variant such as "Pizza (Anchovies)".
pub data Omission { name: Text, reason: Reason }
