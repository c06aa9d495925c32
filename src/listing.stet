// A dish as an ordering service holds it. A service knows nothing of forbidden combinations, and
// charges the listing's price plus those of the options that were picked.
import json { Json }
import ./menu { Cents, Choice, Hours }

pub data Listing {
  name: Text,
  section: Text = "",
  description: Text = "",
  price: Cents,
  allergy_notes: List<Text> = [],
  hours: Hours? = none,
  choices: List<Choice> = [],
}

pub Listing is Json
