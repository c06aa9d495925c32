// A dish as an ordering service holds it. A service knows nothing of forbidden combinations, and
// charges the listing's price plus those of the options that were picked.
import codec
import json { Json }
import sha256
import ./menu { Cents, Choice, Hours }

pub data Listing {
  name: Text,
  section: Text = "",
  description: Text = "",
  price: Cents,
  allergy_notes: List<Text> = [],
  hours: Hours? = none,
  choices: List<Choice> = [],
}

pub Listing is Json

// All of a listing that the owner's rules are about, which leaves out its wording.
pub fn Listing.terms(self) -> Listing { Listing { ..self, section: "", description: "" } }

// New terms get a new id. So uploading twice does no harm, and a removal of the old terms that
// arrives late can't take the new ones with it.
pub fn Listing.id(self) -> Text { codec.hex(sha256.sha256(json.encode(@terms()))[..16]) }

test "a listing with daily hours has the id that it had before there were days" {
  hours = Hours { from: "08:00", until: "11:00" }
  expect Listing { name: "Pancakes", price: 700, hours }.id() == "d3fa559f32c948b9e14d0ab886840e47"
}

test "the id changes with the terms, and not with the wording" {
  tea = Listing { name: "Tea", price: 200 }
  expect tea.id() == Listing { ..tea, section: "Drinks", description: "Hot." }.id()
  expect tea.id() != Listing { ..tea, price: 201 }.id()
  expect tea.id() != Listing { ..tea, allergy_notes: ["Contains milk."] }.id()
}
