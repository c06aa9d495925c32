import ./fixtures { example_dish, roomy }
import ./plan
import ./pricing { Markup }
import ./service_api { Rejection }

const soup = Listing {
  name: "Minestrone",
  section: "Starters",
  description: "Beans and garden vegetables, simmered all morning.",
  price: 650,
  allergy_notes: ["Contains celery."],
}

const same = Held.listing(soup)
const reworded = Held.listing(Listing { ..soup, description: "Soup." })
const dearer = Held.listing(Listing { ..soup, price: 700 })

fn ledger_with(entry: Entry, pause: Pause = Pause {}) -> Ledger {
  offers = plan.plan([example_dish("Minestrone")], Markup {}, roomy).offers
  var ledger = Ledger(Stock { items: offers.map(offer => Item { offer, pause }), can_pause: true })
  ledger.entries[soup.id()] = entry
  ledger.pricings[soup.id()] = :right(entry.on_sale, entry.paused)
  ledger
}

fn verdict(entry: Entry, pause: Pause = Pause {}) -> Text {
  ledger = ledger_with(entry, pause)
  action = if ledger.is_pause_due(soup.id()) {
    "set pause"
  } else if ledger.to_take_down().size > 0 {
    "take down"
  } else if ledger.to_upload().size > 0 {
    "upload"
  } else {
    "leave"
  }

  "{ledger.standings()[0].state.name}, {action}"
}

test verdict {
  Entry {}                                     => "missing, upload"
  Entry { on_sale: same }                      => "live, leave"
  Entry { in_review: same }                    => "in_review, leave"
  Entry { on_sale: reworded }                  => "live, upload"
  Entry { on_sale: reworded, in_review: same } => "in_review, leave"
  Entry { on_sale: same, in_review: reworded } => "live, upload"
  Entry { rejected: Rejection { listing: same, reason: "" } } => "rejected, leave"
  Entry { rejected: Rejection { listing: reworded, reason: "" } } => "missing, upload"
  Entry { on_sale: dearer }                    => "wrong, take down"
  Entry { on_sale: same, in_review: dearer }   => "wrong, take down"
  Entry { on_sale: :listing(Listing { ..soup, name: "Mine" }) } => "wrong, take down"
  Entry { on_sale: :unreadable }               => "wrong, take down"
}

const stopped = Pause { listing: true }

fn verdict_if_sold_out(entry: Entry) -> Text { verdict(entry, stopped) }

test verdict_if_sold_out {
  Entry {}                                     => "missing, set pause"
  Entry { paused: stopped }                    => "missing, upload"
  Entry { on_sale: same }                      => "wrong, set pause"
  Entry { in_review: same }                    => "wrong, set pause"
  Entry { on_sale: same, paused: stopped }     => "paused, leave"
  Entry { in_review: same, paused: stopped }   => "in_review, leave"
  Entry { on_sale: reworded, paused: stopped } => "paused, upload"
  Entry { on_sale: dearer, paused: stopped }   => "wrong, take down"
}

test "a pause is lifted from what's back, and never from what's wrong" {
  expect verdict(Entry { on_sale: same, paused: stopped }) == "still_paused, set pause"
  expect verdict(Entry { on_sale: dearer, paused: stopped }) == "wrong, take down"
}

test "a listing is priced again once its pause is lifted" {
  var ledger = ledger_with(Entry { on_sale: same, paused: stopped })
  ledger.entries[soup.id()].paused = Pause {}
  expect ledger.to_price() == [soup.id()]
}

test "a listing that isn't on the menu has to go" {
  var ledger = ledger_with(Entry { on_sale: same })
  ledger.entries["x"] = Entry { on_sale: :unreadable }
  expect ledger.to_take_down() == ["x"]
  expect ledger.standings().map(each => each.name) == ["listing x", "Minestrone"]
}

test "a stray listing is a danger while it's in review too, but not once it's rejected" {
  var ledger = ledger_with(Entry { on_sale: same })
  ledger.entries["x"] = Entry { in_review: dearer }
  ledger.entries["y"] = Entry { rejected: Rejection { listing: dearer, reason: "" } }
  expect ledger.standings().map(each => each.state) == [:wrong, :live]
}

test "a listing that went on sale after the last pricing is unchecked, and is waited for" {
  var ledger = ledger_with(Entry { on_sale: same })
  ledger.pricings.clear()
  expect ledger.standings()[0].state == :unchecked and ledger.awaited() == "1 listing"
}

test "the owner is told when new wording is rejected and the old stays on sale" {
  ledger =
    ledger_with(Entry { on_sale: reworded, rejected: Rejection { listing: same, reason: "rude" } })
  expect ledger.standings()[0].detail == "rude (still on sale with its old wording)"
}

test "a rejection's reason reaches the owner, whatever it says was rejected" {
  listing = each(same, reworded, dearer, Held.unreadable, Held.nothing)
  ledger = ledger_with(Entry { rejected: Rejection { listing, reason: "rude" } })
  expect ledger.standings()[0].detail is some(detail) and detail.contains("rude")
}
