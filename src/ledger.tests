import ./fixtures { example_dish, roomy }
import ./plan
import ./pricing { Markup }
import ./service_api { Rejection }
import ./standing { standings }

const soup = Listing {
  name: "Minestrone",
  section: "Starters",
  description: "Beans and garden vegetables, simmered all morning.",
  price: 650,
  allergy_notes: ["Contains celery."],
}

const same = Held.listing(soup)
const reworded = Held.listing(Listing { ..soup, description: "Soup." })
const dearer = Held.listing(Listing { ..soup, price: 700 })

fn ledger_with(entry: CatalogEntry, pause: Pause = Pause {}) -> Ledger {
  offers = plan.plan([example_dish("Minestrone")], Markup {}, roomy).offers
  var ledger = Ledger(Stock { items: offers.map(offer => Item { offer, pause }), can_pause: true })
  ledger.entries[soup.id()] = entry
  ledger.pricings[soup.id()] = :right(entry.on_sale, entry.paused)
  ledger
}

fn verdict(entry: CatalogEntry, pause: Pause = Pause {}) -> Text {
  ledger = ledger_with(entry, pause)
  action = if ledger.is_pause_due(soup.id()) {
    "set pause"
  } else if ledger.to_take_down().size > 0 {
    "take down"
  } else if ledger.to_upload().size > 0 {
    "upload"
  } else {
    "leave"
  }

  "{standings(ledger)[0].state.name}, {action}"
}

test verdict {
  CatalogEntry {}                                     => "missing, upload"
  CatalogEntry { on_sale: same }                      => "live, leave"
  CatalogEntry { in_review: same }                    => "in_review, leave"
  CatalogEntry { on_sale: reworded }                  => "live, upload"
  CatalogEntry { on_sale: reworded, in_review: same } => "in_review, leave"
  CatalogEntry { on_sale: same, in_review: reworded } => "live, upload"
  CatalogEntry { rejected: Rejection { listing: same, reason: "" } } => "rejected, leave"
  CatalogEntry { rejected: Rejection { listing: reworded, reason: "" } } => "missing, upload"
  CatalogEntry { on_sale: dearer }                    => "wrong, take down"
  CatalogEntry { on_sale: same, in_review: dearer }   => "wrong, take down"
  CatalogEntry { on_sale: :listing(Listing { ..soup, name: "Mine" }) } => "wrong, take down"
  CatalogEntry { on_sale: :unreadable }               => "wrong, take down"
}

const stopped = Pause { listing: true }

fn verdict_if_sold_out(entry: CatalogEntry) -> Text { verdict(entry, stopped) }

test verdict_if_sold_out {
  CatalogEntry {}                                     => "missing, set pause"
  CatalogEntry { paused: stopped }                    => "missing, upload"
  CatalogEntry { on_sale: same }                      => "wrong, set pause"
  CatalogEntry { in_review: same }                    => "wrong, set pause"
  CatalogEntry { on_sale: same, paused: stopped }     => "paused, leave"
  CatalogEntry { in_review: same, paused: stopped }   => "in_review, leave"
  CatalogEntry { on_sale: reworded, paused: stopped } => "paused, upload"
  CatalogEntry { on_sale: dearer, paused: stopped }   => "wrong, take down"
}

test "a pause is lifted from what's back, and never from what's wrong" {
  expect verdict(CatalogEntry { on_sale: same, paused: stopped }) == "still_paused, set pause"
  expect verdict(CatalogEntry { on_sale: dearer, paused: stopped }) == "wrong, take down"
}

test "a listing is priced again once its pause is lifted" {
  var ledger = ledger_with(CatalogEntry { on_sale: same, paused: stopped })
  ledger.entries[soup.id()].paused = Pause {}
  expect ledger.to_price() == [soup.id()]
}

test "a listing that isn't on the menu has to go" {
  var ledger = ledger_with(CatalogEntry { on_sale: same })
  ledger.entries["x"] = CatalogEntry { on_sale: :unreadable }
  expect ledger.to_take_down() == ["x"]
  expect standings(ledger).map(each => each.name) == ["listing x", "Minestrone"]
}

test "a stray listing is a danger while it's in review too, but not once it's rejected" {
  var ledger = ledger_with(CatalogEntry { on_sale: same })
  ledger.entries["x"] = CatalogEntry { in_review: dearer }
  ledger.entries["y"] = CatalogEntry { rejected: Rejection { listing: dearer, reason: "" } }
  expect standings(ledger).map(each => each.state) == [:wrong, :live]
}

test "a listing that went on sale after the last pricing is unchecked, and is waited for" {
  var ledger = ledger_with(CatalogEntry { on_sale: same })
  ledger.pricings.clear()
  expect standings(ledger)[0].state == :unchecked and ledger.awaited() == "1 listing"
}

test "the owner is told when new wording is rejected and the old stays on sale" {
  ledger = ledger_with(CatalogEntry {
    on_sale: reworded,
    rejected: Rejection { listing: same, reason: "rude" },
  })

  expect standings(ledger)[0].detail == "rude (still on sale with its old wording)"
}

test "a rejection's reason reaches the owner, whatever it says was rejected" {
  listing = each(same, reworded, dearer, Held.unreadable, Held.nothing)
  ledger = ledger_with(CatalogEntry { rejected: Rejection { listing, reason: "rude" } })
  expect standings(ledger)[0].detail is some(detail) and detail.contains("rude")
}
