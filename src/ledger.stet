// What one run knows about one service, and what follows from that. It makes no calls.
import ./listing { Listing }
import ./offer { Offer }
import ./service_api { Entry, Held }

pub data Ledger {
  wanted: Map<Text, Offer>,           // by id, as are the other maps
  entries: Map<Text, Entry> = Map(),  // as last read, less what has been taken down since
  failures: Map<Text, Text> = Map(),  // why the last call about an id failed
  unknown_because: Text? = none,      // set if the entries couldn't be read back
  uploaded: Int = 0,
  taken_down: List<Text> = [],  // by name
}

pub fn Ledger.new(offers: [Offer]) -> Ledger {
  Ledger { wanted: Map.of(offers, offer => (offer.listing.id(), offer)) }
}

// Returns why an entry mustn't stay on the service, or none if it may.
pub fn Ledger.fault(self, id: Text, entry: Entry) -> Text? {
  offer = @wanted.get(id) else return "it isn't on the menu in this form"
  difference(offer.listing, entry.on_sale) else difference(offer.listing, entry.in_review)
}

fn difference(wanted: Listing, held: Held) -> Text? {
  match held {
    :nothing => none
    :unreadable => "it can't be read back"
    :listing(shown) => {
      if shown.terms() == wanted.terms() { return none }
      if shown.allergy_notes != wanted.allergy_notes { return "its allergy note was changed" }
      if shown.price != wanted.price { return "its price was changed" }
      "its name, hours or options were changed"
    }
  }
}

pub fn Ledger.to_take_down(self) -> List<Text> {
  @entries.keys().filter(id => @fault(id, @entries[id]) is not none)
}

pub fn Ledger.to_upload(self) -> List<Text> {
  @wanted.keys().filter(id => {
    entry = @entries.get(id) else return true
    sent = Held.listing(@wanted[id].listing)
    if entry.in_review is not :nothing { return entry.in_review != sent }

    // Sending a rejected listing again would only get it rejected again.
    entry.on_sale != sent and entry.rejected?.listing != sent
  })
}

pub fn name_of(id: Text, entry: Entry) -> Text {
  for held in [entry.on_sale, entry.in_review, entry.rejected?.listing else :nothing] {
    if held is :listing(listing) { return listing.name }
  }

  "listing {id}"
}

// ## Where each listing stands

pub table State | label: Str {
  wrong         | "WRONG and not taken down"
  missing       | "not listed"
  rejected      | "rejected"
  in_review     | "in review"
  live          | "live"
}

pub data Standing { name: Text, state: State, detail: Text? = none }

pub fn Ledger.standings(self) -> List<Standing> {
  strays = @entries.filter_map((id, entry) => {
    if @wanted.has(id) or not entry.can_be_sold() { return none }
    Standing { name: name_of(id, entry), state: :wrong, detail: @fault(id, entry) }
  })

  strays + @wanted.map((id, offer) => {
    (state, detail) = @state_of(id, offer.listing)
    Standing { name: offer.listing.name, state, detail }
  })
}

fn Ledger.state_of(self, id: Text, wanted: Listing) -> (State, Text?) {
  entry = @entries.get(id) else return (:missing, @failures.get(id))
  if @fault(id, entry) is some(fault) { return (:wrong, fault) }
  if entry.on_sale == :listing(wanted) { return (:live, none) }

  // What's on sale by now has the right terms, and can differ only in its wording.
  has_old_wording = entry.on_sale is not :nothing
  note: Text? = if has_old_wording { "still on sale with its old wording" } else { none }
  if entry.in_review is not :nothing { return (:in_review, note) }
  if entry.rejected is some(rejection) and rejection.listing == :listing(wanted) {
    return (
      :rejected,
      if note is some(more) { "{rejection.reason} ({more})" } else { rejection.reason },
    )
  }

  if has_old_wording {
    (:live, "its wording isn't the menu's")
  } else {
    (:missing, @failures.get(id))
  }
}
