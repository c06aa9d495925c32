// What follows from a ledger's records: which listings are wrong, and which calls are due.
part of ledger

// Whether the service holds, on sale or in review, what the menu doesn't say, has priced it wrong,
// or hasn't paused what's sold out.
pub spec fn Ledger.is_wrong(self, id: Text, entry: CatalogEntry) -> Bool {
  item = @wanted.get(id) else return true
  @pricings.get(id) is some(:wrong(_))
    or departs_from(item.offer.listing, entry.on_sale)
    or departs_from(item.offer.listing, entry.in_review)
    or (entry.can_be_sold() and not entry.paused.covers(item.pause))
}

// Whether it's approved on the right terms, with just what's sold out paused, and the samples of
// that very version and pause were right.
pub spec fn Ledger.is_in_order(self, id: Text) -> Bool {
  @entries.get(id) is some(entry)
    and entry.on_sale is :listing(_)
    and not @is_wrong(id, entry)
    and @pause_for(id).covers(entry.paused)
    and @pricings.get(id) == :right(entry.on_sale, entry.paused)
}

pub spec fn Ledger.is_live(self, id: Text) -> Bool {
  @is_in_order(id) and @entries.get(id) is some(entry) and not entry.paused.listing
}

spec fn departs_from(wanted: Listing, held: Held) -> Bool {
  held is :unreadable
    or (held is :listing(shown)
      and (shown.name != wanted.name
        or shown.price != wanted.price
        or shown.allergy_notes != wanted.allergy_notes
        or shown.hours != wanted.hours
        or shown.choices != wanted.choices))
}

// Returns none if the entry may stay.
pub fn Ledger.fault(self, id: Text, entry: CatalogEntry) -> Fault? {
  claim (result is not none) == @is_wrong(id, entry)

  if @lasting_fault(id, entry) is some(fault) { return fault }
  if not entry.can_be_sold() or entry.paused.covers(@pause_for(id)) { return none }
  :sells_sold_out(@pause_failures.get(id))
}

// Returns a fault that no pause would mend.
fn Ledger.lasting_fault(self, id: Text, entry: CatalogEntry) -> Fault? {
  item = @wanted.get(id) else return @why_unwanted(entry)
  if @pricings.get(id) is some(:wrong(mistake)) { return :wrong_sample(mistake) }

  difference(item.offer.listing, entry.on_sale) else difference(item.offer.listing, entry.in_review)
}

pub fn Ledger.why_unwanted(self, entry: CatalogEntry) -> Fault {
  for held in [entry.on_sale, entry.in_review] {
    :listing(shown) = held else continue
    short = @shortages.get(shown.name) else continue
    names = shown.choices.flat_map(choice => choice.options.map(option => option.name))
    needed = Pause { ..short, options: short.options.filter(name => names.has(name)) }
    if not entry.paused.covers(needed) { return :sells_sold_out(none) }
  }

  :off_menu
}

fn difference(wanted: Listing, held: Held) -> Fault? {
  match held {
    :nothing => none
    :unreadable => :unreadable
    :listing(shown) => {
      if shown.terms() == wanted.terms() { return none }
      if shown.allergy_notes != wanted.allergy_notes { return :changed_note }
      if shown.price != wanted.price { return :changed_price }
      :changed_terms
    }
  }
}

pub fn Ledger.pause_for(self, id: Text) -> Pause { @wanted.get(id)?.pause else Pause {} }

pub fn Ledger.has_right_pause(self, id: Text) -> Bool {
  shown = @entries.get(id)?.paused else Pause {}
  shown.covers(@pause_for(id)) and @pause_for(id).covers(shown)
}

// Whether to send an id its pause, which lifts any other.
pub fn Ledger.is_pause_due(self, id: Text) -> Bool {
  claim if result { @can_pause }

  // A listing that's no longer wanted may have something sold out, which only its pause holds back.
  claim if not @wanted.has(id) and @entries.get(id) is some(entry) and entry.can_be_sold() {
    not result
  }

  if not @can_pause or @has_right_pause(id) { return false }
  if @pause_failures.get(id) is some(failure) and not failure.may_pass { return false }
  entry = @entries.get(id) else return true
  not entry.can_be_sold() or @lasting_fault(id, entry) is none
}

// Whether its pause is still to have its turn.
fn Ledger.awaits_pause(self, id: Text) -> Bool { @is_pause_due(id) and not @pause_failures.has(id) }

// A listing with something sold out waits until its pause has been read back. Nor is it sent while
// its id is being taken down, or while a removal may still land late, since that takes the pause
// with it.
pub fn Ledger.may_upload(self, id: Text) -> Bool {
  claim if result and @wanted.get(id) is some(item) {
    every order: Order {
      if item.pause.refuses(order) {
        @unknown_because is none and @entries.get(id) is some(entry) and entry.paused.refuses(order)
      }
    }
  }

  if @pause_for(id).is_empty() { return true }
  @unknown_because is none
    and @entries.get(id) is some(entry)
    and entry.paused.covers(@pause_for(id))
    and @fault(id, entry) is none
    and not @loose_removals.has(id)
}

pub fn Ledger.to_take_down(self) -> List<Text> {
  claim every id, entry in @entries { result.has(id) == @is_wrong(id, entry) }

  @entries.keys().filter(id => @fault(id, @entries[id]) is not none)
}

// What's wrong only for want of a pause that's still to have its turn.
pub fn Ledger.awaiting_pause(self) -> List<Text> {
  claim every id, entry in @entries {
    result.has(id) == (@is_wrong(id, entry) and @awaits_pause(id))
  }

  @to_take_down().filter(id => @awaits_pause(id))
}

// The rest of what's wrong.
pub fn Ledger.past_mending(self) -> List<Text> {
  claim every id, entry in @entries {
    result.has(id) == (@is_wrong(id, entry) and not @awaits_pause(id))
  }

  @to_take_down().filter(id => not @awaits_pause(id))
}

pub fn Ledger.to_upload(self) -> List<Text> {
  // What's missing or reworded is sent unless it was rejected, and what's already there isn't.
  claim every id, item in @wanted {
    if @entries.get(id) is some(entry) {
      sent = Held.listing(item.offer.listing)
      if entry.in_review == sent or (entry.in_review is :nothing and entry.on_sale == sent) {
        not result.has(id)
      } else if entry.on_sale != sent and entry.rejected?.listing != sent {
        result.has(id)
      }
    } else {
      result.has(id)
    }
  }

  @wanted.keys().filter(id => {
    entry = @entries.get(id) else return true
    sent = Held.listing(@wanted[id].offer.listing)
    if entry.in_review is not :nothing { return entry.in_review != sent }

    // Sending a rejected listing again would only get it rejected again.
    entry.on_sale != sent and entry.rejected?.listing != sent
  })
}

// Whether a version is on sale that hasn't been seen to be priced right.
pub fn Ledger.is_unpriced(self, id: Text, entry: CatalogEntry) -> Bool {
  entry.on_sale is not :nothing and @pricings.get(id) != :right(entry.on_sale, entry.paused)
}

// The listings that are on sale and look right, but haven't yet been priced.
pub fn Ledger.to_price(self) -> List<Text> {
  @entries.filter_map((id, entry) => {
    is_due = @is_unpriced(id, entry) and @fault(id, entry) is none
    if is_due { id } else { none }
  })
}

// Says what's still worth waiting for. An entry whose pause, removal or pricing was refused isn't.
pub fn Ledger.awaited(self) -> Text? {
  if @unknown_because is not none { return "an answer" }

  count = @uploads_to_retry.size + @entries.count((id, entry) => {
    if @uploads_to_retry.has(id) { return false }
    if @is_pause_due(id) { return true }
    if @fault(id, entry) is not none { return not @refused_removals.has(id) }
    was_refused = @pricings.get(id) is some(:unanswered(failure)) and not failure.may_pass
    entry.in_review is not :nothing or (@is_unpriced(id, entry) and not was_refused)
  })

  if count == 0 { none } else { count.with_noun("listing", "listings") }
}
