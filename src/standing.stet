// Puts into words where each listing stands, by what a ledger has recorded.
import ./ledger { Fault, Ledger, Remark }
import ./listing { Listing }

pub table State   | label: Str {
  wrong           | "WRONG and not taken down"
  unchecked       | "on sale but unchecked"
  pause_unchecked | "paused but unchecked"
  still_paused    | "still paused"
  missing         | "not listed"
  rejected        | "rejected"
  in_review       | "in review"
  paused          | "paused"
  live            | "live"
}

pub data Standing { name: Text, state: State, detail: Text? = none }

pub fn standings(ledger: Ledger) -> List<Standing> {
  // Whatever is wrong, and can still be sold, gets a warning.
  claim every id, entry in ledger.entries {
    if ledger.is_wrong(id, entry) and entry.can_be_sold() {
      any standing in result { standing.state is :wrong }
    }
  }

  claim every id, item in ledger.wanted {
    any standing in result {
      standing.name == item.offer.listing.name
        and (standing.state is not :live or ledger.is_live(id))
        and (standing.state is not :paused or ledger.is_in_order(id))
    }
  }

  // Nor is there a second line that calls it live.
  claim every standing in result {
    if standing.state is :live {
      any id, item in ledger.wanted {
        standing.name == item.offer.listing.name and ledger.is_live(id)
      }
    }
  }

  strays = ledger.entries.filter_map((id, entry) => {
    if ledger.wanted.has(id) { return none }
    name = entry.name(id)
    if entry.can_be_sold() {
      detail = with_remark(ledger, id, fault_text(ledger.why_unwanted(entry)))
      return Standing { name, state: :wrong, detail }
    }

    if entry.paused.is_empty() { return none }
    Standing { name, state: :still_paused, detail: why_still_paused(ledger, id) }
  })

  strays + ledger.wanted.map((id, item) => {
    (state, detail) = state_of(ledger, id, item.offer.listing)
    Standing { name: item.offer.listing.name, state, detail }
  })
}

fn state_of(ledger: Ledger, id: Text, wanted: Listing) -> (State, Text?) {
  // A listing is only called live if it's on sale on the right terms, and its samples were right.
  claim result.0 is not :live or ledger.is_live(id)
  claim result.0 is not :paused or ledger.is_in_order(id)
  claim if ledger.entries.get(id) is some(entry) and ledger.is_wrong(id, entry) {
    result.0 is :wrong
  }

  why_missing =
    ledger.remarks.get(id).map(remark => remark_text(remark)) else "the service doesn't show it"
  entry = ledger.entries.get(id) else return (:missing, why_missing)
  if ledger.fault(id, entry) is some(fault) {
    return (:wrong, with_remark(ledger, id, fault_text(fault)))
  }

  if entry.can_be_sold() and not ledger.has_right_pause(id) {
    return (:still_paused, why_still_paused(ledger, id))
  }

  is_paused = entry.paused.listing
  if ledger.is_unpriced(id, entry) {
    return (
      if is_paused { :pause_unchecked } else { :unchecked },
      if ledger.pricings.get(id) is some(:unanswered(failure)) { failure.why } else { none },
    )
  }

  approved: State = if is_paused { :paused } else { :live }
  if entry.on_sale == :listing(wanted) { return (approved, none) }

  // What's on sale by now has the right terms, and can differ only in its wording.
  has_old_wording = entry.on_sale is not :nothing
  note: Text? = if has_old_wording and not is_paused {
    "still on sale with its old wording"
  } else {
    none
  }

  if entry.in_review is not :nothing { return (:in_review, note) }

  // A rejection that doesn't say what was rejected is taken to be of this version.
  if entry.rejected is some(rejection)
      and (rejection.listing == :listing(wanted) or rejection.listing is :nothing) {
    return (
      :rejected,
      if note is some(more) { "{rejection.reason} ({more})" } else { rejection.reason },
    )
  }

  if has_old_wording {
    (approved, with_remark(ledger, id, "its wording isn't the menu's"))
  } else if entry.rejected is some(rejection) {
    (:missing, with_remark(ledger, id, "another version of it was rejected: {rejection.reason}"))
  } else {
    (:missing, why_missing)
  }
}

fn why_still_paused(ledger: Ledger, id: Text) -> Text {
  detail = "its pause should be lifted"
  if not ledger.can_pause {
    return "{detail}, by hand, since this service's `pauses` is nothing"
  }

  if ledger.pause_failures.get(id) is some(failure) {
    "{detail}, and that failed: {failure.why}"
  } else {
    detail
  }
}

fn with_remark(ledger: Ledger, id: Text, detail: Str) -> Text {
  if ledger.remarks.get(id) is some(remark) { "{detail} ({remark_text(remark)})" } else { detail }
}

// The names that were taken down and aren't wanted in any form.
pub fn removed_names(ledger: Ledger) -> List<Text> {
  wanted = Set.of(ledger.wanted.map((_, item) => item.offer.listing.name))
  Set.of(ledger.taken_down.values()).difference(wanted).keys()
}

fn fault_text(fault: Fault) -> Text {
  match fault {
    :off_menu => "it isn't on the menu in this form"
    :sells_sold_out(none) => "it could still sell something sold out"
    :sells_sold_out(some(failure)) =>
      "it could still sell something sold out, and pausing failed: {failure.why}"
    :wrong_sample(mistake) => mistake
    :unreadable => "it can't be read back"
    :changed_note => "its allergy note was changed"
    :changed_price => "its price was changed"
    :changed_terms => "its name, hours or options were changed"
  }
}

fn remark_text(remark: Remark) -> Text {
  match remark {
    :upload_failed(failure) => "the upload wasn't confirmed: {failure.why}"
    :held_back(failure) =>
      "it wasn't uploaded, as pausing failed: {failure?.why else "it couldn't be confirmed"}"
    :taken_down(fault) => "it was taken down, as {fault_text(fault)}"
    :removal_failed(failure) => "taking it down failed: {failure.why}"
    :removal_ignored => "the service agreed to take it down, but still has it"
  }
}
