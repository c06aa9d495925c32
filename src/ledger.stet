// What one run knows about one service. It makes no calls, and only its `note_` methods change it.
part ledger_decisions

import ./calls { Answer, Failure }
import ./listing { Listing }
import ./menu { Order }
import ./pause { Pause }
import ./service_api { CatalogEntry, Held, Removal }
import ./stock { Item, Stock }

// How long after a try has failed it's taken that the service may still act on it.
const settling_time = 1m

// Its maps and sets go by a listing's id, but for `shortages`.
pub type Ledger {
  // What the service is to hold.
  pub readonly can_pause: Bool,
  pub readonly wanted: Map<Text, Item>,
  shortages: Map<Text, Pause>,  // by name, what's sold out of each listing

  // What it holds, as last read, but for the removals and pauses since.
  pub readonly entries: Map<Text, CatalogEntry> = Map(),
  pub readonly unknown_because: Text? = none,     // why the last reading failed
  pub readonly has_unread_changes: Bool = false,  // a pause or a removal since one was last tried
  just_paused: Set<Text> = Set(),                 // those whose new pause hasn't been read back

  // How its calls went. What's tried next goes by these alone, and each is about one kind of call.
  pub readonly pricings: Map<Text, Pricing> = Map(),
  pub readonly pause_failures: Map<Text, Failure> = Map(),  // until the pause is as it should be
  pub readonly uploads_to_retry: Set<Text> = Set(),
  refused_removals: Set<Text> = Set(),
  loose_removals: Map<Text, MonotonicTime> = Map(),  // when a try was made that may yet land

  // What the report tells. A remark can be out of date, so nothing is decided by one.
  pub readonly remarks: Map<Text, Remark> = Map(),
  pub readonly uploaded: Int = 0,
  pub readonly taken_down: Map<Text, Text> = Map(),  // the name of each that has gone
}

// How a listing's sample orders came out. `right` holds the version that was on sale at the time,
// and its pause.
pub type Pricing = right(Held, Pause) | wrong(Text) | unanswered(Failure)

// Why an entry mustn't stay on the service.
pub type Fault =
  | off_menu
  | sells_sold_out(pause_failure: Failure?)
  | wrong_sample(mistake: Text)
  | unreadable
  | changed_note
  | changed_price
  | changed_terms

// What last went wrong with a listing's upload or removal.
pub type Remark =
  | upload_failed(Failure)
  | held_back(pause_failure: Failure?)
  | taken_down(Fault)
  | removal_failed(Failure)
  | removal_ignored

pub fn Ledger.new(stock: Stock) -> Ledger {
  Ledger {
    can_pause: stock.can_pause,
    shortages: stock.shortages,
    wanted: Map.of(stock.items, item => (item.offer.listing.id(), item)),
  }
}

// ## Readings

pub fn Ledger.note_read(edit self, take entries: Map<Text, CatalogEntry>) {
  @entries = entries
  @unknown_because = none
  @has_unread_changes = false

  // An upload that went unanswered may have arrived all the same.
  due = Set.of(@to_upload())
  @uploads_to_retry.retain(id => due.has(id))

  for id in @just_paused.keys() { @doubt_pause(id) }
  for id in @pause_failures.keys() {
    if @has_right_pause(id) { @pause_failures.swap_remove(id) }
  }

  @doubt_removals()
}

pub fn Ledger.note_not_read(edit self, why: Text) {
  @unknown_because = why
  @has_unread_changes = false
}

// Takes from a reading just what's wrong, or was, since the calls that are under way may have
// overtaken the rest.
pub fn Ledger.note_faults(edit self, read: Map<Text, CatalogEntry>) {
  for id in @to_take_down() {
    if read.get(id) is some(entry) { @entries[id] = entry } else { @entries.swap_remove(id) }
  }

  for id, entry in read {
    if @fault(id, entry) is none { continue }
    @entries[id] = entry
    if @just_paused.has(id) { @doubt_pause(id) }
  }

  @doubt_removals()
}

// A pause takes effect at once, so one that was agreed to and doesn't show isn't waited for.
fn Ledger.doubt_pause(edit self, id: Text) {
  @just_paused.swap_remove(id)
  @pause_failures[id] = Failure { why: "the service agreed, but doesn't show it", may_pass: false }
}

// A removal that was agreed to may not have been done.
fn Ledger.doubt_removals(edit self) {
  for id in @to_take_down() {
    if @taken_down.swap_remove(id) is none { continue }
    @remarks[id] = :removal_ignored
  }
}

// ## Pauses and samples

pub fn Ledger.note_pause(edit self, id: Text, answer: Answer<()>) {
  @has_unread_changes = true
  if answer is :failed(failure) {
    @pause_failures[id] = failure
    return
  }

  sent = @pause_for(id)
  @entries.get_or_insert(id, CatalogEntry {}).paused = sent
  @just_paused.add(id)
  @pause_failures.swap_remove(id)
}

pub fn Ledger.note_pricing(edit self, id: Text, take pricing: Pricing) { @pricings[id] = pricing }

// ## Removals

pub fn Ledger.note_removal(edit self, id: Text, answer: Answer<Removal>, now: MonotonicTime) {
  @has_unread_changes = true
  if answer is not :ok(:settled) { @loose_removals[id] = now }
  if answer is :failed(failure) {
    if not failure.may_pass { @refused_removals.add(id) }
    @remarks[id] = :removal_failed(failure)
    return
  }

  entry = @entries.swap_remove(id) else panic("only entries are taken down")
  @taken_down[id] = entry.name(id)
  if @fault(id, entry) is some(fault) { @remarks[id] = :taken_down(fault) }

  // What only lacked a pause goes back up once it can have one.
  if @pause_failures.get(id)?.may_pass == true and @lasting_fault(id, entry) is none {
    @uploads_to_retry.add(id)
  }
}

// Forgets the removals that are too old to land now.
pub fn Ledger.note_time(edit self, now: MonotonicTime) {
  @loose_removals.retain((_, tried) => now - tried < settling_time)
}

// ## Uploads

// This comes before the call, so as not to hide a removal that's made before its answer is noted.
pub fn Ledger.note_uploading(edit self, id: Text) {
  @uploads_to_retry.swap_remove(id)
  @remarks.swap_remove(id)
}

// If a wrong version was being taken down meanwhile, that removal may have landed second. The next
// reading will tell.
pub fn Ledger.note_uploaded(edit self, id: Text, raced_removal: Bool) {
  @uploaded += 1
  if raced_removal and not @refused_removals.has(id) { @uploads_to_retry.add(id) }
}

pub fn Ledger.note_not_uploaded(edit self, id: Text, failure: Failure) {
  if failure.may_pass { @uploads_to_retry.add(id) }
  @remarks[id] = :upload_failed(failure)
}

// An upload wasn't made, for want of its pause. It's tried again if what's in the way may pass.
pub fn Ledger.note_held_back(edit self, id: Text) {
  failure = @pause_failures.get(id)
  stays_wrong = @refused_removals.has(id) or @pricings.get(id) is some(:wrong(_))
  may_pass = failure?.may_pass else (not stays_wrong)
  if may_pass { @uploads_to_retry.add(id) } else { @uploads_to_retry.swap_remove(id) }
  _ = @remarks.get_or_insert(id, :held_back(failure))
}
