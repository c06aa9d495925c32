// What one run knows about one service, and what follows from that. It makes no calls.
import ./calls { Answer, Failure, put_off }
import ./listing { Listing }
import ./menu { Order }
import ./pause { Pause }
import ./service_api { CatalogEntry, Held }
import ./stock { Item, Stock }
import ./turns { Step, Turns }

pub data Ledger {
  can_pause: Bool,
  shortages: Map<Text, Pause>,               // by name, what's sold out of each listing
  wanted: Map<Text, Item>,                   // by id, as are the other maps
  entries: Map<Text, CatalogEntry> = Map(),  // as last read, but for the removals and pauses since
  remarks: Map<Text, Remark> = Map(),        // what last went wrong with each
  pricings: Map<Text, Pricing> = Map(),
  pause_failures: Map<Text, Failure> = Map(),  // why each doesn't have the pause that it should
  just_paused: Set<Text> = Set(),  // the ids whose new pause hasn't been read back
  loose_removals: Map<Text, MonotonicTime> = Map(),  // when a try was made that may yet land
  stuck: Set<Text> = Set(),  // the ids that it refused to take down
  unsent: Set<Text> = Set(),  // the ids whose upload is worth trying again
  turns: Map<Step, Turns> = Map.of(Step.all, step => (step, Turns())),
  has_unread_changes: Bool = false,  // a pause or a removal since a reading was last tried
  unknown_because: Text? = none,     // set if the entries couldn't be read back
  uploaded: Int = 0,
  taken_down: Map<Text, Text> = Map(),  // the name of each that has gone
}

// How a listing's sample orders came out. `right` holds the version that was on sale at the time,
// and its pause.
pub type Pricing = right(Held, Pause) | wrong(Text) | unanswered(Failure)

// Why an entry mustn't stay on the service.
pub type Fault =
  | off_menu
  | sells_sold_out(pause_failure: Failure?)
  | wrong_sample(mistake: Text)
  | unreadable
  | changed_note
  | changed_price
  | changed_terms

// What last went wrong with a listing's upload or removal.
pub type Remark =
  | upload_failed(Failure)
  | held_back(pause_failure: Failure?)
  | taken_down(Fault)
  | removal_failed(Failure)
  | removal_ignored

pub fn Ledger.new(stock: Stock) -> Ledger {
  Ledger {
    can_pause: stock.can_pause,
    shortages: stock.shortages,
    wanted: Map.of(stock.items, item => (item.offer.listing.id(), item)),
  }
}

// Whether the service holds, on sale or in review, what the menu doesn't say, has priced it wrong,
// or hasn't paused what's sold out.
pub spec fn Ledger.is_wrong(self, id: Text, entry: CatalogEntry) -> Bool {
  item = @wanted.get(id) else return true
  @pricings.get(id) is some(:wrong(_))
    or departs_from(item.offer.listing, entry.on_sale)
    or departs_from(item.offer.listing, entry.in_review)
    or (entry.can_be_sold() and not entry.paused.covers(item.pause))
}

// Whether it's approved on the right terms, with just what's sold out paused, and the samples of
// that very version and pause were right.
pub spec fn Ledger.is_in_order(self, id: Text) -> Bool {
  @entries.get(id) is some(entry)
    and entry.on_sale is :listing(_)
    and not @is_wrong(id, entry)
    and @pause_for(id).covers(entry.paused)
    and @pricings.get(id) == :right(entry.on_sale, entry.paused)
}

pub spec fn Ledger.is_live(self, id: Text) -> Bool {
  @is_in_order(id) and @entries.get(id) is some(entry) and not entry.paused.listing
}

spec fn departs_from(wanted: Listing, held: Held) -> Bool {
  held is :unreadable
    or (held is :listing(shown)
      and (shown.name != wanted.name
        or shown.price != wanted.price
        or shown.allergy_notes != wanted.allergy_notes
        or shown.hours != wanted.hours
        or shown.choices != wanted.choices))
}

// Returns none if the entry may stay.
pub fn Ledger.fault(self, id: Text, entry: CatalogEntry) -> Fault? {
  claim (result is not none) == @is_wrong(id, entry)

  if @lasting_fault(id, entry) is some(fault) { return fault }
  if not entry.can_be_sold() or entry.paused.covers(@pause_for(id)) { return none }
  :sells_sold_out(@pause_failures.get(id))
}

// Returns a fault that no pause would mend.
fn Ledger.lasting_fault(self, id: Text, entry: CatalogEntry) -> Fault? {
  item = @wanted.get(id) else return @why_unwanted(entry)
  if @pricings.get(id) is some(:wrong(mistake)) { return :wrong_sample(mistake) }

  difference(item.offer.listing, entry.on_sale) else difference(item.offer.listing, entry.in_review)
}

pub fn Ledger.why_unwanted(self, entry: CatalogEntry) -> Fault {
  for held in [entry.on_sale, entry.in_review] {
    :listing(shown) = held else continue
    short = @shortages.get(shown.name) else continue
    names = shown.choices.flat_map(choice => choice.options.map(option => option.name))
    needed = Pause { ..short, options: short.options.filter(name => names.has(name)) }
    if not entry.paused.covers(needed) { return :sells_sold_out(none) }
  }

  :off_menu
}

fn difference(wanted: Listing, held: Held) -> Fault? {
  match held {
    :nothing => none
    :unreadable => :unreadable
    :listing(shown) => {
      if shown.terms() == wanted.terms() { return none }
      if shown.allergy_notes != wanted.allergy_notes { return :changed_note }
      if shown.price != wanted.price { return :changed_price }
      :changed_terms
    }
  }
}

pub fn Ledger.pause_for(self, id: Text) -> Pause { @wanted.get(id)?.pause else Pause {} }

pub fn Ledger.has_right_pause(self, id: Text) -> Bool {
  shown = @entries.get(id)?.paused else Pause {}
  shown.covers(@pause_for(id)) and @pause_for(id).covers(shown)
}

// Whether to send an id its pause, which lifts any other.
pub fn Ledger.is_pause_due(self, id: Text) -> Bool {
  claim if result { @can_pause }

  // A listing that's no longer wanted may have something sold out, which only its pause holds back.
  claim if not @wanted.has(id) and @entries.get(id) is some(entry) and entry.can_be_sold() {
    not result
  }

  if not @can_pause or @has_right_pause(id) { return false }
  if @pause_failures.get(id) is some(failure) and not failure.may_pass { return false }
  entry = @entries.get(id) else return true
  not entry.can_be_sold() or @lasting_fault(id, entry) is none
}

// Whether its pause is still to have its turn.
pub fn Ledger.awaits_pause(self, id: Text) -> Bool {
  @is_pause_due(id) and not @pause_failures.has(id)
}

// A listing with something sold out waits until its pause has been read back. Nor is it sent while
// its id is being taken down, or while a removal may still land late, since that takes the pause
// with it.
pub fn Ledger.may_upload(self, id: Text) -> Bool {
  claim if result and @wanted.get(id) is some(item) {
    every order: Order {
      if item.pause.refuses(order) {
        @unknown_because is none and @entries.get(id) is some(entry) and entry.paused.refuses(order)
      }
    }
  }

  if @pause_for(id).is_empty() { return true }
  @unknown_because is none
    and @entries.get(id) is some(entry)
    and entry.paused.covers(@pause_for(id))
    and @fault(id, entry) is none
    and not @loose_removals.has(id)
}

pub fn Ledger.to_take_down(self) -> List<Text> {
  claim every id, entry in @entries { result.has(id) == @is_wrong(id, entry) }

  @entries.keys().filter(id => @fault(id, @entries[id]) is not none)
}

pub fn Ledger.to_upload(self) -> List<Text> {
  // What's missing or reworded is sent unless it was rejected, and what's already there isn't.
  claim every id, item in @wanted {
    if @entries.get(id) is some(entry) {
      sent = Held.listing(item.offer.listing)
      if entry.in_review == sent or (entry.in_review is :nothing and entry.on_sale == sent) {
        not result.has(id)
      } else if entry.on_sale != sent and entry.rejected?.listing != sent {
        result.has(id)
      }
    } else {
      result.has(id)
    }
  }

  @wanted.keys().filter(id => {
    entry = @entries.get(id) else return true
    sent = Held.listing(@wanted[id].offer.listing)
    if entry.in_review is not :nothing { return entry.in_review != sent }

    // Sending a rejected listing again would only get it rejected again.
    entry.on_sale != sent and entry.rejected?.listing != sent
  })
}

// Whether a version is on sale that hasn't been seen to be priced right.
pub fn Ledger.is_unpriced(self, id: Text, entry: CatalogEntry) -> Bool {
  entry.on_sale is not :nothing and @pricings.get(id) != :right(entry.on_sale, entry.paused)
}

// The listings that are on sale and look right, but haven't yet been priced.
pub fn Ledger.to_price(self) -> List<Text> {
  @entries.filter_map((id, entry) => {
    is_due = @is_unpriced(id, entry) and @fault(id, entry) is none
    if is_due { id } else { none }
  })
}

// Says what's still worth waiting for. An entry whose pause, removal or pricing was refused isn't.
pub fn Ledger.awaited(self) -> Text? {
  if @unknown_because is not none { return "an answer" }

  count = @unsent.size + @entries.count((id, entry) => {
    if @unsent.has(id) { return false }
    if @is_pause_due(id) { return true }
    if @fault(id, entry) is not none { return not @stuck.has(id) }
    was_refused = @pricings.get(id) is some(:unanswered(failure)) and not failure.may_pass
    entry.in_review is not :nothing or (@is_unpriced(id, entry) and not was_refused)
  })

  if count == 0 { none } else { count.with_noun("listing", "listings") }
}

pub fn Ledger.note_read(edit self, take entries: Map<Text, CatalogEntry>) {
  @entries = entries
  @unknown_because = none

  // An upload that went unanswered may have arrived all the same.
  due = Set.of(@to_upload())
  @unsent.retain(id => due.has(id))

  for id in @just_paused.keys() { @doubt_pause(id) }
  for id in @pause_failures.keys() {
    if @has_right_pause(id) { @pause_failures.swap_remove(id) }
  }

  @doubt_removals()
}

// Takes from a reading just what's wrong, or was, since the calls that are under way may have
// overtaken the rest.
pub fn Ledger.note_faults(edit self, read: Map<Text, CatalogEntry>) {
  for id in @to_take_down() {
    if read.get(id) is some(entry) { @entries[id] = entry } else { @entries.swap_remove(id) }
  }

  for id, entry in read {
    if @fault(id, entry) is none { continue }
    @entries[id] = entry
    if @just_paused.has(id) { @doubt_pause(id) }
  }

  @doubt_removals()
}

// A pause takes effect at once, so one that was agreed to and doesn't show isn't waited for.
fn Ledger.doubt_pause(edit self, id: Text) {
  @just_paused.swap_remove(id)
  @pause_failures[id] = Failure { why: "the service agreed, but doesn't show it", may_pass: false }
}

// A removal that was agreed to may not have been done.
fn Ledger.doubt_removals(edit self) {
  for id in @to_take_down() {
    if @taken_down.swap_remove(id) is none { continue }
    @remarks[id] = :removal_ignored
  }
}

pub fn Ledger.note_not_taken_down(edit self, id: Text, failure: Failure) {
  if not failure.may_pass { @stuck.add(id) }
  @remarks[id] = :removal_failed(failure)
}

pub fn Ledger.note_paused(edit self, id: Text) {
  sent = @pause_for(id)
  @entries.get_or_insert(id, CatalogEntry {}).paused = sent
  @just_paused.add(id)
  @pause_failures.swap_remove(id)
}

// A pause that was put off counts as having failed only if one of its own dish's went unanswered.
pub fn Ledger.note_not_paused(edit self, id: Text, failure: Failure) {
  if failure == put_off and not @turns[:pause].silences().has(@dish_of(id)) { return }
  @pause_failures[id] = failure
}

// An upload was put off for want of its pause. It's tried again if what's in the way may pass.
pub fn Ledger.note_held_back(edit self, id: Text) {
  failure = @pause_failures.get(id)
  may_pass =
    failure?.may_pass else (not @stuck.has(id) and @pricings.get(id) is not some(:wrong(_)))
  if may_pass { @unsent.add(id) } else { @unsent.swap_remove(id) }
  _ = @remarks.get_or_insert(id, :held_back(failure))
}

// This comes before the call, so as not to hide a removal that's made before its answer is noted.
pub fn Ledger.note_uploading(edit self, id: Text) {
  @unsent.swap_remove(id)
  @remarks.swap_remove(id)
}

pub fn Ledger.note_not_uploaded(edit self, id: Text, failure: Failure) {
  if failure.may_pass { @unsent.add(id) }
  @remarks[id] = :upload_failed(failure)
}

pub fn Ledger.note_taken_down(edit self, id: Text) {
  entry = @entries.swap_remove(id) else panic("only entries are taken down")
  @taken_down[id] = entry.name(id)
  if @fault(id, entry) is some(fault) { @remarks[id] = :taken_down(fault) }

  // What only lacked a pause goes back up once it can have one.
  if @pause_failures.get(id)?.may_pass == true and @lasting_fault(id, entry) is none {
    @unsent.add(id)
  }
}

// ## Taking turns

pub fn Ledger.in_turn(self, step: Step, ids: [Text]) -> List<Text> {
  claim every id in result { ids.has(id) } and every id in ids { result.has(id) }

  @turns[step].in_order(ids, id => @dish_of(id))
}

// Returns the answer to go by. For a call that was put off, that's how it went at its last turn.
pub fn Ledger.note_turn<T: Owned>(
  edit self,
  step: Step,
  id: Text,
  take answer: Answer<T>,
) -> Answer<T> {
  dish = @dish_of(id)
  edit turns = @turns[step]
  match answer {
    :ok(_) => turns.note_success(id)
    :failed(failure) if failure == put_off => return :failed(turns.last_failure(id) else put_off)
    :failed(failure) => turns.note_failure(id, dish, failure)
  }

  answer
}

// All that's known of a listing that's no longer wanted is its name, as in "Pizza (Large)".
fn Ledger.dish_of(self, id: Text) -> Text {
  if @wanted.get(id) is some(item) { return item.offer.dish.name }
  if @entries.get(id) is some(entry) { entry.name(id).cut_text(" (").0 } else { id }
}
