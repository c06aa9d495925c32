// What one run knows about one service, and what follows from that. It makes no calls.
import ./calls { Answer, Failure, put_off }
import ./listing { Listing }
import ./menu { Order }
import ./pause { Pause }
import ./service_api { CatalogEntry, Held }
import ./stock { Item, Stock }
import ./turns { Step, Turns }

const off_menu = "it isn't on the menu in this form"
const sells_sold_out = "it could still sell something sold out"

pub data Ledger {
  can_pause: Bool,
  shortages: Map<Text, Pause>,               // by name, what's sold out of each listing
  wanted: Map<Text, Item>,                   // by id, as are the other maps
  entries: Map<Text, CatalogEntry> = Map(),  // as last read, but for the removals and pauses since
  failures: Map<Text, Text> = Map(),         // what last went wrong with each
  pricings: Map<Text, Pricing> = Map(),
  pause_failures: Map<Text, Failure> = Map(),  // why each doesn't have the pause that it should
  just_paused: Set<Text> = Set(),  // the ids whose new pause hasn't been read back
  loose_removals: Map<Text, MonotonicTime> = Map(),  // when a try was made that may yet land
  stuck: Set<Text> = Set(),  // the ids that it refused to take down
  unsent: Set<Text> = Set(),  // the ids whose upload is worth trying again
  turns: Map<Step, Turns> = Map.of(Step.all, step => (step, Turns())),
  has_unread_changes: Bool = false,  // a pause or a removal since a reading was last tried
  unknown_because: Text? = none,     // set if the entries couldn't be read back
  uploaded: Int = 0,
  taken_down: Map<Text, Text> = Map(),  // the name of each that has gone
}

// How a listing's sample orders came out. `right` holds the version that was on sale at the time,
// and its pause.
pub type Pricing = right(Held, Pause) | wrong(Text) | unanswered(Failure)

pub fn Ledger.new(stock: Stock) -> Ledger {
  Ledger {
    can_pause: stock.can_pause,
    shortages: stock.shortages,
    wanted: Map.of(stock.items, item => (item.offer.listing.id(), item)),
  }
}

// Whether the service holds, on sale or in review, what the menu doesn't say, has priced it wrong,
// or hasn't paused what's sold out.
pub spec fn Ledger.is_wrong(self, id: Text, entry: CatalogEntry) -> Bool {
  item = @wanted.get(id) else return true
  @pricings.get(id) is some(:wrong(_))
    or departs_from(item.offer.listing, entry.on_sale)
    or departs_from(item.offer.listing, entry.in_review)
    or (entry.can_be_sold() and not entry.paused.covers(item.pause))
}

spec fn departs_from(wanted: Listing, held: Held) -> Bool {
  held is :unreadable
    or (held is :listing(shown)
      and (shown.name != wanted.name
        or shown.price != wanted.price
        or shown.allergy_notes != wanted.allergy_notes
        or shown.hours != wanted.hours
        or shown.choices != wanted.choices))
}

// Returns why an entry mustn't stay on the service, or none if it may.
pub fn Ledger.fault(self, id: Text, entry: CatalogEntry) -> Text? {
  claim (result is not none) == @is_wrong(id, entry)

  if @lasting_fault(id, entry) is some(fault) { return fault }
  if not entry.can_be_sold() or entry.paused.covers(@pause_for(id)) { return none }

  failure = @pause_failures.get(id) else return sells_sold_out
  "{sells_sold_out}, and pausing failed: {failure.why}"
}

// Returns a fault that no pause would mend.
fn Ledger.lasting_fault(self, id: Text, entry: CatalogEntry) -> Text? {
  item = @wanted.get(id) else return @why_unwanted(entry)
  if @pricings.get(id) is some(:wrong(mistake)) { return mistake }

  difference(item.offer.listing, entry.on_sale) else difference(item.offer.listing, entry.in_review)
}

fn Ledger.why_unwanted(self, entry: CatalogEntry) -> Text {
  for held in [entry.on_sale, entry.in_review] {
    :listing(shown) = held else continue
    short = @shortages.get(shown.name) else continue
    names = shown.choices.flat_map(choice => choice.options.map(option => option.name))
    needed = Pause { ..short, options: short.options.filter(name => names.has(name)) }
    if not entry.paused.covers(needed) { return sells_sold_out }
  }

  off_menu
}

fn difference(wanted: Listing, held: Held) -> Text? {
  match held {
    :nothing => none
    :unreadable => "it can't be read back"
    :listing(shown) => {
      if shown.terms() == wanted.terms() { return none }
      if shown.allergy_notes != wanted.allergy_notes { return "its allergy note was changed" }
      if shown.price != wanted.price { return "its price was changed" }
      "its name, hours or options were changed"
    }
  }
}

pub fn Ledger.pause_for(self, id: Text) -> Pause { @wanted.get(id)?.pause else Pause {} }

fn Ledger.has_right_pause(self, id: Text) -> Bool {
  shown = @entries.get(id)?.paused else Pause {}
  shown.covers(@pause_for(id)) and @pause_for(id).covers(shown)
}

// Whether to send an id its pause, which lifts any other.
pub fn Ledger.is_pause_due(self, id: Text) -> Bool {
  claim if result { @can_pause }

  // A listing that's no longer wanted may have something sold out, which only its pause holds back.
  claim if not @wanted.has(id) and @entries.get(id) is some(entry) and entry.can_be_sold() {
    not result
  }

  if not @can_pause or @has_right_pause(id) { return false }
  if @pause_failures.get(id) is some(failure) and not failure.may_pass { return false }
  entry = @entries.get(id) else return true
  not entry.can_be_sold() or @lasting_fault(id, entry) is none
}

// Whether its pause is still to have its turn.
pub fn Ledger.awaits_pause(self, id: Text) -> Bool {
  @is_pause_due(id) and not @pause_failures.has(id)
}

// A listing with something sold out waits until its pause has been read back. Nor is it sent while
// its id is being taken down, or while a removal may still land late, since that takes the pause
// with it.
pub fn Ledger.may_upload(self, id: Text) -> Bool {
  claim if result and @wanted.get(id) is some(item) {
    every order: Order {
      if item.pause.refuses(order) {
        @unknown_because is none and @entries.get(id) is some(entry) and entry.paused.refuses(order)
      }
    }
  }

  if @pause_for(id).is_empty() { return true }
  @unknown_because is none
    and @entries.get(id) is some(entry)
    and entry.paused.covers(@pause_for(id))
    and @fault(id, entry) is none
    and not @loose_removals.has(id)
}

pub fn Ledger.to_take_down(self) -> List<Text> {
  claim every id, entry in @entries { result.has(id) == @is_wrong(id, entry) }

  @entries.keys().filter(id => @fault(id, @entries[id]) is not none)
}

pub fn Ledger.to_upload(self) -> List<Text> {
  // What's missing or reworded is sent unless it was rejected, and what's already there isn't.
  claim every id, item in @wanted {
    if @entries.get(id) is some(entry) {
      sent = Held.listing(item.offer.listing)
      if entry.in_review == sent or (entry.in_review is :nothing and entry.on_sale == sent) {
        not result.has(id)
      } else if entry.on_sale != sent and entry.rejected?.listing != sent {
        result.has(id)
      }
    } else {
      result.has(id)
    }
  }

  @wanted.keys().filter(id => {
    entry = @entries.get(id) else return true
    sent = Held.listing(@wanted[id].offer.listing)
    if entry.in_review is not :nothing { return entry.in_review != sent }

    // Sending a rejected listing again would only get it rejected again.
    entry.on_sale != sent and entry.rejected?.listing != sent
  })
}

// Whether a version is on sale that hasn't been seen to be priced right.
fn Ledger.is_unpriced(self, id: Text, entry: CatalogEntry) -> Bool {
  entry.on_sale is not :nothing and @pricings.get(id) != :right(entry.on_sale, entry.paused)
}

// The listings that are on sale and look right, but haven't yet been priced.
pub fn Ledger.to_price(self) -> List<Text> {
  @entries.filter_map((id, entry) => {
    is_due = @is_unpriced(id, entry) and @fault(id, entry) is none
    if is_due { id } else { none }
  })
}

// Says what's still worth waiting for. An entry whose pause, removal or pricing was refused isn't.
pub fn Ledger.awaited(self) -> Text? {
  if @unknown_because is not none { return "an answer" }

  count = @unsent.size + @entries.count((id, entry) => {
    if @unsent.has(id) { return false }
    if @is_pause_due(id) { return true }
    if @fault(id, entry) is not none { return not @stuck.has(id) }
    was_refused = @pricings.get(id) is some(:unanswered(failure)) and not failure.may_pass
    entry.in_review is not :nothing or (@is_unpriced(id, entry) and not was_refused)
  })

  if count == 0 { none } else { count.with_noun("listing", "listings") }
}

pub fn Ledger.note_read(edit self, take entries: Map<Text, CatalogEntry>) {
  @entries = entries
  @unknown_because = none

  // An upload that went unanswered may have arrived all the same.
  due = Set.of(@to_upload())
  @unsent.retain(id => due.has(id))

  for id in @just_paused.keys() { @doubt_pause(id) }
  for id in @pause_failures.keys() {
    if @has_right_pause(id) { @pause_failures.swap_remove(id) }
  }

  @doubt_removals()
}

// Takes from a reading just what's wrong, or was, since the calls that are under way may have
// overtaken the rest.
pub fn Ledger.note_faults(edit self, read: Map<Text, CatalogEntry>) {
  for id in @to_take_down() {
    if read.get(id) is some(entry) { @entries[id] = entry } else { @entries.swap_remove(id) }
  }

  for id, entry in read {
    if @fault(id, entry) is none { continue }
    @entries[id] = entry
    if @just_paused.has(id) { @doubt_pause(id) }
  }

  @doubt_removals()
}

// A pause takes effect at once, so one that was agreed to and doesn't show isn't waited for.
fn Ledger.doubt_pause(edit self, id: Text) {
  @just_paused.swap_remove(id)
  @pause_failures[id] = Failure { why: "the service agreed, but doesn't show it", may_pass: false }
}

// A removal that was agreed to may not have been done.
fn Ledger.doubt_removals(edit self) {
  for id in @to_take_down() {
    if @taken_down.swap_remove(id) is none { continue }
    @failures[id] = "the service agreed to take it down, but still has it"
  }
}

pub fn Ledger.note_not_taken_down(edit self, id: Text, failure: Failure) {
  if not failure.may_pass { @stuck.add(id) }
  @failures[id] = "taking it down failed: {failure.why}"
}

pub fn Ledger.note_paused(edit self, id: Text) {
  sent = @pause_for(id)
  @entries.get_or_insert(id, CatalogEntry {}).paused = sent
  @just_paused.add(id)
  @pause_failures.swap_remove(id)
}

// A pause that was put off counts as having failed only if one of its own dish's went unanswered.
pub fn Ledger.note_not_paused(edit self, id: Text, failure: Failure) {
  if failure == put_off and not @turns[:pause].silences().has(@dish_of(id)) { return }
  @pause_failures[id] = failure
}

// An upload was put off for want of its pause. It's tried again if what's in the way may pass.
pub fn Ledger.note_held_back(edit self, id: Text) {
  failure = @pause_failures.get(id) else Failure {
    why: "it couldn't be confirmed",
    may_pass: not @stuck.has(id) and @pricings.get(id) is not some(:wrong(_)),
  }

  if failure.may_pass { @unsent.add(id) } else { @unsent.swap_remove(id) }
  _ = @failures.get_or_insert(id, "it wasn't uploaded, as pausing failed: {failure.why}")
}

// This comes before the call, so as not to hide a removal that's made before its answer is noted.
pub fn Ledger.note_uploading(edit self, id: Text) {
  @unsent.swap_remove(id)
  @failures.swap_remove(id)
}

pub fn Ledger.note_not_uploaded(edit self, id: Text, failure: Failure) {
  if failure.may_pass { @unsent.add(id) }
  @failures[id] = "the upload wasn't confirmed: {failure.why}"
}

pub fn Ledger.note_taken_down(edit self, id: Text) {
  entry = @entries.swap_remove(id) else panic("only entries are taken down")
  @taken_down[id] = name_of(id, entry)
  if @fault(id, entry) is some(fault) { @failures[id] = "it was taken down, as {fault}" }

  // What only lacked a pause goes back up once it can have one.
  if @pause_failures.get(id)?.may_pass == true and @lasting_fault(id, entry) is none {
    @unsent.add(id)
  }
}

// The names that were taken down and aren't wanted in any form.
pub fn Ledger.dropped(self) -> List<Text> {
  wanted = Set.of(@wanted.map((_, item) => item.offer.listing.name))
  Set.of(@taken_down.values()).difference(wanted).keys()
}

fn name_of(id: Text, entry: CatalogEntry) -> Text {
  for held in [entry.on_sale, entry.in_review, entry.rejected?.listing else :nothing] {
    if held is :listing(listing) { return listing.name }
  }

  "listing {id}"
}

// ## Taking turns

pub fn Ledger.in_turn(self, step: Step, ids: [Text]) -> List<Text> {
  claim every id in result { ids.has(id) } and every id in ids { result.has(id) }

  @turns[step].in_order(ids, id => @dish_of(id))
}

// Returns the answer to go by. For a call that was put off, that's how it went at its last turn.
pub fn Ledger.note_turn<T: Owned>(
  edit self,
  step: Step,
  id: Text,
  take answer: Answer<T>,
) -> Answer<T> {
  dish = @dish_of(id)
  edit turns = @turns[step]
  match answer {
    :ok(_) => turns.note_success(id)
    :failed(failure) if failure == put_off => return :failed(turns.last_failure(id) else put_off)
    :failed(failure) => turns.note_failure(id, dish, failure)
  }

  answer
}

// All that's known of a listing that's no longer wanted is its name, as in "Pizza (Large)".
fn Ledger.dish_of(self, id: Text) -> Text {
  if @wanted.get(id) is some(item) { return item.offer.dish.name }
  if @entries.get(id) is some(entry) { name_of(id, entry).cut_text(" (").0 } else { id }
}

// ## Where each listing stands

pub table State   | label: Str {
  wrong           | "WRONG and not taken down"
  unchecked       | "on sale but unchecked"
  pause_unchecked | "paused but unchecked"
  still_paused    | "still paused"
  missing         | "not listed"
  rejected        | "rejected"
  in_review       | "in review"
  paused          | "paused"
  live            | "live"
}

pub data Standing { name: Text, state: State, detail: Text? = none }

pub fn Ledger.standings(self) -> List<Standing> {
  // Whatever is wrong, and can still be sold, gets a warning.
  claim every id, entry in @entries {
    if @is_wrong(id, entry) and entry.can_be_sold() {
      any standing in result { standing.state is :wrong }
    }
  }

  claim every id, item in @wanted {
    any standing in result {
      standing.name == item.offer.listing.name
        and (standing.state is not :live or @is_live(id))
        and (standing.state is not :paused or @is_in_order(id))
    }
  }

  // Nor is there a second line that calls it live.
  claim every standing in result {
    if standing.state is :live {
      any id, item in @wanted { standing.name == item.offer.listing.name and @is_live(id) }
    }
  }

  strays = @entries.filter_map((id, entry) => {
    if @wanted.has(id) { return none }
    name = name_of(id, entry)
    if entry.can_be_sold() {
      return Standing { name, state: :wrong, detail: @with_failure(id, @why_unwanted(entry)) }
    }

    if entry.paused.is_empty() { return none }
    Standing { name, state: :still_paused, detail: @why_still_paused(id) }
  })

  strays + @wanted.map((id, item) => {
    (state, detail) = @state_of(id, item.offer.listing)
    Standing { name: item.offer.listing.name, state, detail }
  })
}

// Whether it's approved on the right terms, with just what's sold out paused, and the samples of
// that very version and pause were right.
pub spec fn Ledger.is_in_order(self, id: Text) -> Bool {
  @entries.get(id) is some(entry)
    and entry.on_sale is :listing(_)
    and not @is_wrong(id, entry)
    and @pause_for(id).covers(entry.paused)
    and @pricings.get(id) == :right(entry.on_sale, entry.paused)
}

pub spec fn Ledger.is_live(self, id: Text) -> Bool {
  @is_in_order(id) and @entries.get(id) is some(entry) and not entry.paused.listing
}

fn Ledger.state_of(self, id: Text, wanted: Listing) -> (State, Text?) {
  // A listing is only called live if it's on sale on the right terms, and its samples were right.
  claim if result.0 is :live {
    @entries.get(id) is some(entry)
      and entry.on_sale is :listing(shown)
      and @wanted.get(id) is some(item)
      and shown.terms() == item.offer.listing.terms()
      and @pricings.get(id) == :right(entry.on_sale, entry.paused)
  }

  claim result.0 is not :live or @is_live(id)
  claim result.0 is not :paused or @is_in_order(id)
  claim if @entries.get(id) is some(entry) and @is_wrong(id, entry) { result.0 is :wrong }

  why_missing = @failures.get(id) else "the service doesn't show it"
  entry = @entries.get(id) else return (:missing, why_missing)
  if @fault(id, entry) is some(fault) { return (:wrong, @with_failure(id, fault)) }
  if entry.can_be_sold() and not @has_right_pause(id) {
    return (:still_paused, @why_still_paused(id))
  }

  is_paused = entry.paused.listing
  if @is_unpriced(id, entry) {
    return (
      if is_paused { :pause_unchecked } else { :unchecked },
      if @pricings.get(id) is some(:unanswered(failure)) { failure.why } else { none },
    )
  }

  approved: State = if is_paused { :paused } else { :live }
  if entry.on_sale == :listing(wanted) { return (approved, none) }

  // What's on sale by now has the right terms, and can differ only in its wording.
  has_old_wording = entry.on_sale is not :nothing
  note: Text? = if has_old_wording and not is_paused {
    "still on sale with its old wording"
  } else {
    none
  }

  if entry.in_review is not :nothing { return (:in_review, note) }

  // A rejection that doesn't say what was rejected is taken to be of this version.
  if entry.rejected is some(rejection)
      and (rejection.listing == :listing(wanted) or rejection.listing is :nothing) {
    return (
      :rejected,
      if note is some(more) { "{rejection.reason} ({more})" } else { rejection.reason },
    )
  }

  if has_old_wording {
    (approved, @with_failure(id, "its wording isn't the menu's"))
  } else if entry.rejected is some(rejection) {
    (:missing, @with_failure(id, "another version of it was rejected: {rejection.reason}"))
  } else {
    (:missing, why_missing)
  }
}

fn Ledger.why_still_paused(self, id: Text) -> Text {
  detail = "its pause should be lifted"
  if not @can_pause {
    return "{detail}, by hand, since this service's `pauses` is nothing"
  }

  if @pause_failures.get(id) is some(failure) {
    "{detail}, and that failed: {failure.why}"
  } else {
    detail
  }
}

fn Ledger.with_failure(self, id: Text, detail: Str) -> Text {
  if @failures.get(id) is some(failure) { "{detail} ({failure})" } else { detail }
}
