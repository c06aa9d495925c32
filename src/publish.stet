// Brings one ordering service into line with its translation of the menu.
import error
import tasks
import ./calls { Answer, call_each, calls_at_once, ends_in_silence, put_off }
import ./interlock { Interlock }
import ./ledger { Ledger }
import ./sampling { collect_pricings, finish_sampling, sample_listing }
import ./service_api { Api }
import ./stock { Stock }
import ./turns { Step }
import ./watch { Watch }

// About how long a batch of calls takes if they hang.
const batch_time = 1m

// The lookout leaves a quick step alone. With `poll_interval`, these times keep a wrong listing
// from being on sale for more than 15 s.
const first_look = 1s
const look_interval = 3s

// A pause that the lookout sets has failed if it takes longer than this.
const pause_time_limit = 3s

// How long a step that has ended waits for the lookout to finish what it's doing.
const time_to_finish = 3s

// Whether the lookout is in the middle of taking down or pausing what it has found.
shared port Errand = Flag { set, is_set, changed }

type Flag { is_up: Bool = false, notify: tasks.Notify }

fn Flag.set(edit self, is_up: Bool) {
  @is_up = is_up
  @notify.wake_all()
}

fn Flag.is_set(self) -> Bool { @is_up }
fn Flag.changed(self) -> tasks.Notify { @notify }

type Upload = sent | held_back

// Waits up to `wait` for reviews, and tells `announce` what it's waiting for.
pub fn publish(
  api: Api,
  stock: Stock,
  currency: Str,
  wait: Duration,
  watch: Watch,
  announce: fn(Str),
) -> Ledger {
  claim never uses Api.upload except [upload]

  var ledger = Ledger(stock)
  if not read_back(api, edit ledger) { return ledger }

  // A listing that can sell something sold out is only taken down if it can't be paused.
  set_pauses(api, watch, edit ledger, ledger.entries.keys())

  // What's out of date goes before any upload. It mustn't be sold during a review, and it takes up
  // room.
  take_down_faulty(api, edit ledger, can_wait: true)
  pause_and_upload(api, watch, edit ledger, ledger.to_upload())

  started = Clock.monotonic()
  var announced = "", can_wait = true
  loop {
    // Each listing is checked as soon as it's on sale, so that a wrong one isn't there for long.
    if read_back(api, edit ledger) {
      set_pauses(api, watch, edit ledger, ledger.entries.keys())
      price_samples(api, watch, edit ledger, currency)
      time_to_remove = if ledger.turns[:removal].silences().is_empty() { 0s } else { batch_time }
      can_wait = Clock.monotonic() - started + time_to_remove < wait
      take_down_faulty(api, edit ledger, can_wait)
      if ledger.has_unread_changes { _ = read_back(api, edit ledger) }
    }

    awaited = ledger.awaited() else return ledger
    time_left = wait - (Clock.monotonic() - started)
    if tasks.is_canceled() { return ledger }
    if time_left <= 0s { break }

    if awaited != announced { announce(awaited) }
    announced = awaited
    if not watch.sleep_until_next_poll(time_left) { return ledger }

    // Failed pauses, removals and samples come round again above. Failed uploads have to be sent
    // anew.
    if ledger.unknown_because is none {
      pause_and_upload(api, watch, edit ledger, ledger.uploads_to_retry.keys())
    }
  }

  // The wait may have run out just after something sold out was left to have its pause.
  is_any_left = ledger.to_take_down().any(id => ledger.awaits_pause(id))
  if can_wait and is_any_left and ledger.unknown_because is none {
    take_down_faulty(api, edit ledger, can_wait: false)
    _ = read_back(api, edit ledger)
  }

  ledger
}

// Finds out where each listing stands, and changes nothing.
pub fn look(api: Api, stock: Stock, currency: Str) -> Ledger {
  var ledger = Ledger(stock)
  if not read_back(api, edit ledger) { return ledger }

  answers = take_turns(edit ledger, :sample, ledger.to_price(), (known, id) => {
    sample_listing(api, known, id, currency)
  })

  finish_sampling(edit ledger, answers)
  ledger
}

// Returns whether the service answered.
fn read_back(api: Api, edit ledger: Ledger) -> Bool {
  entries = api.entries() catch e {
    ledger.note_not_read(e.operator_message())
    return false
  }

  ledger.note_read(entries)
  true
}

// Makes a step's call for each id, in turn, and returns them with their answers.
fn take_turns<T: Owned>(
  edit ledger: Ledger,
  step: Step,
  due: [Text],
  call: concurrent fn(Ledger, Text) -> T fails error.Error,
) -> List<(Text, Answer<T>)> {
  ids = ledger.in_turn(step, due)
  answers = call_each(ids, id => call(ledger, id))
  note_turns(edit ledger, step, ids, answers)
}

fn note_turns<T: Owned>(
  edit ledger: Ledger,
  step: Step,
  ids: [Text],
  take answers: List<Answer<T>>,
) -> List<(Text, Answer<T>)> {
  var noted = List<(Text, Answer<T>)>()
  for at, answer in take answers {
    noted.push((ids[at], ledger.note_turn(step, ids[at], answer)))
  }

  noted
}

// Like `take_turns`, but however long the calls take, whatever is wrong is taken down meanwhile.
// The calls go by the ledger as it was at the start, and ask the Interlock what has been taken
// down since.
fn take_turns_with_lookout<T: Owned>(
  api: Api,
  watch: Watch,
  edit ledger: Ledger,
  step: Step,
  due: [Text],
  call: concurrent fn(Ledger, Text) -> T fails error.Error,
) -> List<(Text, Answer<T>)> {
  if due.is_empty() { return [] }

  ids = ledger.in_turn(step, due)
  known = copy ledger
  being_paused = if step is :pause { Set.of(ids) } else { Set() }
  Interlock.begin_step()
  with Errand = Flag { notify: tasks.Notify.new() } {
    (_, answers) = tasks.race(
      () => keep_lookout(api, watch, edit ledger, being_paused),
      () => {
        answered = call_each(ids, id => call(known, id))
        if not ends_in_silence(answered) { let_lookout_finish() }
        answered
      },
    )

    note_turns(edit ledger, step, ids, answers)
  }
}

// The end of a step cancels the lookout. A removal that's cut short counts as one that may land
// late, which can hold an upload back for a minute, so it's worth a short wait. That's only so
// while the service is answering.
fn let_lookout_finish() {
  _ = Errand.changed().wait_until(time_to_finish, () => not Errand.is_set())
}

// It also ends the step, by returning, once one of the owner's files has changed.
fn keep_lookout(api: Api, watch: Watch, edit ledger: Ledger, being_paused: Set<Text>) {
  var interval = first_look
  while tasks.sleep(interval) is :woke and not watch.has_changed() {
    interval = look_interval

    // If the service stays silent, the reading that follows the step will say so.
    entries = api.entries() catch _ { continue }
    collect_pricings(edit ledger)
    ledger.note_faults(entries)

    Errand.set(true)
    take_down_faulty(api, edit ledger, can_wait: true)
    unpaused =
      ledger.to_take_down().filter(id => ledger.awaits_pause(id) and not being_paused.has(id))
    pause_quickly(api, edit ledger, unpaused)
    Errand.set(false)
  }
}

// The lookout can't wait long, so it tries one batch, and a slow pause counts as a failed one.
fn pause_quickly(api: Api, edit ledger: Ledger, due: [Text]) {
  ids = ledger.in_turn(:pause, due)
  answers = take_turns(edit ledger, :pause, ids.first_items(calls_at_once), (known, id) => {
    tasks.limit_waits(pause_time_limit, () => api.set_pause(id, known.pause_for(id)))
  })

  note_pauses(edit ledger, answers)
}

// Sets or lifts the pause of each of these that needs it, and then reads back what came of that.
fn set_pauses(api: Api, watch: Watch, edit ledger: Ledger, among: [Text]) {
  claim before Api.set_pause(_, _, _) { (old ledger).can_pause }

  ids = among.filter(id => ledger.is_pause_due(id))
  if ids.is_empty() { return }

  answers = take_turns_with_lookout(api, watch, edit ledger, :pause, ids, (known, id) => {
    if not Interlock.was_removed(id) { api.set_pause(id, known.pause_for(id)) }
  })

  note_pauses(edit ledger, answers.filter(((id, _)) => not Interlock.was_removed(id)))
  _ = read_back(api, edit ledger)
}

// A pause that was put off counts as having failed only if one of its own dish's went unanswered.
fn note_pauses(edit ledger: Ledger, answers: [(Text, Answer<()>)]) {
  silences = ledger.turns[:pause].silences()
  for (id, answer) in answers {
    if answer == :failed(put_off) and not silences.has(ledger.dish_of(id)) { continue }
    ledger.note_pause(id, answer)
  }
}

// While the run `can_wait`, this spares a listing whose pause is still to have its turn.
fn take_down_faulty(api: Api, edit ledger: Ledger, can_wait: Bool) {
  var ids = List<Text>()
  for id in ledger.to_take_down() {
    if not (can_wait and ledger.awaits_pause(id)) and Interlock.begin_removal(id) { ids.push(id) }
  }

  for (id, answer) in take_turns(edit ledger, :removal, ids, (_, id) => api.take_down(id)) {
    ledger.note_removal(id, answer, Clock.monotonic())
  }
}

// A review may end at any moment, so a listing's pause has to be there before it is.
fn pause_and_upload(api: Api, watch: Watch, edit ledger: Ledger, due: [Text]) {
  claim before Api.set_pause(_, _, _) { (old ledger).can_pause }

  ledger.note_time(Clock.monotonic())
  set_pauses(api, watch, edit ledger, due.filter(id => not ledger.may_upload(id)))
  upload(api, watch, edit ledger, due)
}

fn upload(api: Api, watch: Watch, edit ledger: Ledger, due: [Text]) {
  claim before Api.set_pause(_, _, _) { (old ledger).can_pause }
  claim before Api.upload(_, offer) {
    any id, item in (old ledger).wanted {
      item.offer.listing == offer.listing and (old ledger).may_upload(id)
    }
  }

  ids = due.filter(id => ledger.may_upload(id))
  held_back = due.filter(id => not ledger.may_upload(id))
  were_wrong = Set.of(ledger.to_take_down())
  for id in ids { ledger.note_uploading(id) }
  answers = take_turns_with_lookout(api, watch, edit ledger, :upload, ids, (known, id) => {
    item = known.wanted[id]
    if not item.pause.is_empty() and not Interlock.begin_upload(id) { return Upload.held_back }
    api.upload(item.offer) catch e {
      Interlock.end_upload(id)
      fail e
    }

    Interlock.end_upload(id)
    Upload.sent
  })

  for (id, answer) in answers {
    match answer {
      :ok(:sent) =>
        ledger.note_uploaded(id, raced_removal: were_wrong.has(id) and Interlock.was_removed(id))
      :ok(:held_back) => ledger.note_held_back(id)
      :failed(failure) => ledger.note_not_uploaded(id, failure)
    }
  }

  for id in held_back { ledger.note_held_back(id) }
}

fn price_samples(api: Api, watch: Watch, edit ledger: Ledger, currency: Str) {
  claim before Api.set_pause(_, _, _) { (old ledger).can_pause }

  due = ledger.to_price()
  answers = take_turns_with_lookout(api, watch, edit ledger, :sample, due, (known, id) => {
    sample_listing(api, known, id, currency)
  })

  finish_sampling(edit ledger, answers)
}
