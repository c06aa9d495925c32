// Brings one ordering service into line with its translation of the menu.
part publish_lookout

import error
import tasks
import ./calls { Answer, call_each, calls_at_once, ends_in_silence, put_off }
import ./interlock { Interlock }
import ./ledger { Ledger }
import ./sampling { collect_pricings, finish_sampling, sample_listing }
import ./service_api { Api }
import ./stock { Item, Stock }
import ./turns { Step, Turns }
import ./watch { Watch }

// About how long a batch of calls takes if they hang.
const batch_time = 1m

// One `publish` at one service.
type Run {
  api: read Api,
  watch: read Watch,
  currency: Str,
  ledger: Ledger,
  turns: Map<Step, Turns> = Map.of(Step.all, step => (step, Turns())),
}

// Waits up to `wait` for reviews, and tells `announce` what it's waiting for.
pub fn publish(
  api: Api,
  stock: Stock,
  currency: Str,
  wait: Duration,
  watch: Watch,
  announce: fn(Str),
) -> Ledger {
  claim never uses Api.upload except [Run.upload]

  var run = Run { api, watch, currency, ledger: Ledger(stock) }
  if not read_back(api, edit run.ledger) { return run.ledger }

  // A listing that can sell something sold out is only taken down if it can't be paused.
  run.set_pauses(run.ledger.entries.keys())

  // What's out of date goes before any upload. It mustn't be sold during a review, and it takes up
  // room.
  run.take_down_faulty(can_wait: true)
  run.pause_and_upload(run.ledger.to_upload())

  started = Clock.monotonic()
  var announced = "", can_wait = true
  loop {
    // Each listing is checked as soon as it's on sale, so that a wrong one isn't there for long.
    if read_back(api, edit run.ledger) {
      run.set_pauses(run.ledger.entries.keys())
      run.price_samples()
      time_to_remove = if run.turns[:removal].silences().is_empty() { 0s } else { batch_time }
      can_wait = Clock.monotonic() - started + time_to_remove < wait
      run.take_down_faulty(can_wait)
      if run.ledger.has_unread_changes { _ = read_back(api, edit run.ledger) }
    }

    awaited = run.ledger.awaited() else return run.ledger
    time_left = wait - (Clock.monotonic() - started)
    if tasks.is_canceled() { return run.ledger }
    if time_left <= 0s { break }

    if awaited != announced { announce(awaited) }
    announced = awaited
    if not watch.sleep_until_next_poll(time_left) { return run.ledger }

    // Failed pauses, removals and samples come round again above. Failed uploads have to be sent
    // anew.
    if run.ledger.unknown_because is none {
      run.pause_and_upload(run.ledger.uploads_to_retry.keys())
    }
  }

  // The wait may have run out just after something sold out was left to have its pause.
  is_any_left = run.ledger.to_take_down().any(id => run.ledger.awaits_pause(id))
  if can_wait and is_any_left and run.ledger.unknown_because is none {
    run.take_down_faulty(can_wait: false)
    _ = read_back(api, edit run.ledger)
  }

  run.ledger
}

// Finds out where each listing stands, and changes nothing.
pub fn look(api: Api, stock: Stock, currency: Str) -> Ledger {
  var ledger = Ledger(stock)
  if not read_back(api, edit ledger) { return ledger }

  ids = ledger.to_price()
  answers = call_each(ids, id => sample_listing(api, ledger, id, currency))
  finish_sampling(edit ledger, List.filled_by(ids.size, at => (ids[at], answers[at])))
  ledger
}

// ## The steps

// Returns whether the service answered.
fn read_back(api: Api, edit ledger: Ledger) -> Bool {
  entries = api.entries() catch e {
    ledger.note_not_read(e.operator_message())
    return false
  }

  ledger.note_read(entries)
  true
}

// Sets or lifts the pause of each of these that needs it, and then reads back what came of that.
fn Run.set_pauses(edit self, among: [Text]) {
  claim before Api.set_pause(_, _, _) { (old self).ledger.can_pause }

  ids = among.filter(id => @ledger.is_pause_due(id))
  if ids.is_empty() { return }

  answers = @take_turns_with_lookout(:pause, ids, (known, id) => {
    if not Interlock.was_removed(id) { known.api.set_pause(id, known.ledger.pause_for(id)) }
  })

  @note_pauses(answers.filter(((id, _)) => not Interlock.was_removed(id)))
  _ = read_back(@api, edit @ledger)
}

// A pause that was put off counts as having failed only if one of its own dish's went unanswered.
fn Run.note_pauses(edit self, answers: [(Text, Answer<()>)]) {
  silences = @turns[:pause].silences()
  for (id, answer) in answers {
    if answer == :failed(put_off) and not silences.has(@dish_of(id)) { continue }
    @ledger.note_pause(id, answer)
  }
}

// While the run `can_wait`, this spares a listing whose pause is still to have its turn.
fn Run.take_down_faulty(edit self, can_wait: Bool) {
  var ids = List<Text>()
  for id in @ledger.to_take_down() {
    if not (can_wait and @ledger.awaits_pause(id)) and Interlock.begin_removal(id) { ids.push(id) }
  }

  for (id, answer) in @take_turns(:removal, ids, (known, id) => known.api.take_down(id)) {
    @ledger.note_removal(id, answer, Clock.monotonic())
  }
}

// A review may end at any moment, so a listing's pause has to be there before it is.
fn Run.pause_and_upload(edit self, due: [Text]) {
  claim before Api.set_pause(_, _, _) { (old self).ledger.can_pause }

  @ledger.note_time(Clock.monotonic())
  @set_pauses(due.filter(id => not @ledger.may_upload(id)))
  @upload(due)
}

fn Run.upload(edit self, due: [Text]) {
  claim before Api.set_pause(_, _, _) { (old self).ledger.can_pause }
  claim before Api.upload(_, offer) {
    any id, item in (old self).ledger.wanted {
      item.offer.listing == offer.listing and (old self).ledger.may_upload(id)
    }
  }

  ids = due.filter(id => @ledger.may_upload(id))
  held_back = due.filter(id => not @ledger.may_upload(id))
  were_wrong = Set.of(@ledger.to_take_down())
  for id in ids { @ledger.note_uploading(id) }
  answers = @take_turns_with_lookout(:upload, ids, (known, id) => {
    send(known.api, id, known.ledger.wanted[id])
  })

  for (id, answer) in answers {
    match answer {
      :ok(:sent) =>
        @ledger.note_uploaded(id, raced_removal: were_wrong.has(id) and Interlock.was_removed(id))
      :ok(:held_back) => @ledger.note_held_back(id)
      :failed(failure) => @ledger.note_not_uploaded(id, failure)
    }
  }

  for id in held_back { @ledger.note_held_back(id) }
}

// It's held back if the lookout has begun a removal that takes its pause.
type Upload = sent | held_back

fn send(api: Api, id: Text, item: Item) -> Upload {
  if not item.pause.is_empty() and not Interlock.begin_upload(id) { return :held_back }
  api.upload(item.offer) catch e {
    Interlock.end_upload(id)
    fail e
  }

  Interlock.end_upload(id)
  :sent
}

fn Run.price_samples(edit self) {
  claim before Api.set_pause(_, _, _) { (old self).ledger.can_pause }

  answers = @take_turns_with_lookout(:sample, @ledger.to_price(), (known, id) => {
    sample_listing(known.api, known.ledger, id, known.currency)
  })

  finish_sampling(edit @ledger, answers)
}

// ## Taking turns

// Makes a step's call for each id, in turn, and returns them with their answers.
fn Run.take_turns<T: Owned>(
  edit self,
  step: Step,
  due: [Text],
  call: concurrent fn(Run, Text) -> T fails error.Error,
) -> List<(Text, Answer<T>)> {
  ids = @in_turn(step, due)
  answers = call_each(ids, id => call(self, id))
  @note_turns(step, ids, answers)
}

fn Run.in_turn(self, step: Step, ids: [Text]) -> List<Text> {
  @turns[step].in_order(ids, id => @dish_of(id))
}

fn Run.note_turns<T: Owned>(
  edit self,
  step: Step,
  ids: [Text],
  take answers: List<Answer<T>>,
) -> List<(Text, Answer<T>)> {
  var noted = List<(Text, Answer<T>)>()
  for at, answer in take answers {
    dish = @dish_of(ids[at])
    noted.push((ids[at], @turns[step].note(ids[at], dish, answer)))
  }

  noted
}

// All that's known of a listing that's no longer wanted is its name, as in "Pizza (Large)".
fn Run.dish_of(self, id: Text) -> Text {
  if @ledger.wanted.get(id) is some(item) { return item.offer.dish.name }
  if @ledger.entries.get(id) is some(entry) { entry.name(id).cut_text(" (").0 } else { id }
}
