// Brings one ordering service into line with its translation of the menu.
part publish_lookout

import error
import tasks
import ./calls { Answer, call_each, calls_at_once, ends_in_silence, put_off }
import ./interlock { Interlock }
import ./ledger { Ledger }
import ./sampling { collect_pricings, finish_sampling, sample_listing }
import ./service_api { Api }
import ./stock { Item, Stock }
import ./turns { Step, Turns }
import ./watch { Watch }

// About how long a batch of calls takes if they hang.
const batch_time = 1m

// One `publish` at one service.
type Run {
  api: read Api,
  watch: read Watch,
  currency: Str,
  ledger: Ledger,
  turns: Map<Step, Turns> = Map.of(Step.all, step => (step, Turns())),
}

// Waits up to `wait` for reviews, and tells `announce` what it's waiting for.
pub fn publish(
  api: Api,
  stock: Stock,
  currency: Str,
  wait: Duration,
  watch: Watch,
  announce: fn(Str),
) -> Ledger {
  claim never uses Api.upload except [Run.upload]

  var run = Run { api, watch, currency, ledger: Ledger(stock) }
  if read_back(api, edit run.ledger) {
    run.send_changes()
    run.make_rounds(Clock.monotonic() + wait, announce)
  }

  run.ledger
}

// Finds out where each listing stands, and changes nothing.
pub fn look(api: Api, stock: Stock, currency: Str) -> Ledger {
  var ledger = Ledger(stock)
  if not read_back(api, edit ledger) { return ledger }

  ids = ledger.to_price()
  answers = call_each(ids, id => sample_listing(api, ledger, id, currency))
  finish_sampling(edit ledger, List.filled_by(ids.size, at => (ids[at], answers[at])))
  ledger
}

// ## The rounds

fn Run.send_changes(edit self) {
  // A listing that can sell something sold out is only taken down if it can't be paused.
  @set_pauses(@ledger.entries.keys())

  // What's out of date goes before any upload. It mustn't be sold during a review, and it takes up
  // room.
  @take_down(@ledger.past_mending())
  @pause_and_upload(@ledger.to_upload())
}

// Goes on until there's nothing to wait for, or the run has to stop.
fn Run.make_rounds(edit self, deadline: MonotonicTime, announce: fn(Str)) {
  var announced = ""
  loop {
    time_left = @check_and_mend(deadline)
    awaited = @ledger.awaited() else return
    if time_left <= 0s or tasks.is_canceled() { return }

    if awaited != announced { announce(awaited) }
    announced = awaited
    if not @watch.sleep_until_next_poll(time_left) { return }

    // Failed pauses, removals and samples come round again by themselves. Failed uploads have to be
    // sent anew.
    if @ledger.unknown_because is none { @pause_and_upload(@ledger.uploads_to_retry.keys()) }
  }
}

// Each listing is checked as soon as it's on sale, so that a wrong one isn't there for long.
// Returns the time that's left.
fn Run.check_and_mend(edit self, deadline: MonotonicTime) -> Duration {
  if not read_back(@api, edit @ledger) { return time_until(deadline) }

  @set_pauses(@ledger.entries.keys())
  @price_samples()
  @take_down_by(deadline)
}

// Takes down what's wrong, but spares what awaits its pause if another round is to follow. Returns
// the time that's left, so that the next round goes by the same reading of the clock.
fn Run.take_down_by(edit self, deadline: MonotonicTime) -> Duration {
  if time_until(deadline) > @time_for_removals() {
    @take_down_and_read(@ledger.past_mending())
    time_left = time_until(deadline)
    if time_left > 0s or not @can_take_down_spared() { return time_left }
  }

  @take_down_and_read(@ledger.to_take_down())
  time_until(deadline)
}

fn Run.time_for_removals(self) -> Duration {
  if @turns[:removal].silences().is_empty() { 0s } else { batch_time }
}

fn Run.can_take_down_spared(self) -> Bool {
  not tasks.is_canceled()
    and @ledger.unknown_because is none
    and not @ledger.awaiting_pause().is_empty()
}

fn time_until(deadline: MonotonicTime) -> Duration { deadline - Clock.monotonic() }

// ## The steps

// Returns whether the service answered.
fn read_back(api: Api, edit ledger: Ledger) -> Bool {
  entries = api.entries() catch e {
    ledger.note_not_read(e.operator_message())
    return false
  }

  ledger.note_read(entries)
  true
}

// Sets or lifts the pause of each of these that needs it, and then reads back what came of that.
fn Run.set_pauses(edit self, among: [Text]) {
  claim before Api.set_pause(_, _, _) { (old self).ledger.can_pause }

  ids = among.filter(id => @ledger.is_pause_due(id))
  if ids.is_empty() { return }

  answers = @take_turns_with_lookout(:pause, ids, (known, id) => {
    if not Interlock.was_removed(id) { known.api.set_pause(id, known.ledger.pause_for(id)) }
  })

  @note_pauses(answers.filter(((id, _)) => not Interlock.was_removed(id)))
  _ = read_back(@api, edit @ledger)
}

// A pause that was put off counts as having failed only if one of its own dish's went unanswered.
fn Run.note_pauses(edit self, answers: [(Text, Answer<()>)]) {
  silences = @turns[:pause].silences()
  for (id, answer) in answers {
    if answer == :failed(put_off) and not silences.has(@dish_of(id)) { continue }
    @ledger.note_pause(id, answer)
  }
}

fn Run.take_down_and_read(edit self, due: [Text]) {
  @take_down(due)
  if @ledger.has_unread_changes { _ = read_back(@api, edit @ledger) }
}

fn Run.take_down(edit self, due: [Text]) {
  var ids = List<Text>()
  for id in due {
    if Interlock.begin_removal(id) { ids.push(id) }
  }

  for (id, answer) in @take_turns(:removal, ids, (known, id) => known.api.take_down(id)) {
    @ledger.note_removal(id, answer, Clock.monotonic())
  }
}

// A review may end at any moment, so a listing's pause has to be there before it is.
fn Run.pause_and_upload(edit self, due: [Text]) {
  claim before Api.set_pause(_, _, _) { (old self).ledger.can_pause }

  @ledger.note_time(Clock.monotonic())
  @set_pauses(due.filter(id => not @ledger.may_upload(id)))
  @upload(due)
}

fn Run.upload(edit self, due: [Text]) {
  claim before Api.set_pause(_, _, _) { (old self).ledger.can_pause }
  claim before Api.upload(_, offer) {
    any id, item in (old self).ledger.wanted {
      item.offer.listing == offer.listing and (old self).ledger.may_upload(id)
    }
  }

  ids = due.filter(id => @ledger.may_upload(id))
  held_back = due.filter(id => not @ledger.may_upload(id))
  were_wrong = Set.of(@ledger.to_take_down())
  for id in ids { @ledger.note_uploading(id) }
  answers = @take_turns_with_lookout(:upload, ids, (known, id) => {
    send(known.api, id, known.ledger.wanted[id])
  })

  for (id, answer) in answers {
    match answer {
      :ok(:sent) =>
        @ledger.note_uploaded(id, raced_removal: were_wrong.has(id) and Interlock.was_removed(id))
      :ok(:held_back) => @ledger.note_held_back(id)
      :failed(failure) => @ledger.note_not_uploaded(id, failure)
    }
  }

  for id in held_back { @ledger.note_held_back(id) }
}

// It's held back if the lookout has begun a removal that takes its pause.
type Upload = sent | held_back

fn send(api: Api, id: Text, item: Item) -> Upload {
  if not item.pause.is_empty() and not Interlock.begin_upload(id) { return :held_back }
  api.upload(item.offer) catch e {
    Interlock.end_upload(id)
    fail e
  }

  Interlock.end_upload(id)
  :sent
}

fn Run.price_samples(edit self) {
  claim before Api.set_pause(_, _, _) { (old self).ledger.can_pause }

  answers = @take_turns_with_lookout(:sample, @ledger.to_price(), (known, id) => {
    sample_listing(known.api, known.ledger, id, known.currency)
  })

  finish_sampling(edit @ledger, answers)
}

// ## Taking turns

// Makes a step's call for each id, in turn, and returns them with their answers.
fn Run.take_turns<T: Owned>(
  edit self,
  step: Step,
  due: [Text],
  call: concurrent fn(Run, Text) -> T fails error.Error,
) -> List<(Text, Answer<T>)> {
  ids = @in_turn(step, due)
  answers = call_each(ids, id => call(self, id))
  @note_turns(step, ids, answers)
}

fn Run.in_turn(self, step: Step, ids: [Text]) -> List<Text> {
  @turns[step].in_order(ids, id => @dish_of(id))
}

fn Run.note_turns<T: Owned>(
  edit self,
  step: Step,
  ids: [Text],
  take answers: List<Answer<T>>,
) -> List<(Text, Answer<T>)> {
  var noted = List<(Text, Answer<T>)>()
  for at, answer in take answers {
    dish = @dish_of(ids[at])
    noted.push((ids[at], @turns[step].note(ids[at], dish, answer)))
  }

  noted
}

// All that's known of a listing that's no longer wanted is its name, as in "Pizza (Large)".
fn Run.dish_of(self, id: Text) -> Text {
  if @ledger.wanted.get(id) is some(item) { return item.offer.dish.name }
  if @ledger.entries.get(id) is some(entry) { entry.name(id).cut_text(" (").0 } else { id }
}
