// Brings one ordering service into line with its translation of the menu.
import error
import tasks
import ./calls { Answer, Failure, call_each }
import ./desk { Desk }
import ./ledger { Ledger, Pricing }
import ./samples { samples_under }
import ./service_api { Api }
import ./stock { Stock }
import ./turns { Step }
import ./watch { Watch }

const poll_interval = 5s

// How long after a try has failed it's taken that the service may still act on it.
const settling_time = 1m

// About how long a batch of calls takes if they hang.
const batch_time = 1m

// Waits up to `wait` for reviews, and tells `announce` what it's waiting for.
pub fn publish(
  api: Api,
  stock: Stock,
  currency: Str,
  wait: Duration,
  watch: Watch,
  announce: fn(Str),
) -> Ledger {
  claim never uses Api.upload except [upload]

  var ledger = Ledger(stock)
  if not read_back(api, edit ledger) { return ledger }

  // A listing that can sell something sold out is only taken down if it can't be paused.
  set_pauses(api, edit ledger, ledger.entries.keys())

  // What's out of date goes before any upload. It mustn't be sold during a review, and it takes up
  // room.
  _ = take_down_faulty(api, edit ledger, can_wait: true)
  pause_and_upload(api, edit ledger, ledger.to_upload())

  started = Clock.monotonic()
  var announced = "", can_wait = true
  loop {
    // Each listing is checked as soon as it's on sale, so that a wrong one isn't there for long.
    if read_back(api, edit ledger) {
      set_pauses(api, edit ledger, ledger.entries.keys())
      price_samples(api, edit ledger, currency)
      time_to_remove = if ledger.turns[:removal].silences().is_empty() { 0s } else { batch_time }
      can_wait = Clock.monotonic() - started + time_to_remove < wait
      if take_down_faulty(api, edit ledger, can_wait) { _ = read_back(api, edit ledger) }
    }

    awaited = ledger.awaited() else return ledger
    time_left = wait - (Clock.monotonic() - started)
    if tasks.is_canceled() { return ledger }
    if time_left <= 0s { break }

    if awaited != announced { announce(awaited) }
    announced = awaited
    if not watch.sleep(min(poll_interval, time_left)) { return ledger }

    // Failed pauses, removals and samples come round again above. Failed uploads have to be sent
    // anew.
    if ledger.unknown_because is none { pause_and_upload(api, edit ledger, ledger.unsent.keys()) }
  }

  // The wait may have run out just after something sold out was left to have its pause.
  is_any_left = ledger.to_take_down().any(id => ledger.awaits_pause(id))
  if can_wait and is_any_left and ledger.unknown_because is none {
    _ = take_down_faulty(api, edit ledger, can_wait: false)
    _ = read_back(api, edit ledger)
  }

  ledger
}

// Finds out where each listing stands, and changes nothing.
pub fn look(api: Api, stock: Stock, currency: Str) -> Ledger {
  var ledger = Ledger(stock)
  if read_back(api, edit ledger) { price_samples(api, edit ledger, currency) }

  ledger
}

// Returns whether the service answered.
fn read_back(api: Api, edit ledger: Ledger) -> Bool {
  entries = api.entries() catch e {
    ledger.unknown_because = e.operator_message()
    return false
  }

  ledger.note_read(entries)
  true
}

// Makes a step's call for each id, in turn, and returns them with their answers.
fn take_turns<T: Owned>(
  edit ledger: Ledger,
  step: Step,
  due: [Text],
  call: concurrent fn(Ledger, Text) -> T fails error.Error,
) -> List<(Text, Answer<T>)> {
  ids = ledger.in_turn(step, due)
  answers = call_each(ids, id => call(ledger, id))
  var noted = List<(Text, Answer<T>)>()
  for at, answer in take answers {
    noted.push((ids[at], ledger.note_turn(step, ids[at], answer)))
  }

  noted
}

// Sets or lifts the pause of each of these that needs it, and then reads back what came of that.
fn set_pauses(api: Api, edit ledger: Ledger, among: [Text]) {
  ids = among.filter(id => ledger.is_pause_due(id))
  if ids.is_empty() { return }

  answers =
    take_turns(edit ledger, :pause, ids, (known, id) => api.set_pause(id, known.pause_for(id)))
  for (id, answer) in answers {
    match answer {
      :ok(_) => ledger.note_paused(id)
      :failed(failure) => ledger.note_not_paused(id, failure)
    }
  }

  _ = read_back(api, edit ledger)
}

// Returns whether there was anything to take down. While the run `can_wait`, that's not a listing
// whose pause is still to have its turn.
fn take_down_faulty(api: Api, edit ledger: Ledger, can_wait: Bool) -> Bool {
  ids = ledger.to_take_down().filter(id => not (can_wait and ledger.awaits_pause(id)))
  for (id, answer) in take_turns(edit ledger, :removal, ids, (_, id) => api.take_down(id)) {
    if answer is not :ok(true) { ledger.loose_removals[id] = Clock.monotonic() }
    match answer {
      :ok(_) => ledger.note_taken_down(id)
      :failed(failure) => ledger.note_not_taken_down(id, failure)
    }
  }

  not ids.is_empty()
}

// A review may end at any moment, so a listing's pause has to be there before it is.
fn pause_and_upload(api: Api, edit ledger: Ledger, due: [Text]) {
  now = Clock.monotonic()
  ledger.loose_removals.retain((_, tried) => now - tried < settling_time)
  set_pauses(api, edit ledger, due.filter(id => not ledger.may_upload(id)))
  upload(api, edit ledger, due)
}

fn upload(api: Api, edit ledger: Ledger, due: [Text]) {
  claim before Api.upload(_, offer) {
    any id, item in (old ledger).wanted {
      item.offer.listing == offer.listing and (old ledger).may_upload(id)
    }
  }

  ids = due.filter(id => ledger.may_upload(id))
  held_back = due.filter(id => not ledger.may_upload(id))
  answers = take_turns(edit ledger, :upload, ids, (known, id) => api.upload(known.wanted[id].offer))
  for (id, answer) in answers {
    match answer {
      :ok(_) => ledger.note_uploaded(id)
      :failed(failure) => ledger.note_not_uploaded(id, failure)
    }
  }

  for id in held_back { ledger.note_held_back(id) }
}

fn price_samples(api: Api, edit ledger: Ledger, currency: Str) {
  answers = take_turns(
    edit ledger,
    :sample,
    ledger.to_price(),
    (known, id) => price_listing(api, known, id, currency),
  )
  for (id, answer) in answers {
    ledger.pricings[id] = match answer {
      :ok(pricing) => pricing
      :failed(failure) => :unanswered(failure)
    }
  }
}

// A sample that keeps failing mustn't hide a wrong one. So this goes on past one that's refused,
// and after any other failure it begins with the next sample at its next turn.
fn price_listing(api: Api, ledger: Ledger, id: Text, currency: Str) -> Pricing {
  entry = ledger.entries[id]
  samples = samples_under(ledger.wanted[id], entry.paused)
  first = Desk.resume_at(id)
  var refusal: Failure? = none
  for at in first..first + samples.size {
    sample = samples[at % samples.size]
    quoted = api.quote(id, sample.picks) catch e {
      if not Failure.of(e).may_pass {
        refusal = refusal else Failure.of(e)
        continue
      }

      Desk.note_resume_at(id, at + 1)
      fail e
    }

    if sample.mistake_in(quoted, currency) is some(mistake) { return :wrong(mistake) }
  }

  if refusal is some(failure) { :unanswered(failure) } else { :right(entry.on_sale, entry.paused) }
}
