// Brings one ordering service into line with its translation of the menu.
import tasks
import ./calls { call_each }
import ./ledger { Ledger, Pricing }
import ./samples { samples_under }
import ./service_api { Api }
import ./stock { Stock }
import ./watch { Watch }

const poll_interval = 5s

// How long after a try has failed it's taken that the service may still act on it.
const settling_time = 1m

// Waits up to `wait` for reviews, and tells `announce` what it's waiting for.
pub fn publish(
  api: Api,
  stock: Stock,
  currency: Str,
  wait: Duration,
  watch: Watch,
  announce: fn(Str),
) -> Ledger {
  claim never uses Api.upload except [upload]

  var ledger = Ledger(stock)
  if not read_back(api, edit ledger) { return ledger }

  // A listing that can sell something sold out is only taken down if it can't be paused.
  set_pauses(api, edit ledger, ledger.entries.keys())

  // What's out of date goes before any upload. It mustn't be sold during a review, and it takes up
  // room.
  _ = take_down_faulty(api, edit ledger)
  pause_and_upload(api, edit ledger, ledger.to_upload())

  started = Clock.monotonic()
  var announced = ""
  loop {
    // Each listing is checked as soon as it's on sale, so that a wrong one isn't there for long.
    if read_back(api, edit ledger) {
      set_pauses(api, edit ledger, ledger.entries.keys())
      price_samples(api, edit ledger, currency)
      if take_down_faulty(api, edit ledger) { _ = read_back(api, edit ledger) }
    }

    awaited = ledger.awaited() else return ledger
    time_left = wait - (Clock.monotonic() - started)
    if time_left <= 0s or tasks.is_canceled() { return ledger }

    if awaited != announced { announce(awaited) }
    announced = awaited
    if not watch.sleep(min(poll_interval, time_left)) { return ledger }

    // Failed pauses, removals and samples come round again above. Failed uploads have to be sent
    // anew.
    if ledger.unknown_because is none { pause_and_upload(api, edit ledger, ledger.unsent.keys()) }
  }
}

// Finds out where each listing stands, and changes nothing.
pub fn look(api: Api, stock: Stock, currency: Str) -> Ledger {
  var ledger = Ledger(stock)
  if read_back(api, edit ledger) { price_samples(api, edit ledger, currency) }

  ledger
}

// Returns whether the service answered.
fn read_back(api: Api, edit ledger: Ledger) -> Bool {
  entries = api.entries() catch e {
    ledger.unknown_because = e.operator_message()
    return false
  }

  ledger.note_read(entries)
  true
}

// Sets or lifts the pause of each of these that needs it, and then reads back what came of that.
fn set_pauses(api: Api, edit ledger: Ledger, among: [Text]) {
  ids = among.filter(id => ledger.is_pause_due(id))
  if ids.is_empty() { return }

  for index, answer in call_each(ids, id => api.set_pause(id, ledger.pause_for(id))) {
    match answer {
      :ok(_) => ledger.note_paused(ids[index])
      :failed(failure) => ledger.pause_failures[ids[index]] = failure
    }
  }

  _ = read_back(api, edit ledger)
}

// Returns whether there was anything to take down.
fn take_down_faulty(api: Api, edit ledger: Ledger) -> Bool {
  ids = ledger.to_take_down()
  for index, answer in call_each(ids, id => api.take_down(id)) {
    if answer is not :ok(true) { ledger.loose_removals[ids[index]] = Clock.monotonic() }
    match answer {
      :ok(_) => ledger.note_taken_down(ids[index])
      :failed(failure) => ledger.note_not_taken_down(ids[index], failure)
    }
  }

  not ids.is_empty()
}

// A review may end at any moment, so a listing's pause has to be there before it is.
fn pause_and_upload(api: Api, edit ledger: Ledger, due: [Text]) {
  now = Clock.monotonic()
  ledger.loose_removals.retain((_, tried) => now - tried < settling_time)
  set_pauses(api, edit ledger, due.filter(id => not ledger.may_upload(id)))
  upload(api, edit ledger, due)
}

fn upload(api: Api, edit ledger: Ledger, due: [Text]) {
  claim before Api.upload(_, offer) {
    any id, item in (old ledger).wanted {
      item.offer.listing == offer.listing and (old ledger).may_upload(id)
    }
  }

  ids = due.filter(id => ledger.may_upload(id))
  held_back = due.filter(id => not ledger.may_upload(id))
  for index, answer in call_each(ids, id => api.upload(ledger.wanted[id].offer)) {
    match answer {
      :ok(_) => ledger.note_uploaded(ids[index])
      :failed(failure) => ledger.note_not_uploaded(ids[index], failure)
    }
  }

  for id in held_back { ledger.note_held_back(id) }
}

fn price_samples(api: Api, edit ledger: Ledger, currency: Str) {
  ids = ledger.to_price()
  for index, answer in call_each(ids, id => price_listing(api, ledger, id, currency)) {
    ledger.pricings[ids[index]] = match answer {
      :ok(pricing) => pricing
      :failed(failure) => :unanswered(failure)
    }
  }
}

fn price_listing(api: Api, ledger: Ledger, id: Text, currency: Str) -> Pricing {
  entry = ledger.entries[id]
  for sample in samples_under(ledger.wanted[id], entry.paused) {
    if sample.mistake_in(api.quote(id, sample.picks), currency) is some(mistake) {
      return :wrong(mistake)
    }
  }

  :right(entry.on_sale, entry.paused)
}
