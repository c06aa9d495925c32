// Brings one ordering service into line with its translation of the menu.
import tasks
import ./calls { call_each }
import ./ledger { Ledger, Pricing }
import ./offer { Offer }
import ./samples { samples }
import ./service_api { Api }

const poll_interval = 5s

// Waits up to `wait` for reviews, and tells `announce` what it's waiting for.
pub fn publish(
  api: Api,
  offers: [Offer],
  currency: Str,
  wait: Duration,
  announce: fn(Str),
) -> Ledger {
  var ledger = Ledger(offers)
  if not read_back(api, edit ledger) { return ledger }

  // What's out of date goes first. It mustn't be sold during a review, and it takes up room.
  _ = take_down_faulty(api, edit ledger)
  upload(api, edit ledger, ledger.to_upload())

  started = Clock.monotonic()
  var announced = ""
  loop {
    // Each listing is checked as soon as it's on sale, so that a wrong one isn't there for long.
    if read_back(api, edit ledger) {
      price_samples(api, edit ledger, currency)
      if take_down_faulty(api, edit ledger) { _ = read_back(api, edit ledger) }
    }

    awaited = ledger.awaited() else return ledger
    time_left = wait - (Clock.monotonic() - started)
    if time_left <= 0s or tasks.is_canceled() { return ledger }

    if awaited != announced { announce(awaited) }
    announced = awaited
    if tasks.sleep(min(poll_interval, time_left)) is not :woke { return ledger }

    // Failed removals and samples come round again above. Failed uploads have to be sent anew.
    if ledger.unknown_because is none { upload(api, edit ledger, ledger.unsent.keys()) }
  }
}

// Finds out where each listing stands, and changes nothing.
pub fn look(api: Api, offers: [Offer], currency: Str) -> Ledger {
  var ledger = Ledger(offers)
  if read_back(api, edit ledger) { price_samples(api, edit ledger, currency) }

  ledger
}

// Returns whether the service answered.
fn read_back(api: Api, edit ledger: Ledger) -> Bool {
  entries = api.entries() catch e {
    ledger.unknown_because = e.operator_message()
    return false
  }

  ledger.note_read(entries)
  true
}

// Returns whether there was anything to take down.
fn take_down_faulty(api: Api, edit ledger: Ledger) -> Bool {
  ids = ledger.to_take_down()
  for index, answer in call_each(ids, id => api.take_down(id)) {
    match answer {
      :ok(_) => ledger.note_taken_down(ids[index])
      :failed(failure) => ledger.note_not_taken_down(ids[index], failure)
    }
  }

  not ids.is_empty()
}

fn upload(api: Api, edit ledger: Ledger, ids: [Text]) {
  for index, answer in call_each(ids, id => api.upload(ledger.wanted[id])) {
    match answer {
      :ok(_) => ledger.note_uploaded(ids[index])
      :failed(failure) => ledger.note_not_uploaded(ids[index], failure)
    }
  }
}

fn price_samples(api: Api, edit ledger: Ledger, currency: Str) {
  ids = ledger.to_price()
  for index, answer in call_each(ids, id => price_listing(api, ledger, id, currency)) {
    ledger.pricings[ids[index]] = match answer {
      :ok(pricing) => pricing
      :failed(failure) => :unanswered(failure)
    }
  }
}

fn price_listing(api: Api, ledger: Ledger, id: Text, currency: Str) -> Pricing {
  for sample in samples(ledger.wanted[id]) {
    if sample.mistake_in(api.quote(id, sample.picks), currency) is some(mistake) {
      return :wrong(mistake)
    }
  }

  :right(ledger.entries[id].on_sale)
}
