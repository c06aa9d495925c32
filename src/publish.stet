// Brings one ordering service into line with its translation of the menu.
import ./calls { call_each }
import ./ledger { Ledger }
import ./offer { Offer }
import ./service_api { Api }

pub fn publish(api: Api, offers: [Offer]) -> Ledger {
  var ledger = Ledger(offers)
  if not read_back(api, edit ledger) { return ledger }

  // What's out of date goes first. It mustn't be sold during a review, and it takes up room.
  _ = take_down_faulty(api, edit ledger)
  upload_differences(api, edit ledger)

  if read_back(api, edit ledger) and take_down_faulty(api, edit ledger) {
    _ = read_back(api, edit ledger)
  }

  ledger
}

// Returns whether the service answered.
fn read_back(api: Api, edit ledger: Ledger) -> Bool {
  ledger.entries = api.entries() catch e {
    ledger.unknown_because = e.operator_message()
    return false
  }

  ledger.unknown_because = none
  true
}

// Returns whether there was anything to take down.
fn take_down_faulty(api: Api, edit ledger: Ledger) -> Bool {
  ids = ledger.to_take_down()
  for index, answer in call_each(ids, id => api.take_down(id)) {
    match answer {
      :ok(_) => ledger.note_taken_down(ids[index])
      :failed(why) => ledger.failures[ids[index]] = "taking it down failed: {why}"
    }
  }

  not ids.is_empty()
}

fn upload_differences(api: Api, edit ledger: Ledger) {
  ids = ledger.to_upload()
  for index, answer in call_each(ids, id => api.upload(ledger.wanted[id])) {
    match answer {
      :ok(_) => ledger.note_uploaded(ids[index])
      :failed(why) => ledger.failures[ids[index]] = "the upload wasn't confirmed: {why}"
    }
  }
}
