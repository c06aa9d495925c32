// Asks a service to price the sample orders of its listings.
import ./calls { Answer, Failure }
import ./ledger { Ledger, Pricing }
import ./samples { samples_under }
import ./service_api { Api }

// Listings are sampled side by side, by tasks that can't edit the ledger. Each hands in its pricing
// as soon as it has one, so that a wrong listing needn't wait for the rest.
pub shared port Sampling = Tray { first_sample, set_first_sample, hand_in, take_pricings }

pub type Tray {
  first_samples: Map<Text, Int> = Map(),  // by id, the one after the last that failed
  pricings: Map<Text, Pricing> = Map(),   // just those that the ledger hasn't got yet
}

pub fn Tray.new() -> Tray { Tray {} }

pub fn Tray.first_sample(self, id: Text) -> Int { @first_samples.get(id) else 0 }
pub fn Tray.set_first_sample(edit self, id: Text, at: Int) { @first_samples[id] = at }

pub fn Tray.hand_in(edit self, id: Text, take pricing: Pricing) { @pricings[id] = pricing }
pub fn Tray.take_pricings(edit self) -> Map<Text, Pricing> { replace(edit @pricings, Map()) }

// Fails if the service is silent, down or busy, and otherwise hands in a pricing.
pub fn sample_listing(api: Api, ledger: Ledger, id: Text, currency: Str) {
  pricing = price_listing(api, ledger, id, currency)
  Sampling.hand_in(id, pricing)
}

// Moves to the ledger what has been handed in so far.
pub fn collect_pricings(edit ledger: Ledger) {
  for id, pricing in Sampling.take_pricings() { ledger.note_pricing(id, pricing) }
}

// Notes how a step's calls of `sample_listing` came out.
pub fn finish_sampling(edit ledger: Ledger, answers: [(Text, Answer<()>)]) {
  collect_pricings(edit ledger)
  for (id, answer) in answers {
    if answer is :failed(failure) { ledger.note_pricing(id, :unanswered(failure)) }
  }
}

// A sample that keeps failing mustn't hide a wrong one. So this goes on past one that's refused,
// and after any other failure it begins with the next sample at its next turn.
fn price_listing(api: Api, ledger: Ledger, id: Text, currency: Str) -> Pricing {
  entry = ledger.entries[id]
  samples = samples_under(ledger.wanted[id], entry.paused)
  first = Sampling.first_sample(id)
  var refusal: Failure? = none
  for at in first..first + samples.size {
    sample = samples[at % samples.size]
    quoted = api.quote(id, sample.picks) catch e {
      if not Failure.of(e).may_pass {
        refusal = refusal else Failure.of(e)
        continue
      }

      Sampling.set_first_sample(id, at + 1)
      fail e
    }

    if sample.mistake_in(quoted, currency) is some(mistake) { return :wrong(mistake) }
  }

  if refusal is some(failure) { :unanswered(failure) } else { :right(entry.on_sale, entry.paused) }
}
