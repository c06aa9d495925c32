// The order of a step's calls. A step is put off once a whole batch goes unanswered, so it mustn't
// begin with the same calls each time.
import ./calls { Answer, Failure, put_off }

pub type Step = pause | removal | upload | sample

// How the calls of one step have failed, by id. That settles whose turn is next, while it's the
// ledger that says which calls are due.
pub type Turns { setbacks: Map<Text, Setback> = Map(), failures_so_far: Int = 0 }

data Setback { number: Int, dish: Text, failure: Failure }

pub fn Turns.new() -> Turns { Turns {} }

// Returns the answer to go by. For a call that was put off, that's how it went at its last turn.
pub fn Turns.note<T: Owned>(edit self, id: Text, dish: Text, take answer: Answer<T>) -> Answer<T> {
  match answer {
    :ok(_) => _ = @setbacks.swap_remove(id)
    :failed(failure) if failure == put_off =>
      return :failed(@setbacks.get(id)?.failure else put_off)
    :failed(failure) => {
      @failures_so_far += 1
      @setbacks[id] = Setback { number: @failures_so_far, dish, failure }
    }
  }

  answer
}

// How many of each dish's listings had no response at their last try.
pub fn Turns.silences(self) -> Map<Text, Int> {
  var counts = Map<Text, Int>()
  for _, setback in @setbacks {
    if setback.failure.was_silent { counts.increment(setback.dish) }
  }

  counts
}

// What hasn't failed comes first, and then what failed longest ago. Once calls are going
// unanswered, the dishes take turns too, so that one with many listings can't keep the rest
// waiting.
pub fn Turns.in_order(self, ids: [Text], dish_of: fn(Text) -> Text) -> List<Text> {
  claim every id in result { ids.has(id) } and every id in ids { result.has(id) }

  var counts = @silences(), places = Map<Text, Int>()
  if not counts.is_empty() {
    for id in ids {
      if @setbacks.has(id) { continue }
      edit count = counts.get_or_insert(dish_of(id), 0)
      places[id] = count
      count += 1
    }
  }

  ids.sorted_by(id => (@setbacks.get(id)?.number else 0, places.get(id) else 0))
}

test "calls keep their order until one goes unanswered, and then the dishes take turns" {
  ids: List<Text> = ["a1", "a2", "a3", "a4", "b1", "b2", "c1"]
  silence: Answer<()> = :failed(Failure { why: "", may_pass: true, was_silent: true })
  var turns = Turns()
  expect turns.in_order(ids, id => id[..1]) == ids

  _ = turns.note("a2", "a", silence)
  _ = turns.note("a1", "a", silence)
  expect turns.in_order(ids, id => id[..1]) == ["b1", "c1", "b2", "a3", "a4", "a2", "a1"]
}
