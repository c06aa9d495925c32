// The order of a step's calls. A step is put off once a whole batch goes unanswered, so it mustn't
// begin with the same calls each time.
import ./calls { Failure }

pub type Step = pause | removal | upload | sample

// How the calls of one step have failed, by id.
pub type Turns { setbacks: Map<Text, Setback> = Map(), failures_so_far: Int = 0 }

data Setback { number: Int, dish: Text, failure: Failure }

pub fn Turns.new() -> Turns { Turns {} }

pub fn Turns.note_success(edit self, id: Text) { @setbacks.swap_remove(id) }

pub fn Turns.note_failure(edit self, id: Text, dish: Text, failure: Failure) {
  @failures_so_far += 1
  @setbacks[id] = Setback { number: @failures_so_far, dish, failure }
}

pub fn Turns.last_failure(self, id: Text) -> Failure? { @setbacks.get(id)?.failure }

// How many of each dish's listings had no response at their last try.
pub fn Turns.silences(self) -> Map<Text, Int> {
  var counts = Map<Text, Int>()
  for _, setback in @setbacks {
    if setback.failure.was_silent { counts.increment(setback.dish) }
  }

  counts
}

// What hasn't failed comes first, and then what failed longest ago. Once calls are going
// unanswered, the dishes take turns too, so that one with many listings can't keep the rest
// waiting.
pub fn Turns.in_order(self, ids: [Text], dish_of: fn(Text) -> Text) -> List<Text> {
  var counts = @silences(), places = Map<Text, Int>()
  if not counts.is_empty() {
    for id in ids {
      if @setbacks.has(id) { continue }
      edit count = counts.get_or_insert(dish_of(id), 0)
      places[id] = count
      count += 1
    }
  }

  ids.sorted_by(id => (@setbacks.get(id)?.number else 0, places.get(id) else 0))
}

test "calls keep their order until one goes unanswered, and then the dishes take turns" {
  ids: List<Text> = ["a1", "a2", "a3", "a4", "b1", "b2", "c1"]
  silence = Failure { why: "", may_pass: true, was_silent: true }
  var turns = Turns()
  expect turns.in_order(ids, id => id[..1]) == ids

  turns.note_failure("a2", "a", silence)
  turns.note_failure("a1", "a", silence)
  expect turns.in_order(ids, id => id[..1]) == ["b1", "c1", "b2", "a3", "a4", "a2", "a1"]
}
