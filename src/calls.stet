// How every place is called.
import error
import settings
import system
import tasks
import web
import client/credential_file

const calls_at_once = 8

// Every call that this program makes is safe to repeat.
pub fn connect(address: system.Setting, token_file: Path) -> web.Client {
  url = settings.parse_url(address) else panic("addresses are checked when they're read")
  web.Client {
    site: web.site(url),
    auth: credential_file.read(token_file, url, :bearer),
    retry: web.Retry { max_attempts: 5, first_delay: 500ms, statuses: [429, 500, 502, 503, 504] },
  }
}

pub type Answer<T> = ok(T) | failed(Failure)

// It `may_pass` if the service was silent, down or busy, and not if the call was refused.
pub data Failure { why: Text, may_pass: Bool }

// Makes a call for each id, several at a time. Once a whole batch has had no response, the rest
// aren't tried, so that a service that hangs costs minutes and not hours.
pub fn call_each<T: Owned>(
  ids: [Text],
  call: concurrent fn(Text) -> T fails error.Error,
) -> List<Answer<T>> {
  var answers = List<Answer<T>>()
  for batch in ids.chunks(calls_at_once) {
    invariant every later in _rest.remaining() {
      every id in later { ids.has(id) }
    }

    results = tasks.map(batch, id => attempt(() => call(id)))
    is_silent = results.all(result => not result.1)
    for result in take results { answers.push(take result.0) }
    if is_silent { break }
  }

  while answers.size < ids.size {
    answers.push(:failed(Failure {
      why: "not tried, as calls were going unanswered",
      may_pass: true,
    }))
  }

  answers
}

// Also returns whether there was a response. One that can't be understood has no code, but counts.
fn attempt<T: Owned>(call: fn() -> T fails error.Error) -> (Answer<T>, Bool) {
  value = call() catch e {
    failure = Failure { why: e.operator_message(), may_pass: e.retry_advice() is not :permanent }
    had_response = not e.code.is_empty() or not failure.may_pass
    return (:failed(failure), had_response)
  }

  (:ok(value), true)
}
