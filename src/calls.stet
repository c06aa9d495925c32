// How every place is called.
import error
import settings
import system
import tasks
import web
import client/credential_file

pub const calls_at_once = 8

// Every call that this program makes is safe to repeat.
pub fn connect(address: system.Setting, token_file: Path) -> web.Client {
  url = settings.parse_url(address) else panic("addresses are checked when they're read")
  web.Client {
    site: web.site(url),
    auth: credential_file.read(token_file, url, :bearer),
    retry: web.Retry { max_attempts: 5, first_delay: 500ms, statuses: [429, 500, 502, 503, 504] },
  }
}

pub type Answer<T> = ok(T) | failed(Failure)

// It `may_pass` if the service was silent, down or busy, and not if the call was refused.
pub data Failure { why: Text, may_pass: Bool, was_silent: Bool = false }

pub const put_off = Failure { why: "not tried, as calls were going unanswered", may_pass: true }

// A response that can't be understood has no code, but isn't silence.
pub fn Failure.of(e: error.Error) -> Failure {
  may_pass = e.retry_advice() is not :permanent
  Failure { why: e.operator_message(), may_pass, was_silent: may_pass and e.code.is_empty() }
}

// Makes a call for each id, several at a time. Once a whole batch has had no response, the rest
// aren't tried, so that a service that hangs costs minutes and not hours.
pub fn call_each<T: Owned>(
  ids: [Text],
  call: concurrent fn(Text) -> T fails error.Error,
) -> List<Answer<T>> {
  var answers = List<Answer<T>>()
  for batch in ids.chunks(calls_at_once) {
    invariant every later in _rest.remaining() {
      every id in later { ids.has(id) }
    }

    results = tasks.map(batch, id => attempt(() => call(id)))
    is_silent = results.all(result => result is :failed(failure) and failure.was_silent)
    for result in take results { answers.push(result) }
    if is_silent { break }
  }

  while answers.size < ids.size { answers.push(:failed(put_off)) }
  answers
}

// Whether the last of these calls had no response, or was put off because others had none.
pub fn ends_in_silence<T: Owned>(answers: [Answer<T>]) -> Bool {
  answers.last() is some(:failed(last)) and (last.was_silent or last == put_off)
}

fn attempt<T: Owned>(call: fn() -> T fails error.Error) -> Answer<T> {
  :ok(call() catch e { return :failed(Failure.of(e)) })
}
