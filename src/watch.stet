// A `publish` works from the owner's files as they were at the start. Once one of them is out of
// date, it could undo a newer run or put something sold out on sale, so it has to change nothing
// more.
import io
import tasks
import web { Http }
import ./sold_out { SoldOut }
import ./sold_out_file

// A run that's waiting asks its place again, and looks at the files, this often.
const poll_interval = 5s

pub table Source | noun: Str       | is_plural: Bool {
  menu           | "menu"          | false
  places         | "places"        | true
  list           | "sold-out list" | false
}

// Why a call wasn't made.
fn Source.refusal(self) -> Text {
  "the {@noun} {if @is_plural { "have" } else { "has" }} changed"
}

// What the report ends with.
pub fn Source.warning(self) -> Text {
  old_version = if @is_plural { "the old ones" } else { "the old one" }
  "The {@noun} changed, or couldn't be read again, so this report is of {old_version}."
}

// One of the owner's files, as a run found it.
pub type Snapshot { source: Source, path: Path, contents: Contents }

// A pipe can only be read once, so it's never seen to change.
type Contents = text(List<u8>) | pipe | entries(SoldOut)

// Take it before the file is read for use, so that a change in between is noticed. If the file
// can't be read, it's that reading which tells the owner, and no text of a valid file will match.
pub fn Snapshot.of_text(source: Source, path: Path) -> Snapshot {
  Snapshot { source, path, contents: text_of(path) catch _ { :text([]) } }
}

// The list goes by its entries, since `out` and `back` may write the same ones in another way.
pub fn Snapshot.of_list(path: Path, gone: SoldOut) -> Snapshot {
  Snapshot { source: :list, path, contents: :entries(gone) }
}

fn text_of(path: Path) -> Contents {
  if io.stat(path) is some(found) and found.kind is not :file {
    :pipe
  } else {
    :text(io.read(path))
  }
}

fn Snapshot.differs(self) -> Bool {
  match @contents {
    :text(before) => not (text_of(@path) is :text(now) and now == before)
    :pipe => false
    :entries(before) => not SoldOut(sold_out_file.read_entries(@path)).is_same_as(before)
  }
}

pub data Watch { files: List<Snapshot> }

// Once one place has stopped, they all do, even if the file is changed back.
pub shared port Alarm = Latch { raise, raised_for }

default Alarm = Latch {}

pub type Latch { changed: List<Source> = [] }

pub fn Latch.raise(edit self, source: Source) { @changed.push_unique(source) }
pub fn Latch.raised_for(self) -> List<Source> { @changed }

// A file that can't be read may have changed, unless it was a cancel that cut the reading short.
pub fn Watch.changes(self) -> List<Source> {
  for file in @files {
    differs = file.differs() catch _ { not tasks.is_canceled() }
    if differs { Alarm.raise(file.source) }
  }

  Alarm.raised_for()
}

pub fn Watch.has_changed(self) -> Bool { not @changes().is_empty() }

// Returns whether to go on.
pub fn Watch.sleep_until_next_poll(self, time_left: Duration) -> Bool {
  not @has_changed() and tasks.sleep(min(poll_interval, time_left)) is :woke and not @has_changed()
}

// It stands below the client's retries, so that it also stops a change that's being tried again.
pub Watch is Http {
  fn send(self, url: Url, via: web.Route, request: web.Request) -> Http.send {
    if request.method is "PUT" | "DELETE" and @changes().first() is some(source) {
      return :ok(:invalid(source.refusal()))
    }

    Http.send(url, via, request)
  }

  forward send_listed, send_public, count_try, new_call, read, write, finish, close
  forward socket_headers, accept_socket, run_socket, receive, send_message, unsent_bytes
  forward wait_until_sent, close_socket, wait_to_retry
}
