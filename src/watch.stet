// A `publish` works from the owner's files as they were at the start. Once one of them is out of
// date, it could undo a newer run or put something sold out on sale, so it has to change nothing
// more.
import io
import tasks
import web { Http }
import ./sold_out { SoldOut }
import ./sold_out_file

pub data Watch { menu: Snapshot, places: Snapshot, list: Path, began_with: SoldOut }

pub table Source | changed: Str {
  menu           | "the menu has changed"
  places         | "the places have changed"
  list           | "the sold-out list has changed"
}

// A file's text. A pipe has none here, since it can only be read once.
pub type Snapshot { path: Path, text: List<u8>? }

// Take it before the file is read for use, so that a change in between is noticed. If the file
// can't be read, it's that reading which tells the owner, and no text of a valid file will match.
pub fn Snapshot.of(path: Path) -> Snapshot {
  Snapshot { path, text: text_of(path) catch _ { [] } }
}

fn text_of(path: Path) -> List<u8>? {
  if io.stat(path) is some(found) and found.kind is not :file { none } else { io.read(path) }
}

fn Snapshot.differs(self) -> Bool { @text is not none and text_of(@path) != @text }

// Once one place has stopped, they all do, even if the file is changed back.
pub shared port Alarm = Latch { raise, raised_for }

default Alarm = Latch {}

pub type Latch { changed: List<Source> = [] }

pub fn Latch.raise(edit self, source: Source) { @changed.push_unique(source) }
pub fn Latch.raised_for(self) -> List<Source> { @changed }

// A file that can't be read may have changed, unless it was a cancel that cut the reading short.
pub fn Watch.changes(self) -> List<Source> {
  for source in Source.all {
    differs = @differs(source) catch _ { not tasks.is_canceled() }
    if differs { Alarm.raise(source) }
  }

  Alarm.raised_for()
}

fn Watch.differs(self, source: Source) -> Bool {
  match source {
    :menu => @menu.differs()
    :places => @places.differs()
    :list => not SoldOut(sold_out_file.read_entries(@list)).is_same_as(@began_with)
  }
}

pub fn Watch.has_changed(self) -> Bool { not @changes().is_empty() }

// Returns whether to go on.
pub fn Watch.sleep(self, time: Duration) -> Bool {
  not @has_changed() and tasks.sleep(time) is :woke and not @has_changed()
}

// It stands below the client's retries, so that it also stops a change that's being tried again.
pub Watch is Http {
  fn send(self, url: Url, via: web.Route, request: web.Request) -> Http.send {
    if request.method is "PUT" | "DELETE" and @changes().first() is some(source) {
      return :ok(:invalid(source.changed))
    }

    Http.send(url, via, request)
  }

  forward send_listed, send_public, count_try, new_call, read, write, finish, close
  forward socket_headers, accept_socket, run_socket, receive, send_message, unsent_bytes
  forward wait_until_sent, close_socket, wait_to_retry
}
