// A `publish` works from the sold-out list as it was at the start. Once that's out of date, an
// upload or a lifted pause could put something sold out on sale, so it has to change nothing more.
import tasks
import web { Http }
import ./sold_out { SoldOut }
import ./sold_out_file

pub data Watch { list: Path, began_with: SoldOut }

// Once one place has stopped, they all do, even if the list is changed back.
pub shared port Alarm = Latch { raise, is_raised }

default Alarm = Latch {}

pub type Latch { is_set: Bool = false }

pub fn Latch.raise(edit self) { @is_set = true }
pub fn Latch.is_raised(self) -> Bool { @is_set }

// A list that can't be read may have changed, unless it was Ctrl-C that cut the reading short.
pub fn Watch.has_changed(self) -> Bool {
  differs = (not SoldOut(sold_out_file.read_entries(@list)).is_same_as(@began_with)) catch _ {
    not tasks.is_canceled()
  }

  if differs { Alarm.raise() }
  Alarm.is_raised()
}

// Returns whether to go on.
pub fn Watch.sleep(self, time: Duration) -> Bool {
  not @has_changed() and tasks.sleep(time) is :woke and not @has_changed()
}

// It stands below the client's retries, so that it also stops a change that's being tried again.
pub Watch is Http {
  fn send(self, url: Url, via: web.Route, request: web.Request) -> Http.send {
    if request.method is "PUT" | "DELETE" and @has_changed() {
      return :ok(:invalid("the sold-out list has changed"))
    }

    Http.send(url, via, request)
  }

  forward send_listed, send_public, count_try, new_call, read, write, finish, close
  forward socket_headers, accept_socket, run_socket, receive, send_message, unsent_bytes
  forward wait_until_sent, close_socket, wait_to_retry
}
