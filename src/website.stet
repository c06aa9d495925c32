// Puts the menu page on the restaurant's website, and looks at it as a customer would.
import web
import ./watch { Watch }

pub type Outcome =
  | current(was_uploaded: Bool)
  | stale(was_uploaded: Bool)  // Customers see another page, or none.
  | failed(Text)

// A cache may go on showing the old page for a while, so this waits up to `wait` for the new one.
pub fn publish(
  site: web.Client,
  page: Str,
  wait: Duration,
  watch: Watch,
  announce: fn(Str),
) -> Outcome {
  if look(site, page) is :current(_) and holds(site, page) { return :current(false) }

  upload = web.Request { method: "PUT", body: :bytes("text/html; charset=utf-8", page) }
  _ = site.request("/", upload) catch e {
    return :failed("the upload wasn't confirmed: {e.operator_message()}")
  }

  started = Clock.monotonic()
  var has_announced = false
  loop {
    outcome = look(site, page, was_uploaded: true)
    time_left = wait - (Clock.monotonic() - started)
    if outcome is :current(_) or time_left <= 0s { return outcome }

    if not has_announced { announce("the new page to show") }
    has_announced = true
    if not watch.sleep_until_next_poll(time_left) { return outcome }
  }
}

// Whether the site itself is known to have this page. A cache that shows it may be hiding a later
// one. So this asks in a way that most caches pass on, and the rest admit to by an Age header.
fn holds(site: web.Client, page: Str) -> Bool {
  past_the_cache = web.Request { headers: [("cache-control", "no-cache")] }
  response = site.request("/?fresh={Random.below(1 << 30)}", past_the_cache) catch _ {
    return false
  }

  response.header("age") is none and response.body == page.bytes
}

pub fn look(site: web.Client, page: Str, was_uploaded: Bool = false) -> Outcome {
  // With the owner's token, a site might skip its cache, or show a page that customers can't get.
  customer = web.Client { ..site, auth: none }
  response = customer.get("/") catch e {
    return if e.cause is :missing { :stale(was_uploaded) } else { :failed(e.operator_message()) }
  }

  if response.body == page.bytes { :current(was_uploaded) } else { :stale(was_uploaded) }
}
