// A website and ordering services as they behave on a good day, with a few quirks that a test can
// turn on.
import json
import server/scenarios { FakeResponse, PeerRequest, Peers }
import ./drawn { selections }
import ./listing { Listing }
import ./pause { Pause }

pub data Slot {
  on_sale: Listing? = none,
  in_review: Listing? = none,
  review_ends: Moment,
  rejected: Listing? = none,
  paused: Pause = Pause {},
  wrong_since: Moment? = none,  // when it went on sale spoiled, or was first overcharged
}

pub data Shop {
  slots: Map<Text, Slot> = Map(),
  review_time: Duration = 0s,
  rejects: Text = "",              // the name of a listing that fails its review
  unsaid: List<Text> = [],         // the fields that it leaves out of a rejection
  note_length: Int = 999,          // A review cuts each allergy note to this.
  ignores_removals: Bool = false,  // It agrees to them, and does nothing.
  option_fee: Int = 0,             // A quote adds this for each pick.
  ignores_max: Bool = false,
  knows_days: Bool = false,  // If it doesn't, that field must never be sent.
  pausing: Pausing = :unknown,
  garbles_removals: Bool = false,  // It does them, and answers 500.
  sold_out: List<Text> = [],       // No call may put an order with one of these names on sale.
  delays_removal: Bool = false,    // It answers the next one with 500, and may do it within 30 s.
  late_removal: (Text, Moment)? = none,
  writes: Int = 0,           // uploads and removals
  removed: List<Text> = [],  // the names
  outage: Outage? = none,
  troubles: List<Trouble> = [],
  longest_wrong: Duration = 0s,  // of the listings that have been removed
  overcharges: Text = "",        // An order whose name or picks have this in them costs $46 more.
}

pub type Pausing =
  | unknown  // The call must never be made.
  | works
  | ignored     // It agrees, and does nothing.
  | unenforced  // It shows the pause, and takes the orders anyway.

// Begins once so many more calls have been served. While it lasts, every call gets `response`.
pub data Outage {
  after_calls: Int,
  response: FakeResponse,
  lasts: Duration = 2m,
  ends: Moment? = none,
}

pub type Call = pause | removal | upload | quote

// Befalls each such call about a listing whose name starts with `name`, and whose body has
// `having`.
pub data Trouble { call: Call, name: Text = "", mishap: Mishap, having: Text = "" }

pub const refused_removals = Trouble { call: :removal, mishap: :answered(403) }

// One that's `slow` is acted on at once.
pub type Mishap = dropped | hung | answered(status: u16) | slow(Duration)

// Each upload shows once the cache has let go of the one before.
pub data Site {
  cache_time: Duration = 0s,
  cache: Cache = :obliging,
  uploads: List<(Moment, Text)> = [],
}

pub type Cache =
  | obliging  // It passes on a call that asks to skip it.
  | stubborn  // It answers every call, and gives the age of its copy.
  | silent    // It doesn't say that it's there, and only passes on a call with a query.

pub shared type Services {
  pub shops: Map<Text, Shop> = Map(),
  pub site: Site = Site {},
  pub changes_asked: Int = 0,  // of any place, whether or not they were made
}

pub Services is Peers {
  fn respond(edit self, request: PeerRequest) -> FakeResponse {
    is_customer = request.route == ["GET", "menu.html"] and not skips_cache(request)
    token: Text? = if is_customer { none } else { "Bearer token-for-{request.peer}" }
    expect request.header("authorization") == token
    if request.route[0] is "PUT" | "DELETE" { @changes_asked += 1 }
    if request.peer == "website" { return @site.respond(request) }

    edit shop = @shops.get_or_insert(request.peer, Shop {})
    if edit shop.outage is some(outage) and outage.is_on(request.at) { return outage.response }

    expect shop.knows_days or not request.body.contains(`"days"`)
    shop.end_reviews(request.at)
    var delay = 0s
    match shop.mishap(request) {
      some(:dropped) => return FakeResponse { status: 0 }
      some(:hung) => return FakeResponse { status: 504, delay_ms: 60_000 }
      some(:answered(status)) => return FakeResponse { status }
      some(:slow(time)) => delay = time
      none => {}
    }

    exposed = shop.exposed()
    response = match request.route {
      ["GET", "listings"] => shop.catalog()
      ["PUT", "listings", id] => shop.submit(
        id,
        json.decode<Listing>(request.body) catch _ { panic("not a listing") },
        request.at,
      )
      ["PUT", "listings", id, "pause"] =>
        shop.pause(id, json.try_decode<Pause>(request.body) else panic("not a pause"))
      ["DELETE", "listings", id] => shop.remove(id, request.at)
      ["POST", "quotes"] =>
        shop.quote(json.try_decode<Basket>(request.body) else panic("not an order"), request.at)
      else => FakeResponse { status: 404 }
    }

    expect shop.exposed().all(order => exposed.has(order))
    FakeResponse { ..response, delay_ms: delay.ms() }
  }
}

fn Shop.mishap(self, request: PeerRequest) -> Mishap? {
  if @troubles.is_empty() { return none }
  (call, name): (Call, Text) = match request.route {
    ["PUT", "listings", _] => (:upload, request.text_at("name"))
    ["PUT", "listings", id, "pause"] => (:pause, @name_of(id))
    ["DELETE", "listings", id] => (:removal, @name_of(id))
    ["POST", "quotes"] => (:quote, @name_of(request.text_at("listing")))
    else => return none
  }

  @troubles.first_where(trouble => {
    trouble.call == call
      and name.starts_with(trouble.name)
      and request.body.contains(trouble.having)
  })?.mishap
}

fn Shop.name_of(self, id: Text) -> Text {
  slot = @slots.get(id) else return ""
  slot.on_sale?.name else slot.in_review?.name else ""
}

// The sold-out orders that can be placed, now or as soon as a review ends.
fn Shop.exposed(self) -> List<Text> {
  if @sold_out.is_empty() { return [] }
  @slots.values()
    .flat_map(slot => slot.orders_of(slot.on_sale) + slot.orders_of(slot.in_review))
    .filter(order => @sold_out.any(name => order.contains(name)))
}

fn Outage.is_on(edit self, now: Moment) -> Bool {
  if @after_calls == 0 { @ends = now + @lasts }
  @after_calls -= 1
  @ends is some(end) and now < end
}

fn skips_cache(request: PeerRequest) -> Bool { request.header("cache-control") == "no-cache" }

fn Site.respond(edit self, request: PeerRequest) -> FakeResponse {
  if request.route == ["PUT", "menu.html"] {
    @uploads.push((request.at + @cache_time, request.body))
    return FakeResponse { status: 204 }
  }

  is_cached = match @cache {
    :obliging => not skips_cache(request)
    :stubborn => true
    :silent => request.query.is_empty()
  }

  shown = @uploads.last_where(upload => upload.0 <= request.at or not is_cached)
    else return FakeResponse { status: 404 }
  FakeResponse {
    body: shown.1,
    headers: if is_cached and @cache is not :silent { [("age", "30")] } else { [] },
  }
}

fn Shop.submit(edit self, id: Text, listing: Listing, now: Moment) -> FakeResponse {
  // This is the worst moment for it.
  if @late_removal is some((late, deadline)) and late == id and now < deadline {
    @slots.swap_remove(id)
  }

  @writes += 1
  on_sale = @slots.get(id)?.on_sale
  paused = @slots.get(id)?.paused else Pause {}
  @slots[id] = Slot { on_sale, in_review: listing, review_ends: now + @review_time, paused }
  FakeResponse { status: 202 }
}

fn Shop.pause(edit self, id: Text, paused: Pause) -> FakeResponse {
  expect @pausing is not :unknown
  if @pausing is not :ignored {
    @slots.get_or_insert(id, Slot { review_ends: Moment.epoch() }).paused = paused
  }

  FakeResponse { status: 204 }
}

fn Shop.remove(edit self, id: Text, now: Moment) -> FakeResponse {
  if replace(edit @delays_removal, false) {
    @late_removal = (id, now + 30s)
    return FakeResponse { status: 500 }
  }

  if @ignores_removals { return FakeResponse { status: 202 } }
  @writes += 1
  if @slots.get(id)?.wrong_since is some(since) {
    @longest_wrong = max(@longest_wrong, now - since)
  }

  @removed.push(@name_of(id))
  was_there = @slots.swap_remove(id) is not none
  if @garbles_removals { return FakeResponse { status: 500 } }
  FakeResponse { status: if was_there { 204 } else { 404 } }
}

data Basket is json.Json { listing: Text, picks: List<Text> }

fn Slot.refuses(self, picks: [Text]) -> Bool {
  @paused.listing or picks.any(pick => @paused.options.has(pick))
}

fn Shop.quote(edit self, basket: Basket, now: Moment) -> FakeResponse {
  listing = @slots.get(basket.listing)?.on_sale else return FakeResponse { status: 404 }
  if @pausing is not :unenforced and @slots[basket.listing].refuses(basket.picks) {
    return FakeResponse { status: 422 }
  }

  var total: Int = listing.price, found = 0
  for choice in listing.choices {
    picks = choice.options.filter(option => basket.picks.has(option.name))
    if picks.size < choice.min or (picks.size > choice.max and not @ignores_max) {
      return FakeResponse { status: 422 }
    }

    total += picks.sum(option => option.price + @option_fee)
    found += picks.size
  }

  if found != basket.picks.size { return FakeResponse { status: 422 } }
  if not @overcharges.is_empty()
      and (listing.name.contains(@overcharges) or basket.picks.has(@overcharges)) {
    total += 4600
    edit slot = @slots[basket.listing]
    slot.wrong_since = slot.wrong_since else now
  }

  FakeResponse { body: json.object().put("total", total).finish() }
}

fn Shop.end_reviews(edit self, now: Moment) {
  for _, edit slot in @slots {
    if now < slot.review_ends { continue }
    var listing = slot.in_review.take() else continue
    if listing.allergy_notes.any(note => note.size > @note_length) {
      slot.wrong_since = slot.wrong_since else slot.review_ends
    }

    for edit note in listing.allergy_notes { note.truncate(@note_length) }
    if listing.name == @rejects { slot.rejected = listing } else { slot.on_sale = listing }
  }
}

fn Shop.catalog(self) -> FakeResponse {
  entries = @slots.map((id, slot) => {
    rejected = if slot.rejected is some(listing) {
      var fields = json.object()
      if not @unsaid.has("listing") { fields = fields.raw("listing", json.encode(listing)) }
      if not @unsaid.has("reason") { fields = fields.put("reason", "needs a\nphoto") }
      fields.finish()
    } else {
      "null"
    }

    json.object()
      .put("id", id)
      .raw("on_sale", json.encode(slot.on_sale))
      .raw("in_review", json.encode(slot.in_review))
      .raw("rejected", rejected)
      .raw("paused", if slot.paused == Pause {} { "null" } else { json.encode(slot.paused) })
      .finish()
  })

  FakeResponse { body: json.object().raw_list("listings", entries).finish() }
}

// Each name and price that a customer sees, in order.
pub fn Shop.on_sale(self) -> List<Text> {
  listings = @slots.filter_map((_, slot) => slot.on_sale)
  listings.map(listing => Text("{listing.name} {listing.price}")).sorted()
}

// Each order that a customer can place, as its listing's name and its picks.
pub fn Shop.orders(self) -> List<Text> {
  @slots.values().flat_map(slot => slot.orders_of(slot.on_sale)).sorted()
}

fn Slot.orders_of(self, held: Listing?) -> List<Text> {
  listing = held else return []
  selections(listing.choices)
    .map(picks => picks.map(pick => pick.name))
    .filter(picks => not @refuses(picks))
    .map(picks => ([listing.name] + picks).join(" + "))
}
