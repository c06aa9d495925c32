// The HTTP API that an ordering service has, as README.md describes it.
import error
import json { Json, RawJson }
import web
import ./listing { Listing }
import ./offer { Offer }
import ./pause { Pause }

pub type Api { client: web.Client }

pub fn Api.new(take client: web.Client) -> Api { Api { client } }

// What a service's catalog holds under one id. An upload is in review until it's rejected, or
// replaces what's on sale. A pause holds for both, and may come before either.
pub data CatalogEntry {
  on_sale: Held = :nothing,
  in_review: Held = :nothing,
  rejected: Rejection? = none,
  paused: Pause = Pause {},
}

pub data Rejection { listing: Held, reason: Text }

// One listing that can't be understood mustn't hide the others, and can still be taken down.
pub type Held = nothing | listing(Listing) | unreadable

// Whether customers can order it, now or once a review ends.
pub fn CatalogEntry.can_be_sold(self) -> Bool {
  @on_sale is not :nothing or @in_review is not :nothing
}

pub fn CatalogEntry.name(self, id: Text) -> Text {
  for version in [@on_sale, @in_review, @rejected?.listing else :nothing] {
    if version is :listing(listing) { return listing.name }
  }

  "listing {id}"
}

data Catalog is Json { listings: List<RawEntry> }

data RawEntry {
  id: Text,
  on_sale: RawJson?,
  in_review: RawJson?,
  rejected: RawRejection?,
  paused: RawJson?,
}

data RawRejection { listing: RawJson?, reason: Text? }

fn held(raw: RawJson?) -> Held {
  value = raw else return :nothing
  if value.text() == "null" { return :nothing }
  :listing(json.try_decode<Listing>(value.text()) else return :unreadable)
}

// One that can't be understood can't be relied on to refuse anything.
fn paused(raw: RawJson?) -> Pause {
  value = raw else return Pause {}
  json.try_decode<Pause>(value.text()) else Pause {}
}

pub fn Api.entries(self) -> Map<Text, CatalogEntry> {
  // An expanded menu repeats each description many times, and can pass the usual limit on a body.
  request = web.Request { max_body: 1 << 30, decompress: true, timeout: 30s }
  catalog = @client.request("/listings", request).parse_json<Catalog>()
  var entries = Map<Text, CatalogEntry>()
  for raw in catalog.listings {
    if entries.has(raw.id) { fail error.other("two of its listings have the same id") }
    entries[raw.id] = CatalogEntry {
      on_sale: held(raw.on_sale),
      in_review: held(raw.in_review),
      rejected: raw.rejected.map(each => Rejection {
        listing: held(each.listing),
        reason: each.reason else "no reason was given",
      }),
      paused: paused(raw.paused),
    }
  }

  entries
}

// This takes an Offer, so that nothing can be uploaded that isn't proved to keep the rules.
pub fn Api.upload(self, offer: Offer) {
  body = json.encode(offer.listing)
  id = offer.listing.id()
  _ = @client.request("/listings/{id}", web.Request { method: "PUT", body: :json(body) })
}

pub fn Api.set_pause(self, id: Str, wanted: Pause) {
  body = json.encode(wanted)
  _ = @client.request("/listings/{id}/pause", web.Request { method: "PUT", body: :json(body) })
}

// A removal that didn't succeed at its first try may have another that's still on its way.
pub type Removal = settled | may_land_again

// Its pause goes with it.
pub fn Api.take_down(self, id: Str) -> Removal {
  response = @client.request("/listings/{id}", web.Request {
    method: "DELETE",
  }) catch error.Error { cause: :missing, .. } {
    return :may_land_again
  }

  if response.maybe_duplicate { :may_land_again } else { :settled }
}

data QuoteRequest is Json { listing: Text, picks: List<Text> }
data Quote is Json { total: Int }

// Returns what a customer would pay, in cents, or none if they couldn't place the order.
pub fn Api.quote(self, id: Str, picks: [Text]) -> Int? {
  body = json.encode(QuoteRequest { listing: id, picks })
  quote = @client.post_json<Quote>(
    "/quotes",
    body,
    effect: :reads,
  ) catch error.Error { code: "422", .. } {
    return none
  }

  quote.total
}
