import ./days { Days, every_day }
import ./menu { Hours }

// Adds a field, and returns true, or else makes it null or leaves it out. A test tries all three.
fn is_given(edit fields: List<Text>, name: Str, value: Str) -> Bool {
  written = each<Text?>(value, "null", none) else return false
  fields.push("\"{name}\": {written}")
  written == value
}

fn object(fields: [Text]) -> Text { "\{" + fields.join(", ") + "\}" }

test "every field of an entry but its id may be missing or null" {
  pie = Listing { name: "Pie", price: 300 }
  text = json.encode(pie)
  var rejection = Rejection { listing: :nothing, reason: "no reason was given" }
  var inner = List<Text>()
  if is_given(edit inner, "listing", text) { rejection.listing = :listing(pie) }
  if is_given(edit inner, "reason", `"rude"`) { rejection.reason = "rude" }

  var entry = CatalogEntry {}, outer: List<Text> = [`"id": "a"`]
  if is_given(edit outer, "on_sale", text) { entry.on_sale = :listing(pie) }
  if is_given(edit outer, "in_review", text) { entry.in_review = :listing(pie) }
  if is_given(edit outer, "rejected", object(inner)) { entry.rejected = rejection }
  if is_given(edit outer, "paused", `{"listing": false, "options": ["Jam"]}`) {
    entry.paused.options = ["Jam"]
  }

  body = `{"listings": [` + object(outer) + "]}"
  with Http = web.FakeHttp { replies: [web.reply(200, body)] } {
    api = Api(web.Client { site: web.site("https://service.example") })
    expect api.entries() == Map.of_pairs([(Text("a"), entry)])
  }
}

test "a pause that makes no sense counts as none, and hides nothing else" {
  nonsense = each("true", `{"listing": "yes"}`, `{"options": [1]}`)
  body = `{"listings": [{"id": "a", "paused": ` + nonsense + "}]}"
  with Http = web.FakeHttp { replies: [web.reply(200, body)] } {
    api = Api(web.Client { site: web.site("https://service.example") })
    expect api.entries() == Map.of_pairs([(Text("a"), CatalogEntry {})])
  }
}

fn held_with(days: Str) -> Held {
  hours = `{"from": "08:00", "until": "11:00", "days": ` + days + "}"
  body =
    `{"listings": [{"id": "a", "on_sale": {"name": "Pie", "price": 300, "hours": ` + hours + "}}]}"
  with Http = web.FakeHttp { replies: [web.reply(200, body)] } {
    Api(web.Client { site: web.site("https://service.example") }).entries()["a"].on_sale
  }
}

fn pie_on(days: Days) -> Held {
  :listing(Listing {
    name: "Pie",
    price: 300,
    hours: Hours { from: "08:00", until: "11:00", days },
  })
}

test held_with {
  `["Sun", "Mon"]` => pie_on([:mon, :sun])
  `["Mon", "Tue", "Wed", "Thu", "Fri", "Sat", "Sun"]` => pie_on(every_day)
  "null"           => pie_on(every_day)
  "[]"             => :unreadable
  `["Sun", "Sun"]` => :unreadable
  `["Sunday"]`     => :unreadable
}

test "a pause is sent with both of its fields" {
  expect json.encode(Pause {}) == `{"listing":false,"options":[]}`
}
