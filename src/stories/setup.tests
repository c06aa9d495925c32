// What the stories in this folder share. Each story runs the real main on a simulated machine.
import json
import server/scenarios { Peers, peer_address, read_file, run_command, write_file }
import ../drawn_files { service_json }
import ../fake_services { Services, Shop, Slot }
import ../fixtures { roomy }
import ../limits { Limits, Pauses }
import ../listing { Listing }
import ../main { with_files }
import ../pricing { Markup }

with scenarios
with Peers = Services {}

// ## Running commands

pub fn printed_by(command: Str) -> Text {
  run = run_command(command)
  expect run.exit_code == 0 and run.stderr == ""
  run.stdout
}

// A command that's refused has to leave the list as it was.
pub fn refusal_of(command: Str) -> Text {
  before = read_file("sold_out.json")
  run = run_command(command)
  expect run.exit_code == 2 and run.stdout == "" and read_file("sold_out.json") == before
  run.stderr
}

// ## Writing the owner's files

pub fn write_dishes(dishes: [Text]) {
  write_file("menu.json", `{"restaurant": "R", "dishes": [` + dishes.join(",") + "]}")
}

pub fn plain_dishes(names: [Text], price: Int) -> List<Text> {
  names.map(name => `{"name": "N", "price": P}`.replace("P", "{price}").replace("N", name))
}

// No one of these names is a part of another.
pub fn numbered(count: Int) -> List<Text> { List.filled_by(count, n => Text("#{n.zero_pad(2)}")) }

// An ordering service. With no `url`, it's the fake service of that name.
pub data Place { name: Text, url: Text? = none, markup: Markup = Markup {}, limits: Limits = roomy }

pub fn write_places(services: [Place], has_website: Bool = false) {
  entries = services.map(place => {
    service_json(place.name, place.url else peer_address(place.name), place.markup, place.limits)
  })

  var fields = json.object()
  if has_website {
    site = json.object().put("url", "{peer_address("website")}/menu.html")
    fields = fields.raw("website", site.finish())
  }

  if not entries.is_empty() { fields = fields.raw_list("services", entries) }
  write_file("places.json", fields.finish())
}

pub const ten_percent = Markup { basis_points: 1000 }

pub fn preview_of(dishes: Str, services: [Place], sold_out: Str = "[]") -> Text {
  var printed = ""
  with_files([], () => {
    write_dishes([dishes])
    write_places(services)
    write_file("sold_out.json", sold_out)
    printed = printed_by("preview")
  })

  printed
}

// ## A small menu, with a website and two services

pub const small_menu = `
  {"restaurant": "R", "dishes": [
    {"name": "Cake", "description": "Rich.", "price": 5, "allergy_note": "Contains nuts."},
    {"name": "Tea", "price": 2, "forbidden": [["Milk", "Lemon"]], "choices": [
      {"name": "With", "min": 0, "max": 2,
       "options": [{"name": "Milk", "price": 0.5}, {"name": "Lemon"}]}]}]}
  `

// North can show choices. South can't, and shows no allergy notes.
pub const north_place = Place {
  name: "north",
  markup: ten_percent,
  limits: Limits { max_allergy_note_length: 50, priced_options: true },
}

pub const south_place = Place {
  name: "south",
  limits: Limits { max_allergy_note_length: 0, max_choices: 0 },
}

pub const north_menu: List<Text> = ["Cake 550", "Tea (Milk) 275", "Tea 220"]
pub const south_menu: List<Text> = ["Tea (Lemon) 200", "Tea (Milk) 250", "Tea 200"]
pub const north_orders: List<Text> = ["Cake", "Tea", "Tea (Milk)", "Tea + Lemon"]
pub const dearer_north: List<Text> = ["Cake 550", "Tea (Milk) 385", "Tea 330"]
pub const dearer_south: List<Text> = ["Tea (Lemon) 300", "Tea (Milk) 350", "Tea 300"]

pub fn write_all_places(north: Place, south: Place = south_place) {
  write_places([north, south], has_website: true)
}

pub fn north_that_pauses(pauses: Pauses) -> Place {
  Place { ..north_place, limits: Limits { ..north_place.limits, pauses } }
}

// What the owner says of a shop, which is that it pauses options if it has that call at all.
pub fn pauses_of(shop: Shop) -> Pauses {
  if shop.pausing is :unknown { :nothing } else { :options }
}

pub fn with_services(north: Shop = Shop {}, story: fn()) {
  Peers.shops["north"] = north
  with_files([("menu.json", small_menu)], () => {
    write_all_places(north_that_pauses(pauses_of(north)))
    for place in ["north", "south", "website"] {
      write_file("tokens/{place}", "token-for-{place}\n")
    }

    story()
  })
}

pub const pausing_shop = Shop { pausing: :works, review_time: 7s }

pub fn with_north_published(story: fn()) {
  with_services(pausing_shop, () => {
    expect run_command("publish").exit_code == 0
    story()
  })
}

// ## What happens next

pub fn change_menu(from: Str, to: Str) { write_file("menu.json", small_menu.replace(from, to)) }

// From here on, the services fail the test if a call puts any of these on sale.
pub fn sell_out(names: Str) {
  _ = printed_by("back --all")
  if not names.is_empty() { _ = printed_by("out {names}") }
  for _, edit shop in Peers.shops { shop.sold_out = names.words().map(name => Text(name)) }
}

// Someone changes a price on the service's own dashboard, and adds a dish there.
pub fn meddle() {
  for _, edit slot in Peers.shops["north"].slots {
    if edit slot.on_sale is some(listing) and listing.name == "Cake" { listing.price = 100 }
  }

  pie = Listing { name: "Pie", price: 300 }
  Peers.shops["north"].slots["by hand"] = Slot { on_sale: pie, review_ends: Moment.epoch() }
}

pub type Tenths = Int where 1 <= it <= 600

// ## What customers see

pub fn on_sale(service: Str) -> List<Text> { Peers.shops[service].on_sale() }

pub fn orders_at_north() -> List<Text> { Peers.shops["north"].orders() }
