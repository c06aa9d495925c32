// These tests run the real main on a simulated machine. Their setup is in stories/.
import json
import random
import tasks
import server/scenarios {
  Behavior, CommandResult, FakeResponse, Peers, read_file, remove_file, run_command, set_peer,
  set_peer_behavior, start_command, wait, write_file,
}
import ./drawn { one_of, random_limits, random_markup }
import ./drawn_files { valid_menu_file }
import ./fake_services {
  Call, Mishap, Outage, Pausing, Services, Shop, Slot, Trouble, refused_removals,
}
import ./fixtures { example_menu_json }
import ./limits { Limits, Pauses }
import ./listing { Listing }
import ./pause { Pause }
import ./plan
import ./pricing { Markup }
import ./sold_out_model { orders_left, random_entries, what_is_left }
import ./stories/setup {
  Place, Tenths, change_menu, dearer_north, dearer_south, meddle, north_menu, north_orders,
  north_place, north_that_pauses, numbered, on_sale, orders_at_north, pausing_shop, plain_dishes,
  printed_by, refusal_of, sell_out, small_menu, south_menu, with_north_published, with_services,
  write_all_places, write_dishes, write_places,
}

with scenarios
with Peers = Services {}

// Nothing runs until the story gives a command.
pub fn with_files(files: [(Str, [u8])], story: fn()) {
  scenarios.run(main, autostart: false, files: files, story)
}

// ## Previews

const example_places_json: [u8] = embed "../example/places.json"

fn with_example(story: fn()) {
  with_files([], () => {
    write_file("menu.json", example_menu_json)
    write_file("places.json", example_places_json)
    story()
  })
}

const example_preview: [u8] = embed "../example/preview.txt"

test "the preview shows each service's listings, and what it leaves out" {
  with_example(() => {
    expect run_command("preview") == CommandResult { stdout: example_preview.utf8_lossy() }
  })
}

fn complaint_about_typo(file: Str, from: Str, to: Str) -> Text {
  original = if file == "menu" { example_menu_json } else { example_places_json }
  write_file("changed.json", original.replace(from, to))
  refusal_of("preview --{file} changed.json")
}

fn complaint_about(services: [Place]) -> Text {
  write_places(services)
  refusal_of("preview")
}

const dashly = Place { name: "Dashly", url: "http://127.0.0.1:8700/Dashly" }

fn forkful_at(url: Text) -> Place { Place { name: "Forkful", url } }

test "a mistake in either file is named" {
  with_example(() => {
    expect run_command("preview --menu x")
      == CommandResult { exit_code: 2, stderr: "menucast: \"x\": no such file or folder\n" }
    expect complaint_about_typo("menu", "Almond cake", "Pizza")
      == "menucast: in the menu, two dishes are called Pizza\n"
    expect complaint_about_typo("places", "per_dish", "per_order")
      .contains(":20: the name at column 33")
    expect complaint_about_typo("places", `"percent": 10`, `"percent": -10`).contains("percent")
    expect complaint_about_typo("places", "http:", "ftp:")
      .contains("isn't an http or https address")
    expect complaint_about([dashly, dashly]) == "menucast: two places are called Dashly\n"
  })
}

test "two services can't share a url by spelling it differently" {
  with_example(() => {
    url = each<Text>("http://127.0.0.1:8700/Dashly/", "HTTP://127.0.0.1:8700/Dashly")
    expect complaint_about([dashly, forkful_at(url)])
      == "menucast: Forkful has the same url as another service\n"
  })
}

// Each line is another address, in some of its spellings.
const spellings: List<List<Text>> = [
  ["https://eats.example/v1", "HTTPS://Eats.Example./v1/", "https://eats.example:443/%761"],
  ["http://eats.example/v1", "http://eats.example:80/v1"],
  ["https://eats.example", "https://eats.example/"],
  ["https://eats.example/v1?shop=1", "https://eats.example/v1/?shop=1"],
  ["https://eats.example/v1?shop=2"],
  ["https://eats.example:80/v1"],
  ["https://eats.example/V1"],
  ["https://treats.example/v1"],
]

test "two services are refused just when their urls are one address" {
  urls = spellings.flat_map(line => line)
  with_example(() => {
    for at, first in urls {
      for second in urls[at + 1..] {
        write_places([Place { ..dashly, url: first }, forkful_at(second)])
        is_same = spellings.any(line => line.has(first) and line.has(second))
        expect run_command("preview").exit_code == if is_same { 2 } else { 0 }
      }
    }
  })
}

test "a url that can't be called is a mistake in the file" {
  with_example(() => {
    place = each("/Forkful", "/website")
    expect complaint_about_typo("places", place, "/x/..{place}")
      .contains("the url of {place[1..]} ")
  })
}

test "a service can't have the limit days without hours" {
  with_example(() => {
    days = each(`"days": true`, `"days": true, "hours": false`)
    expect complaint_about_typo("places", `"max_choices": 1`, days)
      == "menucast: Forkful has the limit `days`, which needs `hours` too\n"
  })
}

// ## Selling out

test "where nothing can be paused, a listing is removed or replaced until it's back" {
  with_services(() => {
    expect run_command("publish").exit_code == 0
    sell_out("Lemon")
    before = run_command("check")
    expect before.exit_code == 1
    for name in ["Tea", "Tea (Lemon)"] {
      expect before.stdout.contains(
        "not taken down: {name}: it could still sell something sold out"
      )
    }

    run = run_command("publish")
    expect run.exit_code == 0 and run.stdout == """
      north: 3 of 3 live, 1 uploaded, 1 taken down
        live: Cake
        live: Tea (Milk)
        live: Tea
        sold out: Tea (Lemon)

      south: 2 of 2 live, 0 uploaded, 1 taken down
        live: Tea (Milk)
        live: Tea
        removed: Tea (Lemon)
        sold out: Tea (Lemon)
        left out: Cake: its allergy note can't be shown

      website: the whole menu is live, and was uploaded

      """
    expect Peers.shops["north"].slots.all((_, slot) => slot.on_sale?.choices == [])
    expect on_sale("south") == south_menu[1..] and run_command("check").exit_code == 0

    sell_out("")
    expect run_command("check").stdout.contains("down: Tea: it isn't on the menu in this form")
    expect run_command("publish").stdout.starts_with("north: 3 of 3 live, 1 uploaded, 1 taken down")
    expect on_sale("south") == south_menu
  })
}

test "where options can be paused, selling out and coming back upload and remove nothing" {
  with_services(pausing_shop, () => {
    if each(true, false) { expect run_command("publish").exit_code == 0 }
    sell_out("Cake Lemon")
    run = run_command("publish")
    expect run.exit_code == 0 and run.stdout.starts_with("north: 2 of 2 live, ")
    expect run.stdout.lines()[1..6]
      == ["  live: Tea (Milk)", "  live: Tea", "  sold out: Cake", "  sold out: Tea (Lemon)", ""]
    expect orders_at_north() == ["Tea", "Tea (Milk)"] and run_command("check").exit_code == 0

    sell_out("")
    expect run_command("publish --wait 0s").exit_code == 0 and orders_at_north() == north_orders
    expect Peers.shops["north"].writes == 3
  })
}

test "where only listings can be paused, one with a sold-out option is replaced" {
  with_services(pausing_shop, () => {
    write_all_places(north_that_pauses(:listings))
    expect run_command("publish").exit_code == 0

    sell_out("Milk Lemon")
    expect run_command("publish").stdout.starts_with("north: 2 of 2 live, 1 uploaded, 1 taken down")
    expect orders_at_north() == ["Cake", "Tea"] and on_sale("north") == north_menu
  })
}

test "as the list changes, a service takes just the orders that aren't sold out" (
  seed: u64,
  pauses: Pauses,
) {
  var rng = random.new(seed)
  file = valid_menu_file(edit rng)
  markup = random_markup(edit rng)
  limits = Limits { ..random_limits(edit rng), pauses }
  offers = plan.plan(file.dishes, markup, limits).offers
  pausing: Pausing = if pauses is :nothing { :unknown } else { :works }
  with_services(Shop { pausing, knows_days: limits.days }, () => {
    write_file("menu.json", file.text)
    write_places([Place { name: "north", markup, limits }])
    for _ in 0..3 {
      entries = random_entries(edit rng, file.dishes)
      write_file("sold_out.json", json.encode(entries))
      run = run_command("publish")
      live = offers.count(offer => what_is_left(entries, file.dishes, offer) is not none)
      expect run.exit_code == 0 and run.stdout.starts_with("north: {live} of {live} live")

      expected = offers.flat_map(offer => {
        orders_left(entries, file.dishes, offer)
          .map(picks => ([offer.listing.name] + picks).join(" + "))
      })

      expect orders_at_north() == expected.sorted()
      expect pauses is not :options or Peers.shops["north"].writes == offers.size
      expect pauses is :options
        or Peers.shops["north"].slots.all((_, slot) => slot.paused.options.is_empty())
    }
  })
}

test "check finds a pause that's missing, and one that should be lifted, and sets neither" {
  with_services(pausing_shop, () => {
    _ = printed_by("out Cake")
    expect run_command("publish").exit_code == 0
    write_file("sold_out.json", `[{"name": "Lemon"}]`)
    run = run_command("check")
    expect run.exit_code == 1
      and run.stdout.lines().first_items(3) == [
        "north: 1 of 3 live, 0 uploaded, 0 taken down",
        "  WRONG and not taken down: Tea: it could still sell something sold out",
        "  still paused: Cake: its pause should be lifted",
      ]
    expect orders_at_north() == north_orders[1..]
  })
}

test "a service that can't be reached still has the sold-out lines" {
  with_services(() => {
    _ = printed_by("out Cake")
    if each(true, false) { set_peer("north", :down) } else { remove_file("tokens/north") }
    expect run_command("publish").stdout.lines()[1] == "  sold out: Cake"
  })
}

// ## Pauses that go wrong

fn spoil_pauses() {
  refusal = each<u16?>(403, 503, none)
  edit north = Peers.shops["north"]
  if refusal is some(status) {
    north.troubles.push(Trouble { call: :pause, mishap: :answered(status) })
  } else {
    north.pausing = :ignored
  }
}

test "a listing that can't be paused is taken down, and isn't put back" {
  with_north_published(() => {
    spoil_pauses()
    sell_out("Cake Lemon")
    run = run_command("publish --wait 1m")
    expect run.exit_code == 1 and orders_at_north() == ["Tea (Milk)"]
    expect run.stdout.contains(
      "not listed: Tea: it was taken down, as it could still sell something sold out, and pausing"
    )

    expect run_command("publish --wait 0s").stdout.contains("Tea: it wasn't uploaded, as pausing")
    expect Peers.shops["north"].writes == 3 + 2
  })
}

test "a listing that was taken down for want of a pause goes back up once it can have one" {
  with_north_published(() => {
    Peers.shops["north"].troubles.push(Trouble { call: :pause, mishap: :answered(503) })
    sell_out("Lemon")
    process = start_command("publish")
    wait(1m)
    expect orders_at_north() == ["Cake", "Tea (Milk)"]
    Peers.shops["north"].troubles.clear()
    expect process.wait_for_exit(1m) == 0 and orders_at_north() == north_orders[..3]
  })
}

test "the owner is told if what's sold out can be neither paused nor taken down" {
  with_north_published(() => {
    spoil_pauses()
    Peers.shops["north"].troubles.push(refused_removals)
    sell_out("Lemon")
    run = run_command("publish --wait 1m")
    expect run.exit_code == 1
      and run.stdout.contains("WRONG and not taken down: Tea: it could still sell something sold")
  })
}

test "a pause that shows but doesn't stop orders is found by the samples" {
  with_north_published(() => {
    Peers.shops["north"].pausing = :unenforced
    sell_out("Cake Lemon")
    run = run_command("publish")
    expect run.exit_code == 1 and on_sale("north") == ["Tea (Milk) 275"]
    expect run.stdout.contains("an order with Lemon was accepted, which is sold out")
  })
}

test "a pause that can't be lifted needs attention, and costs no other order" {
  with_north_published(() => {
    sell_out("Cake Lemon")
    expect run_command("publish").exit_code == 0
    spoil_pauses()
    sell_out("")
    run = run_command("publish --wait 1m")
    expect run.exit_code == 1 and run.stdout.starts_with("north: 1 of 3 live, 0 uploaded, 0 taken")
    expect run.stdout.contains("  still paused: Tea: its pause should be lifted, and that failed")
    expect orders_at_north() == ["Tea", "Tea (Milk)"]
  })
}

test "a pause that was set by hand is lifted, or is reported where that call can't be made" {
  north = each(pausing_shop, Shop {})
  with_services(north, () => {
    expect run_command("publish").exit_code == 0
    for _, edit slot in Peers.shops["north"].slots { slot.paused = Pause { listing: true } }

    run = run_command("publish")
    if north.pausing is :works {
      expect run.exit_code == 0 and orders_at_north() == north_orders
    } else {
      expect run.exit_code == 1 and run.stdout.count("  still paused: ") == 3
    }

    expect Peers.shops["north"].writes == 3
  })
}

test "a pause that has no listing is cleared away" {
  with_north_published(() => {
    paused = Pause { listing: true }
    Peers.shops["north"].slots["old"] = Slot { review_ends: Moment.epoch(), paused }
    expect run_command("check").stdout.contains("  still paused: listing old: ")
    expect run_command("publish").exit_code == 0 and not Peers.shops["north"].slots.has("old")
  })
}

test "a listing that can't be removed keeps its pause, and a new price gets one of its own" {
  with_north_published(() => {
    sell_out("Cake")
    expect run_command("publish").exit_code == 0
    Peers.shops["north"].troubles.push(refused_removals)
    change_menu(`"price": 5`, `"price": 6`)
    expect run_command("publish").exit_code == 1 and orders_at_north() == north_orders[1..]
    expect on_sale("north").has("Cake 660")
  })
}

test "a listing that's taken down and sent again is paused again first" {
  with_north_published(() => {
    sell_out("Cake")
    expect run_command("publish").exit_code == 0
    meddle()
    is_garbled = each(true, false)
    Peers.shops["north"].garbles_removals = is_garbled
    expect run_command("publish").exit_code == 0 and on_sale("north") == north_menu
    expect orders_at_north() == north_orders[1..]
  })
}

test "a removal that lands late doesn't take the pause from a listing that's sent again" {
  with_north_published(() => {
    sell_out("Cake")
    expect run_command("publish").exit_code == 0
    meddle()
    Peers.shops["north"].slots.swap_remove("by hand")
    Peers.shops["north"].delays_removal = true
    expect run_command("publish").exit_code == 0 and on_sale("north") == north_menu
    expect orders_at_north() == north_orders[1..]
  })
}

// ## A list that changes during a publish

fn expect_told_to_publish_again(process: scenarios.HostProcess, time_limit: Duration) {
  expect process.wait_for_exit(time_limit) == 1 and process.stdout().starts_with("north: ")
  expect process.stdout().ends_with("so publish again.\n")
}

test "a change to the list ends the wait, and no pause is lifted behind a newer publish" {
  Peers.site.cache_time = 20m
  with_services(Shop { ..pausing_shop, review_time: 20m }, () => {
    process = start_command("publish")
    wait(11s)
    sell_out("Lemon")
    expect run_command("publish --wait 0s").exit_code == 3
    expect_told_to_publish_again(process, 5s)
    expect process.stdout().contains("  in review: Cake\n")

    wait(20m)
    expect run_command("check").exit_code == 0 and orders_at_north() == north_orders[..3]
  })
}

test "nothing more is changed once the list has, even by a call that's being tried again" {
  with_services(pausing_shop, () => {
    set_peer_behavior("north", Behavior { path: "/listings/", response: :status(503) })
    process = start_command("publish")
    wait(each(100ms, 1s, 10s, 13s, 1m))
    sell_out("Cake")
    set_peer("north", :ok)
    expect_told_to_publish_again(process, 10s)
    expect Peers.shops["north"].slots.is_empty()
  })
}

test "a list that changes while places are being read leaves them all as they were" {
  with_north_published(() => {
    change_menu(`"price": 2,`, `"price": 3,`)
    for place in ["north", "south", "website"] { set_peer_behavior(place, Behavior { delay: 2s }) }
    process = start_command("publish")
    wait(1s)
    write_file("sold_out.json", each(`[{"name": "Cake"}]`, "["))
    expect_told_to_publish_again(process, 1m)
    expect on_sale("north") == north_menu and on_sale("south") == south_menu
    expect Peers.site.uploads.size == 1
  })
}

test "a list that's changed back still needs a new publish, if a place has stopped for it" {
  with_services(Shop { review_time: 20m }, () => {
    set_peer("south", :stall)
    process = start_command("publish")
    wait(1s)
    sell_out("Cake")
    wait(10s)
    sell_out("")
    expect_told_to_publish_again(process, 5m)
  })
}

test "a list that's only written again hasn't changed" {
  with_services(Shop { ..pausing_shop, review_time: 1m }, () => {
    sell_out("Cake Lemon")
    process = start_command("publish")
    wait(11s)
    _ = printed_by("out Cake")
    write_file("sold_out.json", `[{"name": "LEMON"}, {"name": "cake"}]`)
    expect process.wait_for_exit(2m) == 0
  })
}

// ## A menu or places that change during a publish

test "a waiting publish doesn't put a dish back without the note that a newer one gave it" {
  with_services(() => {
    change_menu(`, "allergy_note": "Contains nuts."`, "")
    set_peer_behavior("north", Behavior { path: "/listings/", response: :status(503) })
    older = start_command("publish")
    wait(10s)
    set_peer("north", :ok)
    write_file("menu.json", small_menu)
    expect run_command("publish").exit_code == 0

    expect_told_to_publish_again(older, 10s)
    expect older.stdout().contains("\nThe menu changed") and run_command("check").exit_code == 0
  })
}

test "a markup that changes during a review ends up on sale" {
  with_services(Shop { review_time: 8s }, () => {
    older = start_command("publish")
    wait(2s)
    write_all_places(Place { ..north_place, markup: Markup { basis_points: 2000 } })
    expect run_command("publish").exit_code == 0

    expect_told_to_publish_again(older, 0s)
    expect older.stdout().contains("\nThe places changed")
    expect on_sale("north") == ["Cake 600", "Tea (Milk) 300", "Tea 240"]
  })
}

table OwnersFile | path: Str       | called: Str {
  menu           | "menu.json"     | "The menu"
  places         | "places.json"   | "The places"
  list           | "sold_out.json" | "The sold-out list"
}

// The run has pauses, removals and uploads to make, and an outage holds it at any one of its calls.
test "once any of the owner's files has changed, a running publish changes nothing, and says which" (
  file: OwnersFile,
  is_unreadable: Bool,
  is_changed_back: Bool,
  tenths: Tenths,
  seed: u64,
) {
  var rng = random.new(seed)
  with_north_published(() => {
    change_menu(`"price": 2,`, `"price": 3,`)
    sell_out("Cake Lemon")
    outage = Outage { after_calls: 1 + rng.below(12), response: FakeResponse { status: 503 } }
    Peers.shops["north"].outage = outage
    process = start_command("publish")
    wait(100ms * tenths)

    text = read_file(file.path) else panic("it was just written")
    if not is_unreadable {
      write_file(file.path, if file is :list { "[]" } else { text + " " })
    } else if file is :list {
      write_file(file.path, "[")
    } else {
      remove_file(file.path)
    }

    wait(20ms)  // A call that's on its way may land.
    asked = Peers.changes_asked
    Peers.shops["north"].outage = none
    wait(10s)
    if is_changed_back { write_file(file.path, text) }

    expect_told_to_publish_again(process, 1m)
    expect Peers.changes_asked == asked
    for each_file in OwnersFile.all {
      expect process.stdout().contains("\n{each_file.called} changed") == (each_file == file)
    }
  })
}

test "a menu and places that are saved with the same text haven't changed" {
  with_services(Shop { review_time: 1m }, () => {
    process = start_command("publish")
    wait(11s)
    for path in ["menu.json", "places.json"] {
      text = read_file(path) else panic("it was just written")
      remove_file(path)
      write_file(path, text)
    }

    expect process.wait_for_exit(2m) == 0
  })
}

// ## Failures and races

// Whatever else went wrong, a report calls live only what's on sale at today's price, and it warns
// of any service that still has yesterday's.
fn expect_honest(run: CommandResult) {
  for section in run.stdout.split_text("\n\n") {
    place = section.cut(':').0
    if place != "north" and place != "south" { continue }

    right = if place == "north" { dearer_north } else { dearer_south }
    for line in section.lines() {
      name = line.strip_prefix("  live: ") else continue
      expect right.any(item => item.cut_last(' ').0 == name and on_sale(place).has(item))
    }

    expect on_sale(place).all(item => right.has(item))
      or section.contains("WRONG")
      or section.contains("UNKNOWN")
  }

  if run.exit_code == 0 {
    expect on_sale("north") == dearer_north and on_sale("south") == dearer_south
  }
}

fn with_new_prices(story: fn()) {
  with_services(Shop { review_time: 7s }, () => {
    expect run_command("publish").exit_code == 0
    change_menu(`"price": 2,`, `"price": 3,`)
    story()

    run = run_command("publish")
    expect run.exit_code == 0 and run.stdout.count("  live: ") == 6
    expect_honest(run)

    // Calls that failed may still take effect, and must do no harm when they do.
    wait(1m)
    expect run_command("publish").exit_code == 0
    expect on_sale("north") == dearer_north and on_sale("south") == dearer_south
  })
}

test "whatever fails, the report is honest, and publishing again finishes the job" {
  with_new_prices(() => expect_honest(simulate(() => run_command("publish --wait 20s"))))
}

test "an outage that's over within the wait only delays the job, whichever call it begins at" {
  response = each(
    FakeResponse { status: 503 },
    FakeResponse { status: 429 },
    FakeResponse { status: 0 },  // It hangs up.
    FakeResponse { status: 504, delay_ms: 60_000 },
  )

  with_services(Shop { review_time: 7s }, () => {
    expect run_command("publish").exit_code == 0
    change_menu(`"price": 2,`, `"price": 3,`)

    // Only the first read is spared, since a service that fails that is given up on.
    after_calls = each(1..14)
    Peers.shops["north"].outage = Outage { after_calls, response }
    expect run_command("publish").exit_code == 0 and on_sale("north") == dearer_north
    expect Peers.shops["north"].outage?.ends is not none
    expect Peers.shops["north"].writes == 3 + 4  // Two teas were taken down and uploaded, once.
  })
}

test "two people can publish at once, to services that keep failing" (percent: Flakiness) {
  with_new_prices(() => {
    for place in ["north", "south", "website"] { set_peer(place, :flaky(percent)) }
    runs = simulate(only: [], () => tasks.map_index(2, _ => run_command("publish --wait 20s")))
    for run in runs { expect_honest(run) }
    for place in ["north", "south", "website"] { set_peer(place, :ok) }
  })
}

type Flakiness = Int where 0 <= it <= 80

// Lemon is back, and milk has run out. Tea may have a new price too, which takes new listings.
fn with_new_list(story: fn()) {
  with_north_published(() => {
    sell_out("Lemon")
    expect run_command("publish").exit_code == 0
    if each(true, false) { change_menu(`"price": 2,`, `"price": 3,`) }
    sell_out("Milk")
    story()

    wait(1m)
    expect run_command("publish").exit_code == 0
    expect orders_at_north() == ["Cake", "Tea", "Tea + Lemon"]
    expect Peers.shops["south"].orders() == ["Tea", "Tea (Lemon)"]
  })
}

fn expect_told_of_milk(run: CommandResult) {
  for section in run.stdout.split_text("\n\n") {
    shop = Peers.shops.get(section.cut(':').0) else continue
    if shop.orders().any(order => order.contains("Milk")) {
      expect section.contains("WRONG") or section.contains("UNKNOWN")
      expect run.exit_code is 1 | 143  // A simulation may stop it with SIGTERM.
    }
  }
}

test "whatever fails, nothing sold out is put on sale, and the owner is told of any that's left" {
  with_new_list(() => expect_told_of_milk(simulate(() => run_command("publish --wait 20s"))))
}

test "two people can publish what's sold out at once" (percent: Flakiness) {
  with_new_list(() => {
    for place in ["north", "south"] { set_peer(place, :flaky(percent)) }
    runs = simulate(only: [], () => tasks.map_index(2, _ => run_command("publish --wait 20s")))
    for run in runs { expect_told_of_milk(run) }
    for place in ["north", "south"] { set_peer(place, :ok) }
  })
}

test "an outage only delays pauses, whichever call it begins at" {
  response = each(FakeResponse { status: 503 }, FakeResponse { status: 504, delay_ms: 60_000 })
  with_new_list(() => {
    after_calls = each(1..10)
    Peers.shops["north"].outage = Outage { after_calls, response }
    expect run_command("publish").exit_code == 0
    expect orders_at_north() == ["Cake", "Tea", "Tea + Lemon"]
  })
}

test "a catalog that makes no sense is never taken for an empty one" {
  with_services(() => {
    body = each("<html>", "\{\}", `{"listings": [{"id": "a"}, {"id": "a"}]}`)
    set_peer_behavior("north", Behavior { body })
    run = run_command("publish")
    expect run.exit_code == 1 and run.stdout.starts_with("north: UNKNOWN")
  })
}

test "a listing that can't be read is warned of, and hides no others" {
  with_services(() => {
    body = `{"listings": [{"id": "a", "on_sale": {"name": "Pie", "price": -1}}]}`
    set_peer_behavior("north", Behavior { body })
    run = run_command("check")
    expect run.stdout.contains("WRONG and not taken down: listing a")
      and run.stdout.contains("not listed: Cake")
  })
}

// ## Calls that go unanswered

// Each of these is 24 listings where there are no choices.
const pizza_json = `
  {"name": "NAME", "price": 10, "allergy_note": "Has gluten.", "forbidden": [["Small", "Stuffed"]],
   "choices": [
     {"name": "Size", "options": [{"name": "Small"}, {"name": "Large", "price": 4}]},
     {"name": "Crust", "options": [{"name": "Thin"}, {"name": "Stuffed", "price": 2}]},
     {"name": "Extras", "min": 0, "max": 3,
      "options": [{"name": "Olives"}, {"name": "Mushrooms"}, {"name": "Anchovies"}]}]}
  `

const plain_cake = `{"name": "Cake", "price": 5}`
const peanut_cake = `{"name": "Cake", "price": 5, "allergy_note": "Contains peanuts."}`
const soup_json = `{"name": "Soup", "price": 4}`

fn pizzas(count: Int, price: Int = 10) -> List<Text> {
  List.filled_by(count, n => pizza_json.replace("NAME", "Pizza {n}").replace("10,", "{price},"))
}

// North is the only place. It can pause listings, and has no choices.
fn with_flat_north(north: Shop = Shop {}, story: fn()) {
  with_services(Shop { ..north, pausing: :works }, () => {
    limits = Limits { max_allergy_note_length: 80, max_choices: 0, pauses: :listings }
    write_places([Place { name: "north", limits }])
    story()
  })
}

fn trouble_pizzas(call: Call, mishap: Mishap) {
  Peers.shops["north"].troubles.push(Trouble { call, name: "Pizza", mishap })
}

fn held_at_north(name: Str) -> List<Listing> {
  Peers.shops["north"].slots.filter_map((_, slot) => slot.on_sale).filter(held => held.name == name)
}

test "an old cake is taken down, though the pizzas' removals go unanswered" {
  with_flat_north(() => {
    write_dishes(pizzas(1) + [plain_cake])
    expect run_command("publish").exit_code == 0

    write_dishes(pizzas(1, price: 11) + [peanut_cake])
    trouble_pizzas(:removal, each(:dropped, :hung))
    expect run_command("publish --wait 2m").exit_code == 1
    expect held_at_north("Cake").map(cake => cake.allergy_notes) == [["Contains peanuts."]]
  })
}

test "a mispriced soup is sampled, though the pizzas' quotes go unanswered" {
  with_flat_north(Shop { overcharges: "Soup" }, () => {
    write_dishes(pizzas(1) + [soup_json])
    trouble_pizzas(:quote, each(:dropped, :hung))
    run = run_command("publish --wait 2m")
    expect run.exit_code == 1 and held_at_north("Soup").is_empty()
    expect run.stdout.contains("Soup: it was taken down, as an order with no picks cost $50.00")
  })
}

test "a soup is uploaded, though the pizzas' uploads go unanswered" {
  with_flat_north(() => {
    write_dishes(pizzas(1) + [soup_json])
    trouble_pizzas(:upload, each(:dropped, :hung))
    run = run_command("publish --wait 2m")
    expect run.exit_code == 1 and run.stdout.contains("  live: Soup\n")
  })
}

test "whichever listings' calls keep failing, one run makes every other listing's" (
  call: Call,
  seed: u64,
) {
  var rng = random.new(seed)
  names = numbered(26)
  troubled = names.filter(_ => rng.below(8) > 0)
  mishap = one_of<Mishap>(edit rng, [:dropped, :hung, :answered(503)])
  with_flat_north(() => {
    write_dishes(plain_dishes(names, 1))
    expect run_command("publish").exit_code == 0
    if call is :pause { sell_out(names.join(" ")) } else { write_dishes(plain_dishes(names, 2)) }
    Peers.shops["north"].troubles = troubled.map(name => Trouble { call, name, mishap })
    report = run_command("publish --wait 4m").stdout

    for name in names {
      is_troubled = troubled.has(name)
      if call is :pause {
        // It's only taken down if its own pause has failed.
        expect not orders_at_north().has(name)
        expect is_troubled or not Peers.shops["north"].removed.has(name)
      } else if not is_troubled {
        expect report.contains("  live: {name}\n") and held_at_north(name).size == 1
      }
    }
  })
}

test "whichever of a listing's samples keep failing, a wrong one is found" {
  flavours = numbered(4)
  failing = flavours[each(0..4)]
  overcharged = flavours[each(0..4)]
  if failing == overcharged { return }

  mishap = each<Mishap>(:dropped, :answered(400))
  troubles: List<Trouble> = [Trouble { call: :quote, name: "Ice", having: failing, mishap }]
  with_services(Shop { overcharges: overcharged, troubles }, () => {
    options = flavours.map(name => `{"name": "N"}`.replace("N", name)).join(",")
    write_dishes([
      `{"name": "Ice", "price": 3, "choices": [{"name": "Of", "options": [` + options + "]}]}",
    ])
    expect run_command("publish --wait 2m").exit_code == 1 and held_at_north("Ice").is_empty()
  })
}

test "what's sold out is taken down once the wait is over, if its pause hasn't had its turn" {
  with_flat_north(() => {
    names = numbered(26)
    write_dishes(plain_dishes(names, 1))
    expect run_command("publish").exit_code == 0
    sell_out(names.join(" "))
    Peers.shops["north"].troubles = [Trouble { call: :pause, mishap: :dropped }]
    expect run_command("publish --wait 0s").exit_code == 1 and orders_at_north().is_empty()
  })
}

// These are the times from before calls took turns: six batches that hang, or three and two reads.
test "a service that answers nothing takes no longer for the turns" {
  (answers_reads, time_limit) = each((true, 340s), (false, 485s))
  with_flat_north(() => {
    write_dishes(pizzas(2) + plain_dishes(numbered(26), 1))
    expect run_command("publish").exit_code == 0
    write_dishes(pizzas(2, price: 11) + plain_dishes(numbered(26), 1))
    sell_out(numbered(20).join(" "))

    edit north = Peers.shops["north"]
    north.troubles = Call.all.map(call => Trouble { call, mishap: :hung })
    if not answers_reads {
      response = FakeResponse { status: 504, delay_ms: 60_000 }
      north.outage = Outage { after_calls: 1, response, lasts: 24h }
    }

    expect start_command("publish --wait {each("0s", "2m")}").wait_for_exit(time_limit) == 1
  })
}

// ## Wrong listings, while other calls are slow

// It leaves the pizzas' notes whole.
const cuts_cakes_note = Shop { note_length: 11 }

test "a spoiled cake and a mispriced soup are taken down while the pizzas are still being sampled" {
  (dish, name) = each<(Text, Text)>((peanut_cake, "Cake"), (soup_json, "Soup"))
  with_flat_north(Shop { ..cuts_cakes_note, overcharges: "Soup" }, () => {
    write_dishes([dish] + pizzas(10))
    trouble_pizzas(:quote, :slow(1s))
    process = start_command("publish")
    wait(15s)
    expect Peers.shops["north"].removed == [name]
    expect process.wait_for_exit(2m) == 1 and process.stdout().starts_with("north: 240 of 241 live")
  })
}

// The run has pauses to set or lift, and listings to upload and to sample, at any speed.
test "a wrong listing is down within 15 s, whatever other calls are slow and whenever its review ends" (
  seed: u64,
) {
  var rng = random.new(seed)
  review_time = one_of(edit rng, [0s, 100ms * rng.below(900)])
  with_flat_north(Shop { ..cuts_cakes_note, overcharges: "Soup" }, () => {
    write_dishes(pizzas(1))
    if rng.below(2) == 0 { sell_out("Olives") }
    expect run_command("publish").exit_code == 0

    var dishes = pizzas(2) + [peanut_cake, soup_json]
    rng.shuffle(edit dishes)
    write_dishes(dishes)
    sell_out(one_of<Text>(edit rng, ["", "Large", "Cake"]))
    Peers.shops["north"].review_time = review_time
    for call in [Call.pause, Call.upload, Call.quote] {
      slow = Mishap.slow(100ms * rng.below(90))
      trouble_pizzas(call, one_of<Mishap>(edit rng, [:slow(0s), slow, slow, :dropped, :hung]))
    }

    run = run_command("publish --wait 6m")
    north = Peers.shops["north"]
    expect north.longest_wrong <= 15s and north.slots.all((_, slot) => slot.wrong_since is none)
    expect run.stdout.contains("Cake: it was taken down, as its allergy note was changed")
    expect run.stdout.contains("Soup: it was taken down, as an order with no picks cost $50.00")
  })
}

test "a pause that's lost during slow samples is set again, or its listing is taken down" {
  is_pausing_hung = each(false, true)
  with_flat_north(() => {
    write_dishes([plain_cake] + pizzas(1))
    sell_out("Cake")
    trouble_pizzas(:quote, :slow(9s))
    process = start_command("publish --wait 0s")
    wait(5s)
    edit north = Peers.shops["north"]
    for _, edit slot in north.slots { slot.paused = Pause {} }
    if is_pausing_hung { north.troubles.push(Trouble { call: :pause, mishap: :hung }) }

    wait(15s)
    expect not orders_at_north().has("Cake")
    expect Peers.shops["north"].removed.has("Cake") == is_pausing_hung
    expect process.wait_for_exit(2m) == if is_pausing_hung { 1 } else { 0 }
  })
}

test "a listing that turns wrong while its upload waits isn't then sent without its pause" {
  with_flat_north(() => {
    write_dishes([plain_cake])
    sell_out("Cake")
    expect run_command("publish").exit_code == 0

    write_dishes(pizzas(1) + [plain_cake.replace("5", `5, "description": "Rich."`)])
    trouble_pizzas(:upload, :slow(9s))
    process = start_command("publish")
    wait(2s)
    meddle()
    wait(15s)
    expect held_at_north("Cake").is_empty()
    expect process.wait_for_exit(2m) == 0 and held_at_north("Cake")[0].description == "Rich."
  })
}

test "a review that ends during slow samples is still waited for, and isn't called unchecked" {
  with_flat_north(() => {
    write_dishes(pizzas(1))
    expect run_command("publish").exit_code == 0

    write_dishes(pizzas(1) + [plain_cake])
    Peers.shops["north"].review_time = 10s
    trouble_pizzas(:quote, :slow(5s))
    expect run_command("publish --wait 0s").exit_code == 3
  })
}

test "a wrong listing's removal doesn't lose the right one that's sent while it's being tried again" (
  tenths: Tenths,
) {
  with_flat_north(() => {
    write_dishes([plain_cake])
    expect run_command("publish").exit_code == 0

    meddle()
    Peers.shops["north"].troubles = [Call.removal, Call.upload].map(call => Trouble {
      call,
      name: "Cake",
      mishap: :answered(503),
    })

    process = start_command("publish")
    wait(50ms * tenths)
    Peers.shops["north"].troubles.clear()
    expect process.wait_for_exit(1m) == 0 and on_sale("north") == ["Cake 500"]
  })
}
