// These tests run the real main on a simulated machine. Their setup is in stories/.
import random
import tasks
import server/scenarios {
  Behavior, CommandResult, FakeResponse, Peers, run_command, set_peer, set_peer_behavior,
  start_command, wait, write_file,
}
import ./drawn { one_of }
import ./fake_services { Call, Mishap, Outage, Services, Shop, Trouble }
import ./fixtures { example_menu_json }
import ./limits { Limits }
import ./listing { Listing }
import ./pause { Pause }
import ./stories/setup {
  Place, Tenths, change_menu, dearer_north, dearer_south, meddle, numbered, on_sale,
  orders_at_north, plain_dishes, refusal_of, sell_out, with_north_published, with_services,
  write_dishes, write_places,
}

with scenarios
with Peers = Services {}

// Nothing runs until the story gives a command.
pub fn with_files(files: [(Str, [u8])], story: fn()) {
  scenarios.run(main, autostart: false, files: files, story)
}

// ## Previews

const example_places_json: [u8] = embed "../example/places.json"

fn with_example(story: fn()) {
  with_files([], () => {
    write_file("menu.json", example_menu_json)
    write_file("places.json", example_places_json)
    story()
  })
}

const example_preview: [u8] = embed "../example/preview.txt"

test "the preview shows each service's listings, and what it leaves out" {
  with_example(() => {
    expect run_command("preview") == CommandResult { stdout: example_preview.utf8_lossy() }
  })
}

fn complaint_about_typo(file: Str, from: Str, to: Str) -> Text {
  original = if file == "menu" { example_menu_json } else { example_places_json }
  write_file("changed.json", original.replace(from, to))
  refusal_of("preview --{file} changed.json")
}

fn complaint_about(services: [Place]) -> Text {
  write_places(services)
  refusal_of("preview")
}

const dashly = Place { name: "Dashly", url: "http://127.0.0.1:8700/Dashly" }

fn forkful_at(url: Text) -> Place { Place { name: "Forkful", url } }

test "a mistake in either file is named" {
  with_example(() => {
    expect run_command("preview --menu x")
      == CommandResult { exit_code: 2, stderr: "menucast: \"x\": no such file or folder\n" }
    expect complaint_about_typo("menu", "Almond cake", "Pizza")
      == "menucast: in the menu, two dishes are called Pizza\n"
    expect complaint_about_typo("places", "per_dish", "per_order")
      .contains(":20: the name at column 33")
    expect complaint_about_typo("places", `"percent": 10`, `"percent": -10`).contains("percent")
    expect complaint_about_typo("places", "http:", "ftp:")
      .contains("isn't an http or https address")
    expect complaint_about([dashly, dashly]) == "menucast: two places are called Dashly\n"
  })
}

test "two services can't share a url by spelling it differently" {
  with_example(() => {
    url = each<Text>("http://127.0.0.1:8700/Dashly/", "HTTP://127.0.0.1:8700/Dashly")
    expect complaint_about([dashly, forkful_at(url)])
      == "menucast: Forkful has the same url as another service\n"
  })
}

// Each line is another address, in some of its spellings.
const spellings: List<List<Text>> = [
  ["https://eats.example/v1", "HTTPS://Eats.Example./v1/", "https://eats.example:443/%761"],
  ["http://eats.example/v1", "http://eats.example:80/v1"],
  ["https://eats.example", "https://eats.example/"],
  ["https://eats.example/v1?shop=1", "https://eats.example/v1/?shop=1"],
  ["https://eats.example/v1?shop=2"],
  ["https://eats.example:80/v1"],
  ["https://eats.example/V1"],
  ["https://treats.example/v1"],
]

test "two services are refused just when their urls are one address" {
  urls = spellings.flat_map(line => line)
  with_example(() => {
    for at, first in urls {
      for second in urls[at + 1..] {
        write_places([Place { ..dashly, url: first }, forkful_at(second)])
        is_same = spellings.any(line => line.has(first) and line.has(second))
        expect run_command("preview").exit_code == if is_same { 2 } else { 0 }
      }
    }
  })
}

test "a url that can't be called is a mistake in the file" {
  with_example(() => {
    place = each("/Forkful", "/website")
    expect complaint_about_typo("places", place, "/x/..{place}")
      .contains("the url of {place[1..]} ")
  })
}

test "a service can't have the limit days without hours" {
  with_example(() => {
    days = each(`"days": true`, `"days": true, "hours": false`)
    expect complaint_about_typo("places", `"max_choices": 1`, days)
      == "menucast: Forkful has the limit `days`, which needs `hours` too\n"
  })
}

// ## Failures and races

// Whatever else went wrong, a report calls live only what's on sale at today's price, and it warns
// of any service that still has yesterday's.
fn expect_honest(run: CommandResult) {
  for section in run.stdout.split_text("\n\n") {
    place = section.cut(':').0
    if place != "north" and place != "south" { continue }

    right = if place == "north" { dearer_north } else { dearer_south }
    for line in section.lines() {
      name = line.strip_prefix("  live: ") else continue
      expect right.any(item => item.cut_last(' ').0 == name and on_sale(place).has(item))
    }

    expect on_sale(place).all(item => right.has(item))
      or section.contains("WRONG")
      or section.contains("UNKNOWN")
  }

  if run.exit_code == 0 {
    expect on_sale("north") == dearer_north and on_sale("south") == dearer_south
  }
}

fn with_new_prices(story: fn()) {
  with_services(Shop { review_time: 7s }, () => {
    expect run_command("publish").exit_code == 0
    change_menu(`"price": 2,`, `"price": 3,`)
    story()

    run = run_command("publish")
    expect run.exit_code == 0 and run.stdout.count("  live: ") == 6
    expect_honest(run)

    // Calls that failed may still take effect, and must do no harm when they do.
    wait(1m)
    expect run_command("publish").exit_code == 0
    expect on_sale("north") == dearer_north and on_sale("south") == dearer_south
  })
}

test "whatever fails, the report is honest, and publishing again finishes the job" {
  with_new_prices(() => expect_honest(simulate(() => run_command("publish --wait 20s"))))
}

test "an outage that's over within the wait only delays the job, whichever call it begins at" {
  response = each(
    FakeResponse { status: 503 },
    FakeResponse { status: 429 },
    FakeResponse { status: 0 },  // It hangs up.
    FakeResponse { status: 504, delay_ms: 60_000 },
  )

  with_services(Shop { review_time: 7s }, () => {
    expect run_command("publish").exit_code == 0
    change_menu(`"price": 2,`, `"price": 3,`)

    // Only the first read is spared, since a service that fails that is given up on.
    after_calls = each(1..14)
    Peers.shops["north"].outage = Outage { after_calls, response }
    expect run_command("publish").exit_code == 0 and on_sale("north") == dearer_north
    expect Peers.shops["north"].outage?.ends is not none
    expect Peers.shops["north"].writes == 3 + 4  // Two teas were taken down and uploaded, once.
  })
}

test "two people can publish at once, to services that keep failing" (percent: Flakiness) {
  with_new_prices(() => {
    for place in ["north", "south", "website"] { set_peer(place, :flaky(percent)) }
    runs = simulate(only: [], () => tasks.map_index(2, _ => run_command("publish --wait 20s")))
    for run in runs { expect_honest(run) }
    for place in ["north", "south", "website"] { set_peer(place, :ok) }
  })
}

type Flakiness = Int where 0 <= it <= 80

// Lemon is back, and milk has run out. Tea may have a new price too, which takes new listings.
fn with_new_list(story: fn()) {
  with_north_published(() => {
    sell_out("Lemon")
    expect run_command("publish").exit_code == 0
    if each(true, false) { change_menu(`"price": 2,`, `"price": 3,`) }
    sell_out("Milk")
    story()

    wait(1m)
    expect run_command("publish").exit_code == 0
    expect orders_at_north() == ["Cake", "Tea", "Tea + Lemon"]
    expect Peers.shops["south"].orders() == ["Tea", "Tea (Lemon)"]
  })
}

fn expect_told_of_milk(run: CommandResult) {
  for section in run.stdout.split_text("\n\n") {
    shop = Peers.shops.get(section.cut(':').0) else continue
    if shop.orders().any(order => order.contains("Milk")) {
      expect section.contains("WRONG") or section.contains("UNKNOWN")
      expect run.exit_code is 1 | 143  // A simulation may stop it with SIGTERM.
    }
  }
}

test "whatever fails, nothing sold out is put on sale, and the owner is told of any that's left" {
  with_new_list(() => expect_told_of_milk(simulate(() => run_command("publish --wait 20s"))))
}

test "two people can publish what's sold out at once" (percent: Flakiness) {
  with_new_list(() => {
    for place in ["north", "south"] { set_peer(place, :flaky(percent)) }
    runs = simulate(only: [], () => tasks.map_index(2, _ => run_command("publish --wait 20s")))
    for run in runs { expect_told_of_milk(run) }
    for place in ["north", "south"] { set_peer(place, :ok) }
  })
}

test "an outage only delays pauses, whichever call it begins at" {
  response = each(FakeResponse { status: 503 }, FakeResponse { status: 504, delay_ms: 60_000 })
  with_new_list(() => {
    after_calls = each(1..10)
    Peers.shops["north"].outage = Outage { after_calls, response }
    expect run_command("publish").exit_code == 0
    expect orders_at_north() == ["Cake", "Tea", "Tea + Lemon"]
  })
}

test "a catalog that makes no sense is never taken for an empty one" {
  with_services(() => {
    body = each("<html>", "\{\}", `{"listings": [{"id": "a"}, {"id": "a"}]}`)
    set_peer_behavior("north", Behavior { body })
    run = run_command("publish")
    expect run.exit_code == 1 and run.stdout.starts_with("north: UNKNOWN")
  })
}

test "a listing that can't be read is warned of, and hides no others" {
  with_services(() => {
    body = `{"listings": [{"id": "a", "on_sale": {"name": "Pie", "price": -1}}]}`
    set_peer_behavior("north", Behavior { body })
    run = run_command("check")
    expect run.stdout.contains("WRONG and not taken down: listing a")
      and run.stdout.contains("not listed: Cake")
  })
}

// ## Calls that go unanswered

// Each of these is 24 listings where there are no choices.
const pizza_json = `
  {"name": "NAME", "price": 10, "allergy_note": "Has gluten.", "forbidden": [["Small", "Stuffed"]],
   "choices": [
     {"name": "Size", "options": [{"name": "Small"}, {"name": "Large", "price": 4}]},
     {"name": "Crust", "options": [{"name": "Thin"}, {"name": "Stuffed", "price": 2}]},
     {"name": "Extras", "min": 0, "max": 3,
      "options": [{"name": "Olives"}, {"name": "Mushrooms"}, {"name": "Anchovies"}]}]}
  `

const plain_cake = `{"name": "Cake", "price": 5}`
const peanut_cake = `{"name": "Cake", "price": 5, "allergy_note": "Contains peanuts."}`
const soup_json = `{"name": "Soup", "price": 4}`

fn pizzas(count: Int, price: Int = 10) -> List<Text> {
  List.filled_by(count, n => pizza_json.replace("NAME", "Pizza {n}").replace("10,", "{price},"))
}

// North is the only place. It can pause listings, and has no choices.
fn with_flat_north(north: Shop = Shop {}, story: fn()) {
  with_services(Shop { ..north, pausing: :works }, () => {
    limits = Limits { max_allergy_note_length: 80, max_choices: 0, pauses: :listings }
    write_places([Place { name: "north", limits }])
    story()
  })
}

fn trouble_pizzas(call: Call, mishap: Mishap) {
  Peers.shops["north"].troubles.push(Trouble { call, name: "Pizza", mishap })
}

fn held_at_north(name: Str) -> List<Listing> {
  Peers.shops["north"].slots.filter_map((_, slot) => slot.on_sale).filter(held => held.name == name)
}

test "an old cake is taken down, though the pizzas' removals go unanswered" {
  with_flat_north(() => {
    write_dishes(pizzas(1) + [plain_cake])
    expect run_command("publish").exit_code == 0

    write_dishes(pizzas(1, price: 11) + [peanut_cake])
    trouble_pizzas(:removal, each(:dropped, :hung))
    expect run_command("publish --wait 2m").exit_code == 1
    expect held_at_north("Cake").map(cake => cake.allergy_notes) == [["Contains peanuts."]]
  })
}

test "a mispriced soup is sampled, though the pizzas' quotes go unanswered" {
  with_flat_north(Shop { overcharges: "Soup" }, () => {
    write_dishes(pizzas(1) + [soup_json])
    trouble_pizzas(:quote, each(:dropped, :hung))
    run = run_command("publish --wait 2m")
    expect run.exit_code == 1 and held_at_north("Soup").is_empty()
    expect run.stdout.contains("Soup: it was taken down, as an order with no picks cost $50.00")
  })
}

test "a soup is uploaded, though the pizzas' uploads go unanswered" {
  with_flat_north(() => {
    write_dishes(pizzas(1) + [soup_json])
    trouble_pizzas(:upload, each(:dropped, :hung))
    run = run_command("publish --wait 2m")
    expect run.exit_code == 1 and run.stdout.contains("  live: Soup\n")
  })
}

test "whichever listings' calls keep failing, one run makes every other listing's" (
  call: Call,
  seed: u64,
) {
  var rng = random.new(seed)
  names = numbered(26)
  troubled = names.filter(_ => rng.below(8) > 0)
  mishap = one_of<Mishap>(edit rng, [:dropped, :hung, :answered(503)])
  with_flat_north(() => {
    write_dishes(plain_dishes(names, 1))
    expect run_command("publish").exit_code == 0
    if call is :pause { sell_out(names.join(" ")) } else { write_dishes(plain_dishes(names, 2)) }
    Peers.shops["north"].troubles = troubled.map(name => Trouble { call, name, mishap })
    report = run_command("publish --wait 4m").stdout

    for name in names {
      is_troubled = troubled.has(name)
      if call is :pause {
        // It's only taken down if its own pause has failed.
        expect not orders_at_north().has(name)
        expect is_troubled or not Peers.shops["north"].removed.has(name)
      } else if not is_troubled {
        expect report.contains("  live: {name}\n") and held_at_north(name).size == 1
      }
    }
  })
}

test "whichever of a listing's samples keep failing, a wrong one is found" {
  flavours = numbered(4)
  failing = flavours[each(0..4)]
  overcharged = flavours[each(0..4)]
  if failing == overcharged { return }

  mishap = each<Mishap>(:dropped, :answered(400))
  troubles: List<Trouble> = [Trouble { call: :quote, name: "Ice", having: failing, mishap }]
  with_services(Shop { overcharges: overcharged, troubles }, () => {
    options = flavours.map(name => `{"name": "N"}`.replace("N", name)).join(",")
    write_dishes([
      `{"name": "Ice", "price": 3, "choices": [{"name": "Of", "options": [` + options + "]}]}",
    ])
    expect run_command("publish --wait 2m").exit_code == 1 and held_at_north("Ice").is_empty()
  })
}

test "what's sold out is taken down once the wait is over, if its pause hasn't had its turn" {
  with_flat_north(() => {
    names = numbered(26)
    write_dishes(plain_dishes(names, 1))
    expect run_command("publish").exit_code == 0
    sell_out(names.join(" "))
    Peers.shops["north"].troubles = [Trouble { call: :pause, mishap: :dropped }]
    expect run_command("publish --wait 0s").exit_code == 1 and orders_at_north().is_empty()
  })
}

// These are the times from before calls took turns: six batches that hang, or three and two reads.
test "a service that answers nothing takes no longer for the turns" {
  (answers_reads, time_limit) = each((true, 340s), (false, 485s))
  with_flat_north(() => {
    write_dishes(pizzas(2) + plain_dishes(numbered(26), 1))
    expect run_command("publish").exit_code == 0
    write_dishes(pizzas(2, price: 11) + plain_dishes(numbered(26), 1))
    sell_out(numbered(20).join(" "))

    edit north = Peers.shops["north"]
    north.troubles = Call.all.map(call => Trouble { call, mishap: :hung })
    if not answers_reads {
      response = FakeResponse { status: 504, delay_ms: 60_000 }
      north.outage = Outage { after_calls: 1, response, lasts: 24h }
    }

    expect start_command("publish --wait {each("0s", "2m")}").wait_for_exit(time_limit) == 1
  })
}

// ## Wrong listings, while other calls are slow

// It leaves the pizzas' notes whole.
const cuts_cakes_note = Shop { note_length: 11 }

test "a spoiled cake and a mispriced soup are taken down while the pizzas are still being sampled" {
  (dish, name) = each<(Text, Text)>((peanut_cake, "Cake"), (soup_json, "Soup"))
  with_flat_north(Shop { ..cuts_cakes_note, overcharges: "Soup" }, () => {
    write_dishes([dish] + pizzas(10))
    trouble_pizzas(:quote, :slow(1s))
    process = start_command("publish")
    wait(15s)
    expect Peers.shops["north"].removed == [name]
    expect process.wait_for_exit(2m) == 1 and process.stdout().starts_with("north: 240 of 241 live")
  })
}

// The run has pauses to set or lift, and listings to upload and to sample, at any speed.
test "a wrong listing is down within 15 s, whatever other calls are slow and whenever its review ends" (
  seed: u64,
) {
  var rng = random.new(seed)
  review_time = one_of(edit rng, [0s, 100ms * rng.below(900)])
  with_flat_north(Shop { ..cuts_cakes_note, overcharges: "Soup" }, () => {
    write_dishes(pizzas(1))
    if rng.below(2) == 0 { sell_out("Olives") }
    expect run_command("publish").exit_code == 0

    var dishes = pizzas(2) + [peanut_cake, soup_json]
    rng.shuffle(edit dishes)
    write_dishes(dishes)
    sell_out(one_of<Text>(edit rng, ["", "Large", "Cake"]))
    Peers.shops["north"].review_time = review_time
    for call in [Call.pause, Call.upload, Call.quote] {
      slow = Mishap.slow(100ms * rng.below(90))
      trouble_pizzas(call, one_of<Mishap>(edit rng, [:slow(0s), slow, slow, :dropped, :hung]))
    }

    run = run_command("publish --wait 6m")
    north = Peers.shops["north"]
    expect north.longest_wrong <= 15s and north.slots.all((_, slot) => slot.wrong_since is none)
    expect run.stdout.contains("Cake: it was taken down, as its allergy note was changed")
    expect run.stdout.contains("Soup: it was taken down, as an order with no picks cost $50.00")
  })
}

test "a pause that's lost during slow samples is set again, or its listing is taken down" {
  is_pausing_hung = each(false, true)
  with_flat_north(() => {
    write_dishes([plain_cake] + pizzas(1))
    sell_out("Cake")
    trouble_pizzas(:quote, :slow(9s))
    process = start_command("publish --wait 0s")
    wait(5s)
    edit north = Peers.shops["north"]
    for _, edit slot in north.slots { slot.paused = Pause {} }
    if is_pausing_hung { north.troubles.push(Trouble { call: :pause, mishap: :hung }) }

    wait(15s)
    expect not orders_at_north().has("Cake")
    expect Peers.shops["north"].removed.has("Cake") == is_pausing_hung
    expect process.wait_for_exit(2m) == if is_pausing_hung { 1 } else { 0 }
  })
}

test "a listing that turns wrong while its upload waits isn't then sent without its pause" {
  with_flat_north(() => {
    write_dishes([plain_cake])
    sell_out("Cake")
    expect run_command("publish").exit_code == 0

    write_dishes(pizzas(1) + [plain_cake.replace("5", `5, "description": "Rich."`)])
    trouble_pizzas(:upload, :slow(9s))
    process = start_command("publish")
    wait(2s)
    meddle()
    wait(15s)
    expect held_at_north("Cake").is_empty()
    expect process.wait_for_exit(2m) == 0 and held_at_north("Cake")[0].description == "Rich."
  })
}

test "a review that ends during slow samples is still waited for, and isn't called unchecked" {
  with_flat_north(() => {
    write_dishes(pizzas(1))
    expect run_command("publish").exit_code == 0

    write_dishes(pizzas(1) + [plain_cake])
    Peers.shops["north"].review_time = 10s
    trouble_pizzas(:quote, :slow(5s))
    expect run_command("publish --wait 0s").exit_code == 3
  })
}

test "a wrong listing's removal doesn't lose the right one that's sent while it's being tried again" (
  tenths: Tenths,
) {
  with_flat_north(() => {
    write_dishes([plain_cake])
    expect run_command("publish").exit_code == 0

    meddle()
    Peers.shops["north"].troubles = [Call.removal, Call.upload].map(call => Trouble {
      call,
      name: "Cake",
      mishap: :answered(503),
    })

    process = start_command("publish")
    wait(50ms * tenths)
    Peers.shops["north"].troubles.clear()
    expect process.wait_for_exit(1m) == 0 and on_sale("north") == ["Cake 500"]
  })
}
