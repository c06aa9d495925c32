// Some of a service's calls are slow or go unanswered, and the others mustn't suffer for it.
import random
import server/scenarios { FakeResponse, Peers, run_command, start_command, wait }
import ../drawn { one_of }
import ../fake_services { Call, Mishap, Outage, Services, Shop, Trouble }
import ../limits { Limits }
import ../listing { Listing }
import ../pause { Pause }
import ./setup {
  Place, Tenths, meddle, numbered, on_sale, orders_at_north, plain_dishes, sell_out, with_services,
  write_dishes, write_places,
}

with scenarios
with Peers = Services {}

// Each of these is 24 listings where there are no choices.
const pizza_json = `
  {"name": "NAME", "price": 10, "allergy_note": "Has gluten.", "forbidden": [["Small", "Stuffed"]],
   "choices": [
     {"name": "Size", "options": [{"name": "Small"}, {"name": "Large", "price": 4}]},
     {"name": "Crust", "options": [{"name": "Thin"}, {"name": "Stuffed", "price": 2}]},
     {"name": "Extras", "min": 0, "max": 3,
      "options": [{"name": "Olives"}, {"name": "Mushrooms"}, {"name": "Anchovies"}]}]}
  `

const plain_cake = `{"name": "Cake", "price": 5}`
const peanut_cake = `{"name": "Cake", "price": 5, "allergy_note": "Contains peanuts."}`
const soup_json = `{"name": "Soup", "price": 4}`

fn pizzas(count: Int, price: Int = 10) -> List<Text> {
  List.filled_by(count, n => pizza_json.replace("NAME", "Pizza {n}").replace("10,", "{price},"))
}

// North is the only place. It can pause listings, and has no choices.
fn with_flat_north(north: Shop = Shop {}, story: fn()) {
  with_services(Shop { ..north, pausing: :works }, () => {
    limits = Limits { max_allergy_note_length: 80, max_choices: 0, pauses: :listings }
    write_places([Place { name: "north", limits }])
    story()
  })
}

fn trouble_pizzas(call: Call, mishap: Mishap) {
  Peers.shops["north"].troubles.push(Trouble { call, name: "Pizza", mishap })
}

fn held_at_north(name: Str) -> List<Listing> {
  Peers.shops["north"].slots.filter_map((_, slot) => slot.on_sale).filter(held => held.name == name)
}

// It leaves the pizzas' notes whole.
const cuts_cakes_note = Shop { note_length: 11 }

// ## Calls that go unanswered

test "an old cake is taken down, though the pizzas' removals go unanswered" {
  with_flat_north(() => {
    write_dishes(pizzas(1) + [plain_cake])
    expect run_command("publish").exit_code == 0

    write_dishes(pizzas(1, price: 11) + [peanut_cake])
    trouble_pizzas(:removal, each(:dropped, :hung))
    expect run_command("publish --wait 2m").exit_code == 1
    expect held_at_north("Cake").map(cake => cake.allergy_notes) == [["Contains peanuts."]]
  })
}

test "a mispriced soup is sampled, though the pizzas' quotes go unanswered" {
  with_flat_north(Shop { overcharges: "Soup" }, () => {
    write_dishes(pizzas(1) + [soup_json])
    trouble_pizzas(:quote, each(:dropped, :hung))
    run = run_command("publish --wait 2m")
    expect run.exit_code == 1 and held_at_north("Soup").is_empty()
    expect run.stdout.contains("Soup: it was taken down, as an order with no picks cost $50.00")
  })
}

test "a soup is uploaded, though the pizzas' uploads go unanswered" {
  with_flat_north(() => {
    write_dishes(pizzas(1) + [soup_json])
    trouble_pizzas(:upload, each(:dropped, :hung))
    run = run_command("publish --wait 2m")
    expect run.exit_code == 1 and run.stdout.contains("  live: Soup\n")
  })
}

test "whichever listings' calls keep failing, one run makes every other listing's" (
  call: Call,
  seed: u64,
) {
  var rng = random.new(seed)
  names = numbered(26)
  troubled = names.filter(_ => rng.below(8) > 0)
  mishap = one_of<Mishap>(edit rng, [:dropped, :hung, :answered(503)])
  with_flat_north(() => {
    write_dishes(plain_dishes(names, 1))
    expect run_command("publish").exit_code == 0
    if call is :pause { sell_out(names.join(" ")) } else { write_dishes(plain_dishes(names, 2)) }
    Peers.shops["north"].troubles = troubled.map(name => Trouble { call, name, mishap })
    report = run_command("publish --wait 4m").stdout

    for name in names {
      is_troubled = troubled.has(name)
      if call is :pause {
        // It's only taken down if its own pause has failed.
        expect not orders_at_north().has(name)
        expect is_troubled or not Peers.shops["north"].removed.has(name)
      } else if not is_troubled {
        expect report.contains("  live: {name}\n") and held_at_north(name).size == 1
      }
    }
  })
}

test "whichever of a listing's samples keep failing, a wrong one is found" {
  flavours = numbered(4)
  failing = flavours[each(0..4)]
  overcharged = flavours[each(0..4)]
  if failing == overcharged { return }

  mishap = each<Mishap>(:dropped, :answered(400))
  troubles: List<Trouble> = [Trouble { call: :quote, name: "Ice", having: failing, mishap }]
  with_services(Shop { overcharges: overcharged, troubles }, () => {
    options = flavours.map(name => `{"name": "N"}`.replace("N", name)).join(",")
    write_dishes([
      `{"name": "Ice", "price": 3, "choices": [{"name": "Of", "options": [` + options + "]}]}",
    ])
    expect run_command("publish --wait 2m").exit_code == 1 and held_at_north("Ice").is_empty()
  })
}

test "what's sold out is taken down once the wait is over, if its pause hasn't had its turn" {
  with_flat_north(() => {
    names = numbered(26)
    write_dishes(plain_dishes(names, 1))
    expect run_command("publish").exit_code == 0
    sell_out(names.join(" "))
    Peers.shops["north"].troubles = [Trouble { call: :pause, mishap: :dropped }]
    expect run_command("publish --wait 0s").exit_code == 1 and orders_at_north().is_empty()
  })
}

test "so it is if the wait runs out while other listings are being removed" {
  with_flat_north(() => {
    names = numbered(60)
    write_dishes(plain_dishes(names, 1))
    expect run_command("publish").exit_code == 0
    sell_out(names.join(" "))
    Peers.shops["north"].troubles = [
      Trouble { call: :pause, mishap: :dropped },
      Trouble { call: :removal, mishap: :slow(2s) },
    ]

    run = run_command("publish --wait {each(4..10)}s")
    expect run.exit_code == 1 and orders_at_north().is_empty()
  })
}

// These are the times from before calls took turns: six batches that hang, or three and two reads.
test "a service that answers nothing takes no longer for the turns" {
  (answers_reads, time_limit) = each((true, 340s), (false, 485s))
  with_flat_north(() => {
    write_dishes(pizzas(2) + plain_dishes(numbered(26), 1))
    expect run_command("publish").exit_code == 0
    write_dishes(pizzas(2, price: 11) + plain_dishes(numbered(26), 1))
    sell_out(numbered(20).join(" "))

    edit north = Peers.shops["north"]
    north.troubles = Call.all.map(call => Trouble { call, mishap: :hung })
    if not answers_reads {
      response = FakeResponse { status: 504, delay_ms: 60_000 }
      north.outage = Outage { after_calls: 1, response, lasts: 24h }
    }

    expect start_command("publish --wait {each("0s", "2m")}").wait_for_exit(time_limit) == 1
  })
}

// ## Wrong listings, while other calls are slow

test "a spoiled cake and a mispriced soup are taken down while the pizzas are still being sampled" {
  (dish, name) = each<(Text, Text)>((peanut_cake, "Cake"), (soup_json, "Soup"))
  with_flat_north(Shop { ..cuts_cakes_note, overcharges: "Soup" }, () => {
    write_dishes([dish] + pizzas(10))
    trouble_pizzas(:quote, :slow(1s))
    process = start_command("publish")
    wait(15s)
    expect Peers.shops["north"].removed == [name]
    expect process.wait_for_exit(2m) == 1 and process.stdout().starts_with("north: 240 of 241 live")
  })
}

// The run has pauses to set or lift, and listings to upload and to sample, at any speed.
test "a wrong listing is down within 15 s, whatever other calls are slow and whenever its review ends" (
  seed: u64,
) {
  var rng = random.new(seed)
  review_time = one_of(edit rng, [0s, 100ms * rng.below(900)])
  with_flat_north(Shop { ..cuts_cakes_note, overcharges: "Soup" }, () => {
    write_dishes(pizzas(1))
    if rng.below(2) == 0 { sell_out("Olives") }
    expect run_command("publish").exit_code == 0

    var dishes = pizzas(2) + [peanut_cake, soup_json]
    rng.shuffle(edit dishes)
    write_dishes(dishes)
    sell_out(one_of<Text>(edit rng, ["", "Large", "Cake"]))
    Peers.shops["north"].review_time = review_time
    for call in [Call.pause, Call.upload, Call.quote] {
      slow = Mishap.slow(100ms * rng.below(90))
      trouble_pizzas(call, one_of<Mishap>(edit rng, [:slow(0s), slow, slow, :dropped, :hung]))
    }

    run = run_command("publish --wait 6m")
    north = Peers.shops["north"]
    expect north.longest_wrong <= 15s and north.slots.all((_, slot) => slot.wrong_since is none)
    expect run.stdout.contains("Cake: it was taken down, as its allergy note was changed")
    expect run.stdout.contains("Soup: it was taken down, as an order with no picks cost $50.00")
  })
}

test "a pause that's lost during slow samples is set again, or its listing is taken down" {
  is_pausing_hung = each(false, true)
  with_flat_north(() => {
    write_dishes([plain_cake] + pizzas(1))
    sell_out("Cake")
    trouble_pizzas(:quote, :slow(9s))
    process = start_command("publish --wait 0s")
    wait(5s)
    edit north = Peers.shops["north"]
    for _, edit slot in north.slots { slot.paused = Pause {} }
    if is_pausing_hung { north.troubles.push(Trouble { call: :pause, mishap: :hung }) }

    wait(15s)
    expect not orders_at_north().has("Cake")
    expect Peers.shops["north"].removed.has("Cake") == is_pausing_hung
    expect process.wait_for_exit(2m) == if is_pausing_hung { 1 } else { 0 }
  })
}

test "a listing that turns wrong while its upload waits isn't then sent without its pause" {
  with_flat_north(() => {
    write_dishes([plain_cake])
    sell_out("Cake")
    expect run_command("publish").exit_code == 0

    write_dishes(pizzas(1) + [plain_cake.replace("5", `5, "description": "Rich."`)])
    trouble_pizzas(:upload, :slow(9s))
    process = start_command("publish")
    wait(2s)
    meddle()
    wait(15s)
    expect held_at_north("Cake").is_empty()
    expect process.wait_for_exit(2m) == 0 and held_at_north("Cake")[0].description == "Rich."
  })
}

test "a review that ends during slow samples is still waited for, and isn't called unchecked" {
  with_flat_north(() => {
    write_dishes(pizzas(1))
    expect run_command("publish").exit_code == 0

    write_dishes(pizzas(1) + [plain_cake])
    Peers.shops["north"].review_time = 10s
    trouble_pizzas(:quote, :slow(5s))
    expect run_command("publish --wait 0s").exit_code == 3
  })
}

test "a wrong listing's removal doesn't lose the right one that's sent while it's being tried again" (
  tenths: Tenths,
) {
  with_flat_north(() => {
    write_dishes([plain_cake])
    expect run_command("publish").exit_code == 0

    meddle()
    Peers.shops["north"].troubles = [Call.removal, Call.upload].map(call => Trouble {
      call,
      name: "Cake",
      mishap: :answered(503),
    })

    process = start_command("publish")
    wait(50ms * tenths)
    Peers.shops["north"].troubles.clear()
    expect process.wait_for_exit(1m) == 0 and on_sale("north") == ["Cake 500"]
  })
}
