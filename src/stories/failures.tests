// Services that fail, and runs that race each other.
import tasks
import server/scenarios {
  Behavior, CommandResult, FakeResponse, Peers, run_command, set_peer, set_peer_behavior, wait,
}
import ../fake_services { Outage, Services, Shop }
import ./setup {
  change_menu, dearer_north, dearer_south, on_sale, orders_at_north, sell_out, with_north_published,
  with_services,
}

with scenarios
with Peers = Services {}

// Whatever else went wrong, a report calls live only what's on sale at today's price, and it warns
// of any service that still has yesterday's.
fn expect_honest(run: CommandResult) {
  for section in run.stdout.split_text("\n\n") {
    place = section.cut(':').0
    if place != "north" and place != "south" { continue }

    right = if place == "north" { dearer_north } else { dearer_south }
    for line in section.lines() {
      name = line.strip_prefix("  live: ") else continue
      expect right.any(item => item.cut_last(' ').0 == name and on_sale(place).has(item))
    }

    expect on_sale(place).all(item => right.has(item))
      or section.contains("WRONG")
      or section.contains("UNKNOWN")
  }

  if run.exit_code == 0 {
    expect on_sale("north") == dearer_north and on_sale("south") == dearer_south
  }
}

fn with_new_prices(story: fn()) {
  with_services(Shop { review_time: 7s }, () => {
    expect run_command("publish").exit_code == 0
    change_menu(`"price": 2,`, `"price": 3,`)
    story()

    run = run_command("publish")
    expect run.exit_code == 0 and run.stdout.count("  live: ") == 6
    expect_honest(run)

    // Calls that failed may still take effect, and must do no harm when they do.
    wait(1m)
    expect run_command("publish").exit_code == 0
    expect on_sale("north") == dearer_north and on_sale("south") == dearer_south
  })
}

type Flakiness = Int where 0 <= it <= 80

// Lemon is back, and milk has run out. Tea may have a new price too, which takes new listings.
fn with_new_list(story: fn()) {
  with_north_published(() => {
    sell_out("Lemon")
    expect run_command("publish").exit_code == 0
    if each(true, false) { change_menu(`"price": 2,`, `"price": 3,`) }
    sell_out("Milk")
    story()

    wait(1m)
    expect run_command("publish").exit_code == 0
    expect orders_at_north() == ["Cake", "Tea", "Tea + Lemon"]
    expect Peers.shops["south"].orders() == ["Tea", "Tea (Lemon)"]
  })
}

fn expect_told_of_milk(run: CommandResult) {
  for section in run.stdout.split_text("\n\n") {
    shop = Peers.shops.get(section.cut(':').0) else continue
    if shop.orders().any(order => order.contains("Milk")) {
      expect section.contains("WRONG") or section.contains("UNKNOWN")
      expect run.exit_code is 1 | 143  // A simulation may stop it with SIGTERM.
    }
  }
}

test "whatever fails, the report is honest, and publishing again finishes the job" {
  with_new_prices(() => expect_honest(simulate(() => run_command("publish --wait 20s"))))
}

test "an outage that's over within the wait only delays the job, whichever call it begins at" {
  response = each(
    FakeResponse { status: 503 },
    FakeResponse { status: 429 },
    FakeResponse { status: 0 },  // It hangs up.
    FakeResponse { status: 504, delay_ms: 60_000 },
  )

  with_services(Shop { review_time: 7s }, () => {
    expect run_command("publish").exit_code == 0
    change_menu(`"price": 2,`, `"price": 3,`)

    // Only the first read is spared, since a service that fails that is given up on.
    after_calls = each(1..14)
    Peers.shops["north"].outage = Outage { after_calls, response }
    expect run_command("publish").exit_code == 0 and on_sale("north") == dearer_north
    expect Peers.shops["north"].outage?.ends is not none
    expect Peers.shops["north"].writes == 3 + 4  // Two teas were taken down and uploaded, once.
  })
}

test "two people can publish at once, to services that keep failing" (percent: Flakiness) {
  with_new_prices(() => {
    for place in ["north", "south", "website"] { set_peer(place, :flaky(percent)) }
    runs = simulate(only: [], () => tasks.map_index(2, _ => run_command("publish --wait 20s")))
    for run in runs { expect_honest(run) }
    for place in ["north", "south", "website"] { set_peer(place, :ok) }
  })
}

test "whatever fails, nothing sold out is put on sale, and the owner is told of any that's left" {
  with_new_list(() => expect_told_of_milk(simulate(() => run_command("publish --wait 20s"))))
}

test "two people can publish what's sold out at once" (percent: Flakiness) {
  with_new_list(() => {
    for place in ["north", "south"] { set_peer(place, :flaky(percent)) }
    runs = simulate(only: [], () => tasks.map_index(2, _ => run_command("publish --wait 20s")))
    for run in runs { expect_told_of_milk(run) }
    for place in ["north", "south"] { set_peer(place, :ok) }
  })
}

test "an outage only delays pauses, whichever call it begins at" {
  response = each(FakeResponse { status: 503 }, FakeResponse { status: 504, delay_ms: 60_000 })
  with_new_list(() => {
    after_calls = each(1..10)
    Peers.shops["north"].outage = Outage { after_calls, response }
    expect run_command("publish").exit_code == 0
    expect orders_at_north() == ["Cake", "Tea", "Tea + Lemon"]
  })
}

test "a catalog that makes no sense is never taken for an empty one" {
  with_services(() => {
    body = each("<html>", "\{\}", `{"listings": [{"id": "a"}, {"id": "a"}]}`)
    set_peer_behavior("north", Behavior { body })
    run = run_command("publish")
    expect run.exit_code == 1 and run.stdout.starts_with("north: UNKNOWN")
  })
}

test "a listing that can't be read is warned of, and hides no others" {
  with_services(() => {
    body = `{"listings": [{"id": "a", "on_sale": {"name": "Pie", "price": -1}}]}`
    set_peer_behavior("north", Behavior { body })
    run = run_command("check")
    expect run.stdout.contains("WRONG and not taken down: listing a")
      and run.stdout.contains("not listed: Cake")
  })
}
