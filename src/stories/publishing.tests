// Publishing a menu, waiting for its reviews, and checking what's live.
import random
import server/scenarios {
  Behavior, FakeResponse, Peers, run_command, set_peer, set_peer_behavior, start_command, wait,
  write_file,
}
import ../drawn { random_limits, random_markup }
import ../drawn_files { valid_menu_file }
import ../fake_services { Outage, Services, Shop, refused_removals }
import ../plan
import ./setup {
  Place, change_menu, dearer_north, meddle, north_menu, numbered, on_sale, plain_dishes, small_menu,
  south_menu, with_services, write_dishes, write_places,
}

with scenarios
with Peers = Services {}

// ## Publishing

test "the owner learns what's live in each place, and what was left out" {
  with_services(() => {
    run = run_command("publish")
    expect run.exit_code == 0 and run.stdout == """
      north: 3 of 3 live, 3 uploaded, 0 taken down
        live: Cake
        live: Tea (Milk)
        live: Tea

      south: 3 of 3 live, 3 uploaded, 0 taken down
        live: Tea (Milk)
        live: Tea (Lemon)
        live: Tea
        left out: Cake: its allergy note can't be shown

      website: the whole menu is live, and was uploaded

      """
    expect on_sale("north") == north_menu and on_sale("south") == south_menu
  })
}

// model.tests checks that a plan is right. This checks that it's the right plan that gets there.
test "each service ends up with the file's dishes, at its own markup and limits" (seed: u64) {
  var rng = random.new(seed)
  file = valid_menu_file(edit rng)
  services = ["north", "south"].map(name => {
    Place { name, markup: random_markup(edit rng), limits: random_limits(edit rng) }
  })

  with_services(() => {
    // What's on sale to begin with is another menu.
    expect run_command("publish").exit_code == 0
    write_file("menu.json", file.text)
    write_places(services)
    for place in services { Peers.shops[place.name].knows_days = place.limits.days }

    run = run_command("publish")
    expect run.exit_code == 0
    for Place { name, markup, limits, .. } in services {
      planned = plan.plan(file.dishes, markup, limits)
      held = Peers.shops[name].slots.filter_map((_, slot) => slot.on_sale)
      expect held.sorted_by(listing => listing.name[..])
        == planned.offers.map(offer => offer.listing).sorted_by(listing => listing.name[..])

      section = run.stdout.split_text("\n\n").first_where(part => part.starts_with("{name}:"))
        else panic("{name} has no report")
      expect section.lines()
          .filter_map(line => line.strip_prefix("  live: "))
          .map(line => Text(line))
        == planned.offers.map(offer => offer.listing.name)
      expect section.lines()
          .filter_map(line => line.strip_prefix("  left out: "))
          .map(line => Text(line))
        == planned.left_out.map(
          omission => Text("{omission.label()}: {omission.reason.explanation}")
        )
    }
  })
}

test "only the differences are uploaded" {
  with_services(() => {
    expect run_command("publish").exit_code == 0 and run_command("publish").exit_code == 0
    expect Peers.shops["north"].writes == 3 and Peers.shops["south"].writes == 3

    change_menu(`"price": 5`, `"price": 6`)
    expect run_command("publish").stdout.starts_with("north: 3 of 3 live, 1 uploaded, 1 taken down")
    expect on_sale("north")[0] == "Cake 660" and Peers.shops["south"].writes == 3
  })
}

test "a dish that gains an allergy note is removed where that can't be shown" {
  with_services(() => {
    expect run_command("publish").exit_code == 0
    change_menu(`"price": 2,`, `"price": 2, "allergy_note": "Contains soy.",`)
    expect run_command("publish").stdout.contains("  removed: Tea\n")
    expect on_sale("south").is_empty() and on_sale("north") == north_menu
  })
}

test "a listing whose allergy note comes back cut short is taken down" {
  with_services(Shop { note_length: 8 }, () => {
    run = run_command("publish")
    expect run.exit_code == 1 and on_sale("north") == north_menu[1..]
    expect run.stdout.contains(
      "not listed: Cake: it was taken down, as its allergy note was changed"
    )
  })
}

test "the owner is warned of a wrong listing that can't be taken down" {
  with_services(Shop { note_length: 8, troubles: [refused_removals] }, () => {
    run = run_command("publish")
    expect run.exit_code == 1 and run.stdout.contains("WRONG and not taken down: Cake: its allergy")
  })
}

test "a rejected listing is reported, and isn't sent again" {
  with_services(Shop { rejects: "Cake" }, () => {
    for _ in 0..2 {
      run = run_command("publish")
      expect run.exit_code == 1 and run.stdout.contains("  rejected: Cake: needs a\u{fffd}photo\n")
      expect Peers.shops["north"].writes == 3
    }
  })
}

test "a rejection with no reason doesn't keep an old price on sale" {
  with_services(Shop { rejects: "Cake", unsaid: ["reason"] }, () => {
    expect run_command("publish").exit_code == 1
    change_menu(`"price": 2,`, `"price": 3,`)
    run = run_command("publish")
    expect on_sale("north") == dearer_north[1..]
    expect run.stdout.contains("  rejected: Cake: no reason was given\n")
  })
}

test "the owner is told of a rejection that doesn't repeat the listing" {
  with_services(Shop { rejects: "Cake", unsaid: ["listing"] }, () => {
    expect run_command("publish").stdout.contains("  rejected: Cake: needs a\u{fffd}photo\n")
  })
}

test "a broken service doesn't stop the others" {
  with_services(() => {
    set_peer("north", each(:down, :stall, :status(401), :status(503)))
    run = run_command("publish")
    expect run.exit_code == 1 and run.stdout.starts_with("north: UNKNOWN what's live: ")
    expect on_sale("south") == south_menu
  })
}

test "a service that hangs doesn't make the others wait" {
  with_services(() => {
    set_peer("north", :stall)
    process = start_command("publish")
    wait(2s)
    expect on_sale("south") == south_menu and Peers.site.uploads.size == 1
    expect process.wait_for_exit(10m) == 1
  })
}

test "new wording that doesn't get through needs attention, though the dish is live" {
  with_services(() => {
    expect run_command("publish").exit_code == 0
    change_menu("Rich.", "Very rich.")
    set_peer_behavior("north", Behavior { path: "/listings/", response: :status(400) })
    run = run_command("publish")
    expect run.exit_code == 1
      and run.stdout.contains("  live: Cake: its wording isn't the menu's (")
  })
}

// ## Reviews

test "a slow review is waited for, and doesn't hold up the other services" {
  with_services(Shop { review_time: 20m }, () => {
    process = start_command("publish")
    wait(1m)
    expect on_sale("north").is_empty() and on_sale("south") == south_menu
    expect process.stderr() == "north: waiting for 3 listings\n"

    // An outage doesn't end the wait.
    set_peer("north", :down)
    wait(2m)
    set_peer("north", :ok)
    expect process.wait_for_exit(18m) == 0 and on_sale("north") == north_menu
  })
}

test "a review that outlasts the wait is picked up by the next run" {
  with_services(Shop { review_time: 3m }, () => {
    run = run_command("publish --wait {each("0s", "1m")}")
    expect run.exit_code == 3 and run.stdout.contains("  in review: Cake\n")
    expect run_command("publish").exit_code == 0 and Peers.shops["north"].writes == 3
  })
}

test "an old price isn't charged during a review, but old wording may stay up" {
  with_services(Shop { review_time: 1m }, () => {
    expect run_command("publish").exit_code == 0

    change_menu("Rich.", "Very rich.")
    expect run_command("publish --wait 0s").stdout.contains("in review: Cake: still on sale with")
    expect on_sale("north") == north_menu

    change_menu(`"price": 5`, `"price": 6`)
    expect run_command("publish --wait 0s").exit_code == 3 and on_sale("north") == north_menu[1..]
  })
}

test "Ctrl-C ends the wait with a report" {
  with_services(Shop { review_time: 20m }, () => {
    process = start_command("publish")
    wait(12s)
    process.signal(:int)
    expect process.wait_for_exit(1s) == 130
    expect process.stdout().contains("  in review: Cake\n")
      and process.stdout().contains("south: 3 of 3")
  })
}

test "a service that hangs on uploads isn't sent the whole menu at once" {
  with_services(() => {
    write_dishes(plain_dishes(numbered(40), 1))
    set_peer_behavior("north", Behavior { path: "/listings/", response: :stall })
    run = run_command("publish --wait 0s")
    expect run.exit_code == 1 and run.stdout.count("not tried") == 32

    // Given time, each has its turn.
    later = run_command("publish")
    expect later.exit_code == 1 and later.stdout.count("no response arrived in time") == 40
  })
}

// ## Sample orders

test "a listing that reads back right but is charged wrong is taken down" {
  with_services(Shop { option_fee: 1 }, () => {
    run = run_command("publish")
    expect run.exit_code == 1 and on_sale("north") == north_menu[..2]
    expect run.stdout.contains(
      "Tea: it was taken down, as an order with Lemon cost $2.21 and not $2.20"
    )
  })
}

test "new wording is priced once it's on sale, though the old wording was priced right" {
  with_services(Shop { review_time: 1m }, () => {
    expect run_command("publish").exit_code == 0
    change_menu(`"price": 2,`, `"price": 2, "description": "Hot.",`)
    process = start_command("publish")
    wait(30s)
    Peers.shops["north"].option_fee = 1
    expect process.wait_for_exit(1m) == 1 and on_sale("north") == north_menu[..2]
  })
}

test "a listing that takes more picks than the kitchen allows is taken down" {
  with_services(Shop { ignores_max: true }, () => {
    write_file(
      "menu.json",
      small_menu.replace(`"max": 2`, `"max": 1`).replace(`[["Milk", "Lemon"]]`, "[]"),
    )
    run = run_command("publish")
    expect run.exit_code == 1 and on_sale("north") == ["Cake 550"]
    expect run.stdout.contains("an order with Milk, Lemon was accepted, which the kitchen forbids")
  })
}

test "a listing isn't called live, nor taken down, if it can't be priced" {
  with_services(() => {
    set_peer_behavior("north", Behavior { path: "/quotes", response: :status(500) })
    run = run_command("publish")
    expect run.exit_code == 1 and run.stdout.starts_with("north: 0 of 3 live")
    expect run.stdout.contains("on sale but unchecked: Cake: ") and on_sale("north") == north_menu
  })
}

test "a quote that makes no sense isn't taken for silence" {
  with_services(() => {
    write_dishes(plain_dishes(numbered(40), 1))
    body = each("<html>", `{"total": 1.5}`)
    set_peer_behavior("north", Behavior { path: "/quotes", body })
    run = run_command("publish")
    expect run.exit_code == 1 and run.stdout.count("isn't the expected JSON") == 40
  })
}

test "a service that goes down before its samples are priced is asked again" {
  // It's read, takes three uploads and is read back.
  outage = Outage { after_calls: 5, response: FakeResponse { status: 503 } }
  with_services(Shop { option_fee: 1, outage }, () => {
    expect run_command("publish").exit_code == 1 and on_sale("north") == north_menu[..2]
  })
}

// ## Checking

test "check finds what was changed by hand, and publish puts it right" {
  with_services(() => {
    expect run_command("publish").exit_code == 0 and run_command("check").exit_code == 0
    meddle()

    run = run_command("check")
    expect run.exit_code == 1 and Peers.shops["north"].writes == 3
    expect run.stdout.lines().first_items(3) == [
      "north: 2 of 3 live, 0 uploaded, 0 taken down",
      "  WRONG and not taken down: Pie: it isn't on the menu in this form",
      "  WRONG and not taken down: Cake: its price was changed",
    ]

    expect run_command("publish").exit_code == 0 and on_sale("north") == north_menu
  })
}

test "a dish that's still on sale isn't said to be removed" {
  with_services(Shop { ignores_removals: true }, () => {
    meddle()
    run = run_command("publish --wait 1m")
    expect run.exit_code == 1 and run.stdout.contains("  WRONG and not taken down: Pie: ")
    expect not run.stdout.contains("removed: Pie")
    expect run.stdout.starts_with("north: 3 of 3 live, 3 uploaded, 0 taken down\n")
  })
}

test "the report counts and names just what has gone, however and whenever removals are done" {
  shop = each(Shop {}, Shop { troubles: [refused_removals] }, Shop { ignores_removals: true })
  comes_round = each(true, false)
  with_services(shop, () => {
    expect run_command("publish").exit_code == 0
    meddle()
    change_menu(`"price": 5`, `"price": 6`)
    ids = Peers.shops["north"].slots.keys()
    process = start_command("publish --wait 1m")
    wait(20s)
    if comes_round { Peers.shops["north"].ignores_removals = false }
    _ = process.wait_for_exit(2m)

    report = process.stdout().cut_text("\n\n").0
    gone = ids.filter(id => not Peers.shops["north"].slots.has(id))
    expect report.contains(" uploaded, {gone.size} taken down\n")
    expect report.contains("removed: Pie") == gone.has("by hand")
    expect not report.contains("it was taken down")
  })
}

test "check uploads nothing, even where nothing is listed" {
  with_services(() => {
    run = run_command("check")
    expect run.exit_code == 1
      and run.stdout.contains("not listed: Cake: the service doesn't show it")
    expect run.stdout.ends_with("website: WRONG, as customers don't see the current page\n")
    expect Peers.shops["north"].writes == 0 and Peers.site.uploads.is_empty()
  })
}
