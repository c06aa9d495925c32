// Publishing what's sold out.
import json
import random
import server/scenarios {
  Peers, remove_file, run_command, set_peer, start_command, wait, write_file,
}
import ../drawn { random_limits, random_markup }
import ../drawn_files { valid_menu_file }
import ../fake_services { Pausing, Services, Shop, Slot, Trouble, refused_removals }
import ../limits { Limits, Pauses }
import ../main { with_files }
import ../pause { Pause }
import ../plan
import ../sold_out_model { orders_left, random_entries, what_is_left }
import ./setup {
  Place, change_menu, meddle, north_menu, north_orders, north_that_pauses, on_sale, orders_at_north,
  pausing_shop, printed_by, sell_out, south_menu, with_north_published, with_services,
  write_all_places, write_dishes, write_places,
}

with scenarios
with Peers = Services {}

fn spoil_pauses() {
  refusal = each<u16?>(403, 503, none)
  edit north = Peers.shops["north"]
  if refusal is some(status) {
    north.troubles.push(Trouble { call: :pause, mishap: :answered(status) })
  } else {
    north.pausing = :ignored
  }
}

// ## Pausing, replacing and removing

test "where nothing can be paused, a listing is removed or replaced until it's back" {
  with_services(() => {
    expect run_command("publish").exit_code == 0
    sell_out("Lemon")
    before = run_command("check")
    expect before.exit_code == 1
    for name in ["Tea", "Tea (Lemon)"] {
      expect before.stdout.contains(
        "not taken down: {name}: it could still sell something sold out"
      )
    }

    run = run_command("publish")
    expect run.exit_code == 0 and run.stdout == """
      north: 3 of 3 live, 1 uploaded, 1 taken down
        live: Cake
        live: Tea (Milk)
        live: Tea
        sold out: Tea (Lemon)

      south: 2 of 2 live, 0 uploaded, 1 taken down
        live: Tea (Milk)
        live: Tea
        removed: Tea (Lemon)
        sold out: Tea (Lemon)
        left out: Cake: its allergy note can't be shown

      website: the whole menu is live, and was uploaded

      """
    expect Peers.shops["north"].slots.all((_, slot) => slot.on_sale?.choices == [])
    expect on_sale("south") == south_menu[1..] and run_command("check").exit_code == 0

    sell_out("")
    expect run_command("check").stdout.contains("down: Tea: it isn't on the menu in this form")
    expect run_command("publish").stdout.starts_with("north: 3 of 3 live, 1 uploaded, 1 taken down")
    expect on_sale("south") == south_menu
  })
}

test "where options can be paused, selling out and coming back upload and remove nothing" {
  with_services(pausing_shop, () => {
    if each(true, false) { expect run_command("publish").exit_code == 0 }
    sell_out("Cake Lemon")
    run = run_command("publish")
    expect run.exit_code == 0 and run.stdout.starts_with("north: 2 of 2 live, ")
    expect run.stdout.lines()[1..6]
      == ["  live: Tea (Milk)", "  live: Tea", "  sold out: Cake", "  sold out: Tea (Lemon)", ""]
    expect orders_at_north() == ["Tea", "Tea (Milk)"] and run_command("check").exit_code == 0

    sell_out("")
    expect run_command("publish --wait 0s").exit_code == 0 and orders_at_north() == north_orders
    expect Peers.shops["north"].writes == 3
  })
}

test "where only listings can be paused, one with a sold-out option is replaced" {
  with_services(pausing_shop, () => {
    write_all_places(north_that_pauses(:listings))
    expect run_command("publish").exit_code == 0

    sell_out("Milk Lemon")
    expect run_command("publish").stdout.starts_with("north: 2 of 2 live, 1 uploaded, 1 taken down")
    expect orders_at_north() == ["Cake", "Tea"] and on_sale("north") == north_menu
  })
}

test "as the list changes, a service takes just the orders that aren't sold out" (
  seed: u64,
  pauses: Pauses,
) {
  var rng = random.new(seed)
  file = valid_menu_file(edit rng)
  markup = random_markup(edit rng)
  limits = Limits { ..random_limits(edit rng), pauses }
  offers = plan.plan(file.dishes, markup, limits).offers
  pausing: Pausing = if pauses is :nothing { :unknown } else { :works }
  with_services(Shop { pausing, knows_days: limits.days }, () => {
    write_file("menu.json", file.text)
    write_places([Place { name: "north", markup, limits }])
    for _ in 0..3 {
      entries = random_entries(edit rng, file.dishes)
      write_file("sold_out.json", json.encode(entries))
      run = run_command("publish")
      live = offers.count(offer => what_is_left(entries, file.dishes, offer) is not none)
      expect run.exit_code == 0 and run.stdout.starts_with("north: {live} of {live} live")

      expected = offers.flat_map(offer => {
        orders_left(entries, file.dishes, offer)
          .map(picks => ([offer.listing.name] + picks).join(" + "))
      })

      expect orders_at_north() == expected.sorted()
      expect pauses is not :options or Peers.shops["north"].writes == offers.size
      expect pauses is :options
        or Peers.shops["north"].slots.all((_, slot) => slot.paused.options.is_empty())
    }
  })
}

test "check finds a pause that's missing, and one that should be lifted, and sets neither" {
  with_services(pausing_shop, () => {
    _ = printed_by("out Cake")
    expect run_command("publish").exit_code == 0
    write_file("sold_out.json", `[{"name": "Lemon"}]`)
    run = run_command("check")
    expect run.exit_code == 1
      and run.stdout.lines().first_items(3) == [
        "north: 1 of 3 live, 0 uploaded, 0 taken down",
        "  WRONG and not taken down: Tea: it could still sell something sold out",
        "  still paused: Cake: its pause should be lifted",
      ]
    expect orders_at_north() == north_orders[1..]
  })
}

test "a service that can't be reached still has the sold-out lines" {
  with_services(() => {
    _ = printed_by("out Cake")
    if each(true, false) { set_peer("north", :down) } else { remove_file("tokens/north") }
    expect run_command("publish").stdout.lines()[1] == "  sold out: Cake"
  })
}

test "a service with no token has just the reason and the sold-out lines" {
  with_files([("sold_out.json", `[{"name": "cake"}]`)], () => {
    write_dishes([`{"name": "Soup", "price": 6}`, `{"name": "Cake", "price": 5}`])
    write_places([Place { name: "Dashly" }])
    run = run_command("publish --wait 0s")
    expect run.exit_code == 1 and run.stdout == """
      Dashly: UNKNOWN what's live: its token can't be used: the token file: it can't be read: missing
        sold out: Cake

      """
    expect printed_by("back --all") == "nothing is sold out\n"
  })
}

// ## Pauses that go wrong

test "a listing that can't be paused is taken down, and isn't put back" {
  with_north_published(() => {
    spoil_pauses()
    sell_out("Cake Lemon")
    run = run_command("publish --wait 1m")
    expect run.exit_code == 1 and orders_at_north() == ["Tea (Milk)"]
    expect run.stdout.contains(
      "not listed: Tea: it was taken down, as it could still sell something sold out, and pausing"
    )

    expect run_command("publish --wait 0s").stdout.contains("Tea: it wasn't uploaded, as pausing")
    expect Peers.shops["north"].writes == 3 + 2
  })
}

test "a listing that was taken down for want of a pause goes back up once it can have one" {
  with_north_published(() => {
    Peers.shops["north"].troubles.push(Trouble { call: :pause, mishap: :answered(503) })
    sell_out("Lemon")
    process = start_command("publish")
    wait(1m)
    expect orders_at_north() == ["Cake", "Tea (Milk)"]
    Peers.shops["north"].troubles.clear()
    expect process.wait_for_exit(1m) == 0 and orders_at_north() == north_orders[..3]
  })
}

test "the owner is told if what's sold out can be neither paused nor taken down" {
  with_north_published(() => {
    spoil_pauses()
    Peers.shops["north"].troubles.push(refused_removals)
    sell_out("Lemon")
    run = run_command("publish --wait 1m")
    expect run.exit_code == 1
      and run.stdout.contains("WRONG and not taken down: Tea: it could still sell something sold")
  })
}

test "a pause that shows but doesn't stop orders is found by the samples" {
  with_north_published(() => {
    Peers.shops["north"].pausing = :unenforced
    sell_out("Cake Lemon")
    run = run_command("publish")
    expect run.exit_code == 1 and on_sale("north") == ["Tea (Milk) 275"]
    expect run.stdout.contains("an order with Lemon was accepted, which is sold out")
  })
}

test "a pause that can't be lifted needs attention, and costs no other order" {
  with_north_published(() => {
    sell_out("Cake Lemon")
    expect run_command("publish").exit_code == 0
    spoil_pauses()
    sell_out("")
    run = run_command("publish --wait 1m")
    expect run.exit_code == 1 and run.stdout.starts_with("north: 1 of 3 live, 0 uploaded, 0 taken")
    expect run.stdout.contains("  still paused: Tea: its pause should be lifted, and that failed")
    expect orders_at_north() == ["Tea", "Tea (Milk)"]
  })
}

test "a pause that was set by hand is lifted, or is reported where that call can't be made" {
  north = each(pausing_shop, Shop {})
  with_services(north, () => {
    expect run_command("publish").exit_code == 0
    for _, edit slot in Peers.shops["north"].slots { slot.paused = Pause { listing: true } }

    run = run_command("publish")
    if north.pausing is :works {
      expect run.exit_code == 0 and orders_at_north() == north_orders
    } else {
      expect run.exit_code == 1 and run.stdout.count("  still paused: ") == 3
    }

    expect Peers.shops["north"].writes == 3
  })
}

test "a pause that has no listing is cleared away" {
  with_north_published(() => {
    paused = Pause { listing: true }
    Peers.shops["north"].slots["old"] = Slot { review_ends: Moment.epoch(), paused }
    expect run_command("check").stdout.contains("  still paused: listing old: ")
    expect run_command("publish").exit_code == 0 and not Peers.shops["north"].slots.has("old")
  })
}

test "a listing that can't be removed keeps its pause, and a new price gets one of its own" {
  with_north_published(() => {
    sell_out("Cake")
    expect run_command("publish").exit_code == 0
    Peers.shops["north"].troubles.push(refused_removals)
    change_menu(`"price": 5`, `"price": 6`)
    expect run_command("publish").exit_code == 1 and orders_at_north() == north_orders[1..]
    expect on_sale("north").has("Cake 660")
  })
}

test "a listing that's taken down and sent again is paused again first" {
  with_north_published(() => {
    sell_out("Cake")
    expect run_command("publish").exit_code == 0
    meddle()
    is_garbled = each(true, false)
    Peers.shops["north"].garbles_removals = is_garbled
    expect run_command("publish").exit_code == 0 and on_sale("north") == north_menu
    expect orders_at_north() == north_orders[1..]
  })
}

test "a removal that lands late doesn't take the pause from a listing that's sent again" {
  with_north_published(() => {
    sell_out("Cake")
    expect run_command("publish").exit_code == 0
    meddle()
    Peers.shops["north"].slots.swap_remove("by hand")
    Peers.shops["north"].delays_removal = true
    expect run_command("publish").exit_code == 0 and on_sale("north") == north_menu
    expect orders_at_north() == north_orders[1..]
  })
}
