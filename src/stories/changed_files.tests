// The owner changes a file while a `publish` is running.
import random
import server/scenarios {
  Behavior, FakeResponse, Peers, read_file, remove_file, run_command, set_peer, set_peer_behavior,
  start_command, wait, write_file,
}
import ../fake_services { Outage, Services, Shop }
import ../pricing { Markup }
import ./setup {
  Place, Tenths, change_menu, north_menu, north_orders, north_place, on_sale, orders_at_north,
  pausing_shop, printed_by, sell_out, small_menu, south_menu, with_north_published, with_services,
  write_all_places,
}

with scenarios
with Peers = Services {}

fn expect_told_to_publish_again(process: scenarios.HostProcess, time_limit: Duration) {
  expect process.wait_for_exit(time_limit) == 1 and process.stdout().starts_with("north: ")
  expect process.stdout().ends_with("so publish again.\n")
}

table OwnersFile | path: Str       | called: Str {
  menu           | "menu.json"     | "The menu"
  places         | "places.json"   | "The places"
  list           | "sold_out.json" | "The sold-out list"
}

// ## A list that changes during a publish

test "a change to the list ends the wait, and no pause is lifted behind a newer publish" {
  Peers.site.cache_time = 20m
  with_services(Shop { ..pausing_shop, review_time: 20m }, () => {
    process = start_command("publish")
    wait(11s)
    sell_out("Lemon")
    expect run_command("publish --wait 0s").exit_code == 3
    expect_told_to_publish_again(process, 5s)
    expect process.stdout().contains("  in review: Cake\n")

    wait(20m)
    expect run_command("check").exit_code == 0 and orders_at_north() == north_orders[..3]
  })
}

test "nothing more is changed once the list has, even by a call that's being tried again" {
  with_services(pausing_shop, () => {
    set_peer_behavior("north", Behavior { path: "/listings/", response: :status(503) })
    process = start_command("publish")
    wait(each(100ms, 1s, 10s, 13s, 1m))
    sell_out("Cake")
    set_peer("north", :ok)
    expect_told_to_publish_again(process, 10s)
    expect Peers.shops["north"].slots.is_empty()
  })
}

test "a list that changes while places are being read leaves them all as they were" {
  with_north_published(() => {
    change_menu(`"price": 2,`, `"price": 3,`)
    for place in ["north", "south", "website"] { set_peer_behavior(place, Behavior { delay: 2s }) }
    process = start_command("publish")
    wait(1s)
    write_file("sold_out.json", each(`[{"name": "Cake"}]`, "["))
    expect_told_to_publish_again(process, 1m)
    expect on_sale("north") == north_menu and on_sale("south") == south_menu
    expect Peers.site.uploads.size == 1
  })
}

test "a list that's changed back still needs a new publish, if a place has stopped for it" {
  with_services(Shop { review_time: 20m }, () => {
    set_peer("south", :stall)
    process = start_command("publish")
    wait(1s)
    sell_out("Cake")
    wait(10s)
    sell_out("")
    expect_told_to_publish_again(process, 5m)
  })
}

test "a list that's only written again hasn't changed" {
  with_services(Shop { ..pausing_shop, review_time: 1m }, () => {
    sell_out("Cake Lemon")
    process = start_command("publish")
    wait(11s)
    _ = printed_by("out Cake")
    write_file("sold_out.json", `[{"name": "LEMON"}, {"name": "cake"}]`)
    expect process.wait_for_exit(2m) == 0
  })
}

// ## A menu or places that change during a publish

test "a waiting publish doesn't put a dish back without the note that a newer one gave it" {
  with_services(() => {
    change_menu(`, "allergy_note": "Contains nuts."`, "")
    set_peer_behavior("north", Behavior { path: "/listings/", response: :status(503) })
    older = start_command("publish")
    wait(10s)
    set_peer("north", :ok)
    write_file("menu.json", small_menu)
    expect run_command("publish").exit_code == 0

    expect_told_to_publish_again(older, 10s)
    expect older.stdout().contains("\nThe menu changed") and run_command("check").exit_code == 0
  })
}

test "a markup that changes during a review ends up on sale" {
  with_services(Shop { review_time: 8s }, () => {
    older = start_command("publish")
    wait(2s)
    write_all_places(Place { ..north_place, markup: Markup { basis_points: 2000 } })
    expect run_command("publish").exit_code == 0

    expect_told_to_publish_again(older, 0s)
    expect older.stdout().contains("\nThe places changed")
    expect on_sale("north") == ["Cake 600", "Tea (Milk) 300", "Tea 240"]
  })
}

// The run has pauses, removals and uploads to make, and an outage holds it at any one of its calls.
test "once any of the owner's files has changed, a running publish changes nothing, and says which" (
  file: OwnersFile,
  is_unreadable: Bool,
  is_changed_back: Bool,
  tenths: Tenths,
  seed: u64,
) {
  var rng = random.new(seed)
  with_north_published(() => {
    change_menu(`"price": 2,`, `"price": 3,`)
    sell_out("Cake Lemon")
    outage = Outage { after_calls: 1 + rng.below(12), response: FakeResponse { status: 503 } }
    Peers.shops["north"].outage = outage
    process = start_command("publish")
    wait(100ms * tenths)

    text = read_file(file.path) else panic("it was just written")
    if not is_unreadable {
      write_file(file.path, if file is :list { "[]" } else { text + " " })
    } else if file is :list {
      write_file(file.path, "[")
    } else {
      remove_file(file.path)
    }

    wait(20ms)  // A call that's on its way may land.
    asked = Peers.changes_asked
    Peers.shops["north"].outage = none
    wait(10s)
    if is_changed_back { write_file(file.path, text) }

    expect_told_to_publish_again(process, 1m)
    expect Peers.changes_asked == asked
    for each_file in OwnersFile.all {
      expect process.stdout().contains("\n{each_file.called} changed") == (each_file == file)
    }
  })
}

test "a menu and places that are saved with the same text haven't changed" {
  with_services(Shop { review_time: 1m }, () => {
    process = start_command("publish")
    wait(11s)
    for path in ["menu.json", "places.json"] {
      text = read_file(path) else panic("it was just written")
      remove_file(path)
      write_file(path, text)
    }

    expect process.wait_for_exit(2m) == 0
  })
}
