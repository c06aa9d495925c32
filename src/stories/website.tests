// Publishing the website's page.
import random
import server/scenarios { Peers, remove_file, run_command, set_peer, wait, write_file }
import ../drawn { one_of }
import ../fake_services { Cache, Services, Site }
import ./setup {
  change_menu, north_menu, on_sale, printed_by, small_menu, with_services, write_places,
}

with scenarios
with Peers = Services {}

test "the page is uploaded when it changes, and waited for behind a cache" {
  Peers.site.cache_time = 2m
  with_services(() => {
    expect run_command("publish").exit_code == 0
    expect run_command("publish").stdout.ends_with("website: the whole menu is live\n")
    expect Peers.site.uploads.map(upload => upload.1 + "\n") == [run_command("page").stdout]

    change_menu("Rich.", "Very rich.")
    run = run_command("publish --wait 1m")
    expect run.exit_code == 3 and run.stdout.ends_with("but customers don't see it yet\n")
  })
}

test "the website marks what's sold out, until it's back" {
  with_services(() => {
    expect run_command("publish").exit_code == 0
    _ = printed_by("out Cake Lemon")
    expect run_command("check").stdout.ends_with("don't see the current page\n")
    expect run_command("publish").exit_code == 0
    expect Peers.site.uploads[1].1 + "\n" == printed_by("page")
    expect Peers.site.uploads[1].1.count("Sold out") == 2

    _ = printed_by("back --all")
    expect run_command("publish").exit_code == 0
    expect Peers.site.uploads[2].1 == Peers.site.uploads[0].1
  })
}

test "a change that's undone while the cache hides it doesn't show up later" {
  Peers.site.cache_time = 2m
  with_services(() => {
    expect run_command("publish").exit_code == 0
    change_menu(`, "allergy_note": "Contains nuts."`, "")
    expect run_command("publish --wait 0s").exit_code == 3

    write_file("menu.json", small_menu)
    expect run_command("publish").exit_code == 0
    wait(10m)
    expect run_command("check").stdout.ends_with("website: the whole menu is live\n")
  })
}

test "whatever was published before, customers end up with the page that was published last" (
  seed: u64,
  cache: Cache,
) {
  var rng = random.new(seed)
  Peers.site = Site { cache_time: 2m, cache }
  with_services(() => {
    write_places([], has_website: true)
    for _ in 0..5 {
      change_menu("Rich.", one_of<Text>(edit rng, ["Rich.", "Very rich."]))
      expect run_command("publish --wait 0s").exit_code is 0 | 3
      expect Peers.site.uploads.last().map(upload => upload.1 + "\n") == run_command("page").stdout
      wait(one_of(edit rng, [0s, 1m, 3m]))
    }
  })
}

test "a website that's down, or has no token, doesn't stop the services" {
  with_services(() => {
    if each(true, false) { set_peer("website", :down) } else { remove_file("tokens/website") }
    run = run_command("publish")
    expect run.exit_code == 1 and run.stdout.contains("website: UNKNOWN what's live: ")
    expect on_sale("north") == north_menu
  })
}
