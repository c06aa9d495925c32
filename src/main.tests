// These tests run the real main on a simulated machine. They preview the example, and make
// mistakes in its files. Every other subject has a file in stories/.
import server/scenarios { CommandResult, Peers, run_command, write_file }
import ./fake_services { Services }
import ./fixtures { example_menu_json }
import ./stories/setup { Place, refusal_of, write_places }

with scenarios
with Peers = Services {}

// Nothing runs until the story gives a command.
pub fn with_files(files: [(Str, [u8])], story: fn()) {
  scenarios.run(main, autostart: false, files: files, story)
}

const example_places_json: [u8] = embed "../example/places.json"

fn with_example(story: fn()) {
  with_files([], () => {
    write_file("menu.json", example_menu_json)
    write_file("places.json", example_places_json)
    story()
  })
}

const example_preview: [u8] = embed "../example/preview.txt"

fn complaint_about_typo(file: Str, from: Str, to: Str) -> Text {
  original = if file == "menu" { example_menu_json } else { example_places_json }
  write_file("changed.json", original.replace(from, to))
  refusal_of("preview --{file} changed.json")
}

fn complaint_about(services: [Place]) -> Text {
  write_places(services)
  refusal_of("preview")
}

const dashly = Place { name: "Dashly", url: "http://127.0.0.1:8700/Dashly" }

fn forkful_at(url: Text) -> Place { Place { name: "Forkful", url } }

// Each line is another address, in some of its spellings.
const spellings: List<List<Text>> = [
  ["https://eats.example/v1", "HTTPS://Eats.Example./v1/", "https://eats.example:443/%761"],
  ["http://eats.example/v1", "http://eats.example:80/v1"],
  ["https://eats.example", "https://eats.example/"],
  ["https://eats.example/v1?shop=1", "https://eats.example/v1/?shop=1"],
  ["https://eats.example/v1?shop=2"],
  ["https://eats.example:80/v1"],
  ["https://eats.example/V1"],
  ["https://treats.example/v1"],
]

test "the preview shows each service's listings, and what it leaves out" {
  with_example(() => {
    expect run_command("preview") == CommandResult { stdout: example_preview.utf8_lossy() }
  })
}

test "a mistake in either file is named" {
  with_example(() => {
    expect run_command("preview --menu x")
      == CommandResult { exit_code: 2, stderr: "menucast: \"x\": no such file or folder\n" }
    expect complaint_about_typo("menu", "Almond cake", "Pizza")
      == "menucast: in the menu, two dishes are called Pizza\n"
    expect complaint_about_typo("places", "per_dish", "per_order")
      .contains(":20: the name at column 33")
    expect complaint_about_typo("places", `"percent": 10`, `"percent": -10`).contains("percent")
    expect complaint_about_typo("places", "http:", "ftp:")
      .contains("isn't an http or https address")
    expect complaint_about([dashly, dashly]) == "menucast: two places are called Dashly\n"
  })
}

test "two services can't share a url by spelling it differently" {
  with_example(() => {
    url = each<Text>("http://127.0.0.1:8700/Dashly/", "HTTP://127.0.0.1:8700/Dashly")
    expect complaint_about([dashly, forkful_at(url)])
      == "menucast: Forkful has the same url as another service\n"
  })
}

test "two services are refused just when their urls are one address" {
  urls = spellings.flat_map(line => line)
  with_example(() => {
    for at, first in urls {
      for second in urls[at + 1..] {
        write_places([Place { ..dashly, url: first }, forkful_at(second)])
        is_same = spellings.any(line => line.has(first) and line.has(second))
        expect run_command("preview").exit_code == if is_same { 2 } else { 0 }
      }
    }
  })
}

test "a url that can't be called is a mistake in the file" {
  with_example(() => {
    place = each("/Forkful", "/website")
    expect complaint_about_typo("places", place, "/x/..{place}")
      .contains("the url of {place[1..]} ")
  })
}

test "a service can't have the limit days without hours" {
  with_example(() => {
    days = each(`"days": true`, `"days": true, "hours": false`)
    expect complaint_about_typo("places", `"max_choices": 1`, days)
      == "menucast: Forkful has the limit `days`, which needs `hours` too\n"
  })
}
