// These tests run the real main on a simulated machine.
import server/scenarios { CommandResult, run_command, write_file }
import ./fixtures { example_menu_json }

with scenarios

const example_places_json: [u8] = embed "../example/places.json"

fn with_example(story: fn()) {
  scenarios.run(main, autostart: false, () => {
    write_file("menu.json", example_menu_json)
    write_file("places.json", example_places_json)
    story()
  })
}

const example_preview: [u8] = embed "../example/preview.txt"

test "the preview shows each service's listings, and what it leaves out" {
  with_example(() => {
    expect run_command("preview") == CommandResult { stdout: example_preview.utf8_lossy() }
  })
}

fn complaint_about(file: Str, from: Str, to: Str) -> Text {
  original = if file == "menu" { example_menu_json } else { example_places_json }
  write_file("changed.json", original.replace(from, to))
  run = run_command("preview --{file} changed.json")
  expect run.exit_code == 2 and run.stdout == ""
  run.stderr
}

test "a mistake in either file is named" {
  with_example(() => {
    expect run_command("preview --menu x")
      == CommandResult { exit_code: 2, stderr: "menucast: \"x\": no such file or folder\n" }
    expect complaint_about("menu", "Almond cake", "Pizza")
      == "menucast: in the menu, two dishes are called Pizza\n"
    expect complaint_about("places", "Forkful", "Dashly")
      == "menucast: two places are called Dashly\n"
    expect complaint_about("places", "per_dish", "per_order").contains(":18: the name at column 33")
    expect complaint_about("places", "\"percent\": 10", "\"percent\": -10").contains("percent")
    expect complaint_about("places", "http:", "ftp:").contains("isn't an http or https address")
  })
}
