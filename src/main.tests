// These tests run the real main on a simulated machine.
import server/scenarios { CommandResult, run_command, write_file }
import ./fixtures { example_menu_json }

with scenarios

test "a menu is read, or its mistake is named" {
  scenarios.run(main, autostart: false, () => {
    write_file("menu.json", example_menu_json)
    expect run_command("menu.json").stdout.starts_with("Minestrone\nGreen salad\n")
    expect run_command("x")
      == CommandResult { exit_code: 2, stderr: "menucast: \"x\": no such file or folder\n" }
  })
}
