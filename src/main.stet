// menucast: publishes one menu to a restaurant's website and its ordering services.
import cli
import io
import system
import ./menu_file

// Reads a menu, and lists its dishes.
data Options { menu: cli.File }

Options is cli.Cli { menu as "MENU" }

fn main() -> u8 {
  options = cli.read<Options>("menucast") catch e { return cli.report(e) }
  source = io.read(options.menu.path()) catch e { return io.report(2, "menucast: {e}") }
  master = menu_file.parse(source) catch e {
    return io.report(2, "menucast: in the menu, {system.unquoted_line(e.message)}")
  }

  for dish in master.dishes { Console.print(dish.name) }

  0
}
