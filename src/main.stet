// menucast: publishes one menu to a restaurant's website and its ordering services.
import cli
import io
import settings
import system
import ./menu { Menu }
import ./menu_file { Mistake }
import ./places { Places }
import ./plan
import ./report

// Publishes one menu to a restaurant's website and its ordering services.
data Options {
  menu: cli.File?,    // the master menu, if it isn't menu.json
  places: cli.File?,  // where to publish, if it isn't places.json
  command: Command,
}

type Command =
  | preview  // show how each service would list the menu, without calling it

Options is cli.Cli { command as "COMMAND" }

fn read_menu(options: Options) -> Menu {
  source = io.read(options.menu?.path() else "menu.json") catch e {
    fail Mistake { message: "{e}" }
  }

  menu_file.parse(source) catch e { fail Mistake { message: "in the menu, {e.message}" } }
}

fn read_places() -> Places {
  listed = settings.load(() => {
    settings.read_json<Places>(cli.given<Options>().places?.path() else "places.json")
  }) catch e {
    fail Mistake { message: "{e}" }
  }

  listed.validate()
  listed
}

fn preview(master: Menu, listed: Places) -> u8 {
  print_sections(listed.services.map(service => {
    planned = plan.plan(master.dishes, service.markup.markup(), service.limits)
    report.preview(service.name, master.currency, planned)
  }))

  0
}

fn print_sections(sections: [List<Text>]) {
  for index, lines in sections {
    if index > 0 { Console.print("") }
    for line in lines { Console.print(line) }
  }
}

fn run(options: Options) -> u8 {
  master = read_menu(options)
  match options.command {
    :preview => preview(master, read_places())
  }
}

fn main() -> u8 {
  options = cli.read<Options>("menucast") catch e { return cli.report(e) }
  run(options) catch e { io.report(2, "menucast: {system.unquoted_line(e.message)}") }
}
