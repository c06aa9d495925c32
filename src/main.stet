// menucast: publishes one menu to a restaurant's website and its ordering services.
import cli
import client
import io
import printf
import settings
import sockets
import system
import tasks
import ./menu { Menu }
import ./menu_file { Mistake }
import ./page
import ./places { Places }
import ./report
import ./service_api { Api }
import ./visit
import ./website

// Publishes one menu to a restaurant's website and its ordering services.
data Options {
  menu: cli.File?,    // the master menu, if it isn't menu.json
  places: cli.File?,  // where to publish, if it isn't places.json
  tokens: cli.File?,  // the folder with a token file for each place, if it isn't tokens
  command: Command,
}

type Command =
  | preview           // show how each service would list the menu, without calling it
  | page              // print the website's page
  | publish(Publish)  // upload the differences, and check the results
  | check             // say what's live in each place, and change nothing

data Publish is cli.Cli {
  wait: Duration = 30m,  // how long to wait for reviews
}

Options is cli.Cli { command as "COMMAND" }

fn read_menu(options: Options) -> Menu {
  source = io.read(options.menu?.path() else "menu.json") catch e {
    fail Mistake { message: "{e}" }
  }

  menu_file.parse(source) catch e { fail Mistake { message: "in the menu, {e.message}" } }
}

fn read_places() -> Places {
  listed = settings.load(() => {
    settings.read_json<Places>(cli.given<Options>().places?.path() else "places.json")
  }) catch e {
    fail Mistake { message: "{e}" }
  }

  listed.validate()
  listed
}

fn preview(master: Menu, listed: Places) -> u8 {
  print_sections(listed.services.map(service => {
    report.preview(service.name, master.currency, service.plan(master))
  }))

  0
}

fn visit_places(master: Menu, listed: Places, tokens: Path, purpose: visit.Purpose) -> u8 {
  visits = visit.prepare(master, listed)

  // The report tells of failed calls, so the client needn't log them.
  with Http = client.new_pool(quiet: true) {
    // Ctrl-C stops the calls and the waiting, and the owner is still told how far things got.
    (sections, signal) = sockets.until_signal([:int, :term, :hup], 5s, () => {
      tasks.map(visits, each_visit => each_visit.make(tokens, purpose))
    })

    print_sections(sections.map(section => section.lines))
    if signal is some(kind) { Signals.exit_with_signal(kind) }
    report.worst(sections.map(section => section.verdict)).exit_code
  }
}

// Some of the text comes from the services, which mustn't be able to fake a line.
fn print_sections(sections: [List<Text>]) {
  for index, lines in sections {
    if index > 0 { Console.print("") }
    for line in lines { Console.print(printf.replace_control_chars(line)) }
  }
}

fn run(options: Options) -> u8 {
  claim if options.command is not :publish(_) {
    Api.upload never called and Api.take_down never called and website.publish never called
  }

  master = read_menu(options)
  tokens = options.tokens?.path() else "tokens"
  match options.command {
    :preview => preview(master, read_places())
    :page => {
      Console.print(page.page(master))
      0
    }
    :publish(given) => visit_places(master, read_places(), tokens, :publish(given.wait))
    :check => visit_places(master, read_places(), tokens, :look)
  }
}

fn main() -> u8 {
  options = cli.read<Options>("menucast") catch e { return cli.report(e) }
  run(options) catch e { io.report(2, "menucast: {system.unquoted_line(e.message)}") }
}
