// menucast: publishes one menu to a restaurant's website and its ordering services.
import cli
import client
import io
import printf
import settings
import sockets
import system
import tasks
import ./calls
import ./menu { Menu }
import ./menu_file { Mistake }
import ./places { Places, Service }
import ./plan
import ./publish
import ./report { Section }
import ./service_api { Api }
import ./translate { Translation }

// Publishes one menu to a restaurant's website and its ordering services.
data Options {
  menu: cli.File?,    // the master menu, if it isn't menu.json
  places: cli.File?,  // where to publish, if it isn't places.json
  tokens: cli.File?,  // the folder with a token file for each place, if it isn't tokens
  command: Command,
}

type Command =
  | preview           // show how each service would list the menu, without calling it
  | publish(Publish)  // upload the differences, and check the results

data Publish is cli.Cli {
  wait: Duration = 30m,  // how long to wait for reviews
}

Options is cli.Cli { command as "COMMAND" }

fn read_menu(options: Options) -> Menu {
  source = io.read(options.menu?.path() else "menu.json") catch e {
    fail Mistake { message: "{e}" }
  }

  menu_file.parse(source) catch e { fail Mistake { message: "in the menu, {e.message}" } }
}

fn read_places() -> Places {
  listed = settings.load(() => {
    settings.read_json<Places>(cli.given<Options>().places?.path() else "places.json")
  }) catch e {
    fail Mistake { message: "{e}" }
  }

  listed.validate()
  listed
}

fn plan_for(master: Menu, service: Service) -> Translation {
  plan.plan(master.dishes, service.markup.markup(), service.limits)
}

fn preview(master: Menu, listed: Places) -> u8 {
  print_sections(listed.services.map(service => {
    report.preview(service.name, master.currency, plan_for(master, service))
  }))

  0
}

fn visit_service(
  service: Service,
  planned: Translation,
  currency: Str,
  tokens: Path,
  wait: Duration,
) -> Section {
  connection = calls.connect(service.url, "{tokens}/{service.name}") catch e {
    return report.failure(service.name, "its token can't be used: {e.operator_message()}")
  }

  ledger = publish.publish(Api(connection), planned.offers, currency, wait, awaited => {
    io.print_error("{service.name}: waiting for {awaited}")
  })

  report.service(service.name, ledger, planned.left_out)
}

fn visit_all(master: Menu, listed: Places, tokens: Path, wait: Duration) -> u8 {
  // Tasks share a core, so the translating is done before any call's time starts to run.
  plans = listed.services.map(service => plan_for(master, service))

  // The report tells of failed calls, so the client needn't log them.
  with Http = client.new_pool(quiet: true) {
    // Ctrl-C stops the calls and the waiting, and the owner is still told how far things got.
    (sections, signal) = sockets.until_signal([:int, :term, :hup], 5s, () => {
      tasks.map_index(
        plans.size,
        at => visit_service(listed.services[at], plans[at], master.currency, tokens, wait),
      )
    })

    print_sections(sections.map(section => section.lines))
    if signal is some(kind) { Signals.exit_with_signal(kind) }
    report.worst(sections.map(section => section.verdict)).exit_code
  }
}

// Some of the text comes from the services, which mustn't be able to fake a line.
fn print_sections(sections: [List<Text>]) {
  for index, lines in sections {
    if index > 0 { Console.print("") }
    for line in lines { Console.print(printf.replace_control_chars(line)) }
  }
}

fn run(options: Options) -> u8 {
  master = read_menu(options)
  tokens = options.tokens?.path() else "tokens"
  match options.command {
    :preview => preview(master, read_places())
    :publish(given) => visit_all(master, read_places(), tokens, given.wait)
  }
}

fn main() -> u8 {
  options = cli.read<Options>("menucast") catch e { return cli.report(e) }
  run(options) catch e { io.report(2, "menucast: {system.unquoted_line(e.message)}") }
}
