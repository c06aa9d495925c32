// menucast: publishes one menu to a restaurant's website and its ordering services.
import cli
import client
import io
import printf
import settings
import sockets
import system
import tasks
import ./menu { Menu }
import ./menu_file
import ./owners_input { Mistake }
import ./page
import ./places { Places }
import ./report
import ./service_api { Api }
import ./sold_out { Entry, SoldOut }
import ./sold_out_file
import ./visit
import ./watch { Snapshot, Watch }
import ./website

// Publishes one menu to a restaurant's website and its ordering services.
data Options {
  menu: cli.File?,      // the master menu, if it isn't menu.json
  places: cli.File?,    // where to publish, if it isn't places.json
  tokens: cli.File?,    // the folder with a token file for each place, if it isn't tokens
  sold_out: cli.File?,  // the sold-out list, if it isn't sold_out.json
  command: Command,
}

type Command =
  | preview           // show how each service would list the menu, without calling it
  | page              // print the website's page
  | publish(Publish)  // upload the differences, and check the results
  | check             // say what's live in each place, and change nothing
  | out(Out)          // add dishes or options to the sold-out list
  | back(Back)        // take dishes or options off the sold-out list

data Publish is cli.Cli {
  wait: Duration = 30m,  // how long to wait for reviews
}

data Out {
  names: List<Text>,
  dish: Text?,  // just these options of this dish
} where not names.is_empty(), "give a NAME"

data Back {
  names: List<Text>,
  dish: Text?,  // just these options of this dish
  all: Bool,    // empty the list
}
  where if all { names.is_empty() and dish is none } else { not names.is_empty() },
    "give either a NAME, or --all by itself"

Options is cli.Cli { command as "COMMAND" }
Out is cli.Cli { names as "NAME", dish as "--dish DISH" }
Back is cli.Cli { names as "NAME", dish as "--dish DISH" }

fn Options.menu_path(self) -> Path { @menu?.path() else "menu.json" }
fn Options.places_path(self) -> Path { @places?.path() else "places.json" }
fn Options.list_path(self) -> Path { @sold_out?.path() else "sold_out.json" }
fn Options.tokens_path(self) -> Path { @tokens?.path() else "tokens" }

fn read_menu(options: Options) -> Menu {
  source = io.read(options.menu_path()) catch e { fail Mistake { message: "{e}" } }
  menu_file.parse(source) catch e { fail Mistake { message: "in the menu, {e.message}" } }
}

fn read_menu_and_list(options: Options) -> (Menu, SoldOut) {
  master = read_menu(options)
  gone = sold_out_file.read(options.list_path(), master)
  (master, gone)
}

fn read_places() -> Places {
  listed = settings.load(
    () => settings.read_json<Places>(cli.given<Options>().places_path())
  ) catch e {
    fail Mistake { message: "{e}" }
  }

  listed.validate()
  listed
}

fn entries(names: [Text], dish: Text?) -> List<Entry> { names.map(name => Entry { name, dish }) }

fn change_list(options: Options, asked: sold_out_file.Change) -> u8 {
  master = read_menu(options)
  lines = sold_out_file.change(options.list_path(), master, asked).lines(master.dishes)
  if lines.is_empty() { Console.print("nothing is sold out") } else { print_sections([lines]) }

  0
}

fn preview(options: Options) -> u8 {
  (master, gone) = read_menu_and_list(options)
  print_sections(read_places().services.map(service => {
    report.preview(service.name, master, service.plan(master), gone)
  }))

  0
}

fn print_page(options: Options) -> u8 {
  (master, gone) = read_menu_and_list(options)
  Console.print(page.page(master, gone))
  0
}

fn visit_places(options: Options, purpose: visit.Purpose) -> u8 {
  texts: List<Snapshot> = [
    Snapshot.of_text(:menu, options.menu_path()),
    Snapshot.of_text(:places, options.places_path()),
  ]
  (master, gone) = read_menu_and_list(options)
  watch = Watch { files: texts + [Snapshot.of_list(options.list_path(), gone)] }
  tokens = options.tokens_path()
  visits = visit.prepare(master, gone, read_places())

  // The report tells of failed calls, so the client needn't log them.
  with Http = client.new_pool(quiet: true), Http = watch {
    // Ctrl-C stops the calls and the waiting, and the owner is still told how far things got.
    (visited, signal) = sockets.until_signal([:int, :term, :hup], 5s, () => {
      tasks.map(visits, each_visit => each_visit.make(tokens, purpose, watch))
    })

    changed = if purpose is :publish(_) { watch.changes() } else { [] }
    sections = if changed.is_empty() { visited } else { visited + [report.outdated(changed)] }
    print_sections(sections.map(section => section.lines))
    if signal is some(kind) { Signals.exit_with_signal(kind) }
    report.worst(sections.map(section => section.verdict)).exit_code
  }
}

// Some of the text comes from the services, which mustn't be able to fake a line.
fn print_sections(sections: [List<Text>]) {
  for index, lines in sections {
    if index > 0 { Console.print("") }
    for line in lines { Console.print(printf.replace_control_chars(line)) }
  }
}

fn run(options: Options) -> u8 {
  claim if options.command is not :publish(_) {
    Api.upload never called
      and Api.take_down never called
      and Api.set_pause never called
      and website.publish never called
  }

  match options.command {
    :preview => preview(options)
    :page => print_page(options)
    :publish(given) => visit_places(options, :publish(given.wait))
    :check => visit_places(options, :look)
    :out(given) => change_list(options, :add(entries(given.names, given.dish)))
    :back(given) if given.all => change_list(options, :clear)
    :back(given) => change_list(options, :remove(entries(given.names, given.dish)))
  }
}

fn main() -> u8 {
  options = cli.read<Options>("menucast") catch e { return cli.report(e) }
  run(options) catch e { io.report(2, "menucast: {system.unquoted_line(e.message)}") }
}
