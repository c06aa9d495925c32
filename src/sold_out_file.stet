// Reads and changes the owner's sold-out list. A missing file is an empty list.
import io
import json
import ./menu { Menu }
import ./owners_input { Mistake }
import ./sold_out { Entry, SoldOut }

pub type Change = add(List<Entry>) | remove(List<Entry>) | clear

pub fn read(path: Path, master: Menu) -> SoldOut {
  listed = read_entries(path)
  refuse_unmatched(listed, master)
  SoldOut(listed)
}

pub fn read_entries(path: Path) -> List<Entry> {
  source = io.read(path) catch e {
    if e.reason is :missing { return [] }
    fail Mistake { message: "{e}" }
  }

  parse(source)
}

// Returns the list as it is afterwards. Two runs that change it at once take turns.
pub fn change(path: Path, master: Menu, asked: Change) -> SoldOut {
  var after = List<Entry>()
  io.update(path, source => {
    before = if source is some(bytes) { parse(bytes) } else { [] }
    after = changed(before, master, asked)
    if after == before and source is some(bytes) { return bytes }
    "{json.encode(after)}\n".into_bytes()
  }) catch io.Error(e) {
    fail Mistake { message: "{e}" }
  }

  SoldOut(after)
}

fn changed(listed: [Entry], master: Menu, asked: Change) -> List<Entry> {
  var keys = Set.of(listed.map(entry => entry.key()))
  match asked {
    :add(entries) => {
      refuse_unmatched(listed, master)
      spellings = entries_for(master)
      var all = copy listed
      for entry in entries {
        spelled = spellings.get(entry.key()) else fail Mistake { message: unmatched(entry) }
        if keys.add(entry.key()) { all.push(spelled) }
      }

      all
    }
    // The menu isn't asked, so that an entry can be removed once its dish has gone.
    :remove(entries) => {
      if entries.first_where(entry => not keys.has(entry.key())) is some(entry) {
        fail Mistake { message: "{described(entry)} isn't on the sold-out list" }
      }

      gone = Set.of(entries.map(entry => entry.key()))
      listed.filter(entry => not gone.has(entry.key()))
    }
    :clear => []
  }
}

// The reading is strict, so that a misspelled "dish" can't sell an option out everywhere.
fn parse(source: [u8]) -> List<Entry> {
  json.decode_strict<List<Entry>>(source) catch e {
    fail Mistake { message: "in the sold-out list, {e}" }
  }
}

fn refuse_unmatched(listed: [Entry], master: Menu) {
  spellings = entries_for(master)
  if listed.first_where(entry => not spellings.has(entry.key())) is some(entry) {
    fail Mistake { message: "in the sold-out list, {unmatched(entry)}" }
  }
}

// Each entry that matches something on the menu, by its key, as the menu first spells it.
fn entries_for(master: Menu) -> Map<Entry, Entry> {
  var entries = Map<Entry, Entry>()
  for dish in master.dishes {
    var own: List<Entry> = [Entry { name: dish.name }]
    for option in dish.options() {
      own += [Entry { name: option.name }, Entry { name: option.name, dish: dish.name }]
    }

    for entry in own { _ = entries.get_or_insert(entry.key(), entry) }
  }

  entries
}

fn unmatched(entry: Entry) -> Text { "{described(entry)} matches nothing on the menu" }

fn described(entry: Entry) -> Text {
  if entry.dish is some(dish) { "{entry.name} for the dish {dish}" } else { entry.name }
}
