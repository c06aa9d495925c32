// What an ordering service can show. It's taken to lack any feature that isn't mentioned.
import json { Json }
import ./rules

pub data Limits is Json {
  // The characters that a dish's allergy notes may take up together. With 0 it can't show any.
  max_allergy_note_length: Size,
  option_allergy_notes: Bool = false,  // An option can have notes of its own, of the same length.
  priced_options: Bool = false,        // An option can add to the price.
  multiple_picks: Bool = false,        // A customer can pick several options of one choice.
  hours: Bool = false,                 // A dish can be on sale for just a part of the day.
  days: Bool = false,                  // Those hours can be for just some days of the week.
  max_choices: Size? = none,           // for one listing
  max_options: Size? = none,           // for one choice
  max_name_length: Size? = none,       // in characters
  max_listings: Size? = none,
  // Keeps one dish with many extras from burying the rest of the menu.
  max_listings_per_dish: Size = 50,
  pauses: Pauses = :nothing,
}

// What a service can stop selling for a while. One that pauses options can pause listings too.
pub type Pauses = nothing | listings | options

// A limit of none is no limit.
pub fn exceeds(count: Int, limit: Size?) -> Bool { limit is some(most) and count > most }

// Notes are shown with a space between them.
pub fn Limits.shows_on_dish(self, notes: [Text]) -> Bool {
  claim result == rules.notes_fit(self, notes)

  notes.sum(note => note.char_count() + 1) - 1 <= @max_allergy_note_length
}

pub fn Limits.shows_on_option(self, notes: [Text]) -> Bool {
  claim result == (notes.is_empty() or (@option_allergy_notes and rules.notes_fit(self, notes)))

  notes.is_empty() or (@option_allergy_notes and @shows_on_dish(notes))
}

// Whether a listing can have an option at all, and a note beside it.
pub fn Limits.has_room_beside(self) -> Bool {
  @option_allergy_notes and @max_choices != 0 and @max_options != 0
}

// Whether one choice can have this many options, and take them all.
pub fn Limits.takes_picks(self, count: Int) -> Bool {
  (count == 1 or @multiple_picks) and not exceeds(count, @max_options)
}
