// The days of the week.
import json { Json }

pub table Day | label: Str {
  mon         | "Mon"
  tue         | "Tue"
  wed         | "Wed"
  thu         | "Thu"
  fri         | "Fri"
  sat         | "Sat"
  sun         | "Sun"
}

pub Day is Json { casing = :pascal }

// Days as they're written in the menu or by a service, which may be in any order.
pub type WrittenDays = List<Day>
  where not it.is_empty() and it.all(day => it.count(each => each == day) == 1),
    "must have at least one day, and none twice"

// Days in the week's order, so that the same days are always equal, and are shown and sent alike.
pub type Days = List<Day> where not it.is_empty() and it == Day.all.filter(day => it.has(day))

pub const every_day: Days = [:mon, :tue, :wed, :thu, :fri, :sat, :sun]

pub fn in_week_order(written: WrittenDays) -> Days {
  claim every day: Day { result.has(day) == written.has(day) }

  Day.all.filter(day => written.has(day))
}
