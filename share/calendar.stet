// When a family studies. A form shows the message that follows each `where`.
import time
import unicode

pub table Weekday | label: Str {
  monday          | "Monday"
  tuesday         | "Tuesday"
  wednesday       | "Wednesday"
  thursday        | "Thursday"
  friday          | "Friday"
  saturday        | "Saturday"
  sunday          | "Sunday"
}

// In any order, and each at most once.
pub type Weekdays = List<Weekday>
  where 1 <= it.size == Weekday.all.count(day => it.has(day)), "Choose at least one weekday."

pub const usual_weekdays: Weekdays = [:monday, :tuesday, :wednesday, :thursday]

pub type CalendarDate = time.Date
  where 2000 <= it.year <= 2099, "Enter a date from 2000 through 2099."

pub const max_breaks = 100

pub type BreakName = Text
  where not unicode.trim(it).is_empty() and it.char_count() <= 40,
    "Enter a name of up to 40 characters."

// Both days are part of the break. With no `child_id`, it's for every child, present and future.
pub data BreakDetails {
  name: BreakName,
  first_day: CalendarDate,
  last_day: CalendarDate,
  child_id: Text?,
} where first_day <= last_day, "The last day can't be before the first."

pub data Break { key id: Text, details: BreakDetails }
