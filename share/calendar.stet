// When a family studies. A form shows the message that follows each `where`.

pub table Weekday | label: Str {
  monday          | "Monday"
  tuesday         | "Tuesday"
  wednesday       | "Wednesday"
  thursday        | "Thursday"
  friday          | "Friday"
  saturday        | "Saturday"
  sunday          | "Sunday"
}

// In any order, and each at most once.
pub type Weekdays = List<Weekday>
  where 1 <= it.size == Weekday.all.count(day => it.has(day)), "Choose at least one weekday."

pub const usual_weekdays: Weekdays = [:monday, :tuesday, :wednesday, :thursday]
