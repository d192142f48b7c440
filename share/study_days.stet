// How study is counted.

pub type StudyDays = Int where 1 <= it <= 365, "Enter a whole number of days, from 1 to 365."

// A skip holds no number, so there's no zero for a sum or a median to pick up.
pub type Outcome = finished(days: StudyDays) | skipped

pub fn Outcome.days_spent(self) -> StudyDays? {
  match self {
    :finished(days) => days
    :skipped => none
  }
}

// How long a chapter takes, in tenths of a study day, since a median can fall between two days.
pub type Height = Int where 10 <= it <= 3_650

pub fn height_of(days: StudyDays) -> Height {
  claim result / 10 == days and result % 10 == 0

  days * 10
}
