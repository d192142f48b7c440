// Which books a child is working through. A climb is one child's way through one book.
import calls { Edit, Seen }
import server/backend { User }
import server/private_rows { Private }
import ../share/calendar { CalendarDate, Weekdays }
import ../share/study_days { StudyDays }
import ./access
import ./rows { Climb, ClimbKey, ReportKey }
import ./state { State }

export mutation start(
  user: User,
  edit db: State,
  child_id: Text,
  book_id: Text,
  weekdays: Weekdays,
) {
  claim if succeeds {
    has_saved(old db, db, (child_id, book_id), Climb {
      weekdays,
      is_set_aside: false,
      target: none,
      days_so_far: Map(),
    })
  }

  _ = access.child(db, user, child_id)
  if access.book(db, book_id).is_retired {
    fail calls.invalid("That book has been retired, so it can't be started.")
  }

  if db.climbs.has((child_id, book_id)) {
    fail calls.invalid("This child has already started that book.")
  }

  save(user, edit db, child_id, book_id, Climb { weekdays })
}

export mutation set_weekdays(
  user: User,
  edit db: State,
  child_id: Text,
  book_id: Text,
  change: Edit<Weekdays>,
) -> Weekdays {
  claim if succeeds and saved_climb(old db, (child_id, book_id)) is some(was) {
    has_saved(old db, db, (child_id, book_id), Climb { ..was, weekdays: result })
      and is_entered(result, change, was.weekdays)
  }

  climb = access.climb(db, user, child_id, book_id)
  weekdays = change.over(climb.weekdays)
  save(user, edit db, child_id, book_id, Climb { ..climb, weekdays })
  weekdays
}

export mutation set_target(
  user: User,
  edit db: State,
  child_id: Text,
  book_id: Text,
  change: Edit<CalendarDate?>,
) -> CalendarDate? {
  claim if succeeds and saved_climb(old db, (child_id, book_id)) is some(was) {
    has_saved(old db, db, (child_id, book_id), Climb { ..was, target: result })
      and is_entered(result, change, was.target)
  }

  climb = access.climb(db, user, child_id, book_id)
  target = change.over(climb.target)
  save(user, edit db, child_id, book_id, Climb { ..climb, target })
  target
}

// None clears them.
export mutation set_days_so_far(
  user: User,
  edit db: State,
  child_id: Text,
  book_id: Text,
  chapter_id: Text,
  change: Edit<StudyDays?>,
) -> StudyDays? {
  spec key = (child_id, book_id)
  spec was = saved_climb(old db, key)?.days_so_far.get(chapter_id)
  claim if (old db).is_valid() {
    succeeds
      == (is_own_unreported(user, old db, (child_id, book_id, chapter_id))
        and is_current(change, was))
  }

  claim if succeeds and saved_climb(old db, key) is some(before) {
    saved_climb(db, key) is some(after)
      and has_saved(old db, db, key, Climb { ..before, days_so_far: after.days_so_far })
      and is_entered(result, change, was)
      and every id: Text {
        after.days_so_far.get(id)
          == if id == chapter_id { result } else { before.days_so_far.get(id) }
      }
  }

  var climb = access.climb(db, user, child_id, book_id)
  _ = access.chapter_index(access.book(db, book_id).chapters, chapter_id)
  if access.outcome(db, user, (child_id, book_id, chapter_id)) is not none {
    fail calls.invalid("That chapter has been reported, so it has no days so far.")
  }

  entered = change.over(climb.days_so_far.get(chapter_id))
  match entered {
    some(days) => climb.days_so_far[chapter_id] = days
    none => _ = climb.days_so_far.swap_remove(chapter_id)
  }

  save(user, edit db, child_id, book_id, climb)
  entered
}

export mutation set_aside(
  user: User,
  edit db: State,
  child_id: Text,
  book_id: Text,
  is_set_aside: Bool,
) {
  claim if succeeds and saved_climb(old db, (child_id, book_id)) is some(was) {
    has_saved(old db, db, (child_id, book_id), Climb { ..was, is_set_aside })
  }

  climb = access.climb(db, user, child_id, book_id)
  save(user, edit db, child_id, book_id, Climb { ..climb, is_set_aside })
}

// The parent was told how many reports would go, so this refuses if there are now more or fewer.
export mutation remove(
  user: User,
  edit db: State,
  child_id: Text,
  book_id: Text,
  report_count: Seen<Int>,
) {
  // The child keeps their other books and those books' reports, and so does everyone else.
  claim if succeeds {
    db.climbs.row((child_id, book_id)) is none
      and db.climbs.differs_only_at(old db.climbs, (child_id, book_id))
  }

  claim every key: ReportKey {
    if key.0 != child_id or key.1 != book_id {
      identical(db.reports.row(key), (old db).reports.row(key))
    }
  }

  _ = access.climb(db, user, child_id, book_id)
  report_count.check_unchanged(db.reports.count_under((child_id, book_id)))
  db.remove_climb(child_id, book_id)
}

fn save(user: User, edit db: State, child_id: Str, book_id: Str, climb: Climb) {
  db.climbs.put((child_id, book_id), Private(access.family_id(db, user), climb))
}

// ## What the claims mean

spec fn saved_climb(db: State, key: ClimbKey) -> Climb? { access.inside(try db.climbs.row(key)) }

// Whether that climb is now this one, and no other climb or any report has changed.
spec fn has_saved(before: State, after: State, key: ClimbKey, climb: Climb) -> Bool {
  saved_climb(after, key) == climb
    and after.climbs.differs_only_at(before.climbs, key)
    and identical(after.reports, before.reports)
}

// Whether it's a chapter of a book that the user's own child has started, and has no report.
spec fn is_own_unreported(user: User, db: State, key: ReportKey) -> Bool {
  (child_id, book_id, chapter_id) = key
  parent = db.parents.row(user.id) else return false
  book = db.books.row(book_id) else return false
  db.children.row(child_id)?.owner == parent.family_id
    and db.climbs.row((child_id, book_id)) is not none
    and book.chapters.any(it => it.id == chapter_id)
    and db.reports.row(key) is none
}

// Whether the parent's change can be made to `was` without losing someone else's.
spec fn is_current(change: Edit<StudyDays?>, was: StudyDays?) -> Bool {
  _ = change.over(was) catch _ { return false }
  true
}

// Whether `saved` is what the parent entered in place of `was`.
spec fn is_entered<T: Owned + Copy + Equal>(saved: T, change: Edit<T>, was: T) -> Bool {
  entered = change.over(was) catch _ { return false }
  saved == entered
}
