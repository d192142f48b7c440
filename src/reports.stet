// What a parent says about each of a child's chapters.
import calls { Seen }
import server/backend { User }
import server/private_rows { Private }
import ../share/study_days { Outcome, StudyDays }
import ./access
import ./state { State }
import ./rows

// One child's chapter as the parent saw it. If the family's other parent has reported it since,
// nothing is saved over their report.
pub data Entry { child_id: Text, book_id: Text, chapter_id: Text, outcome: Outcome? }

export mutation finish(user: User, edit db: State, seen: Seen<Entry>, days: StudyDays) {
  claim if (old db).is_valid() { succeeds == may_report(user, old db, seen.value) }
  claim if succeeds {
    has_saved(old db, db, Entry { ..seen.value, outcome: :finished(days) })
  }

  save(user, edit db, seen, :finished(days))
}

export mutation skip(user: User, edit db: State, seen: Seen<Entry>) {
  claim if (old db).is_valid() { succeeds == may_report(user, old db, seen.value) }
  claim if succeeds {
    has_saved(old db, db, Entry { ..seen.value, outcome: :skipped })
  }

  save(user, edit db, seen, :skipped)
}

export mutation clear(user: User, edit db: State, seen: Seen<Entry>) {
  claim if (old db).is_valid() { succeeds == may_report(user, old db, seen.value) }
  claim if succeeds { has_saved(old db, db, Entry { ..seen.value, outcome: none }) }

  save(user, edit db, seen, none)
}

fn save(user: User, edit db: State, seen: Seen<Entry>, outcome: Outcome?) {
  Entry { child_id, book_id, chapter_id, .. } = seen.value
  _ = access.climb(db, user, child_id, book_id)
  _ = access.chapter_index(access.book(db, book_id).chapters, chapter_id)

  key: rows.ReportKey = (child_id, book_id, chapter_id)
  seen.check_unchanged(Entry { ..seen.value, outcome: access.outcome(db, user, key) })
  match outcome {
    some(reported) => db.reports.put(key, Private(access.family_id(db, user), reported))
    none => db.reports.remove(key)
  }
}

// ## What the claims mean

// Whether it's a chapter of a book that the user's own child has started, and is as they saw it.
spec fn may_report(user: User, db: State, entry: Entry) -> Bool {
  parent = db.parents.row(user.id) else return false
  book = db.books.row(entry.book_id) else return false
  db.children.row(entry.child_id)?.owner == parent.family_id
    and db.climbs.row((entry.child_id, entry.book_id)) is not none
    and book.chapters.any(it => it.id == entry.chapter_id)
    and access.saved_outcome(db, (entry.child_id, entry.book_id, entry.chapter_id)) == entry.outcome
}

// Whether that report is now as `entry` says, and no other has changed.
spec fn has_saved(before: State, after: State, entry: Entry) -> Bool {
  key: rows.ReportKey = (entry.child_id, entry.book_id, entry.chapter_id)
  access.saved_outcome(after, key) == entry.outcome
    and after.reports.differs_only_at(before.reports, key)
}
