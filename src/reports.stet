// What a parent says about each of a child's chapters.
import calls { Seen }
import server/backend { User }
import server/private_rows { Private }
import ../share/study_days { Outcome, StudyDays }
import ./access
import ./state { State }
import ./rows

// One child's chapter as the parent saw it. If the family's other parent has reported it since,
// nothing is saved over their report.
pub data Entry { child_id: Text, book_id: Text, chapter_id: Text, outcome: Outcome? }

export mutation finish(user: User, edit db: State, seen: Seen<Entry>, days: StudyDays) {
  save(user, edit db, seen, :finished(days))
}

export mutation skip(user: User, edit db: State, seen: Seen<Entry>) {
  save(user, edit db, seen, :skipped)
}

export mutation clear(user: User, edit db: State, seen: Seen<Entry>) {
  save(user, edit db, seen, none)
}

fn save(user: User, edit db: State, seen: Seen<Entry>, outcome: Outcome?) {
  Entry { child_id, book_id, chapter_id, .. } = seen.value
  _ = access.climb(db, user, child_id, book_id)
  _ = access.chapter_index(access.book(db, book_id).chapters, chapter_id)

  key: rows.ReportKey = (child_id, book_id, chapter_id)
  seen.check_unchanged(Entry { ..seen.value, outcome: access.outcome(db, user, key) })
  match outcome {
    some(reported) => db.reports.put(key, Private(access.family_id(db, user), reported))
    none => db.reports.remove(key)
  }
}
