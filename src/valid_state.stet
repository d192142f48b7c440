// What's true of all the saved rows, between any two changes. state.stet has this proved.
part of state

pub spec fn State.is_valid(self) -> Bool { @has_no_stray_climbs() and @has_no_stray_reports() }

pub proof fn a_new_state_is_valid() { claim State {}.is_valid() }

spec fn State.has_no_stray_climbs(self) -> Bool {
  every key: ClimbKey {
    (child_id, book_id) = key
    if @climbs.row(key) is some(climb) {
      @books.row(book_id) is not none and @children.row(child_id)?.owner == climb.owner
    }
  }
}

spec fn State.has_no_stray_reports(self) -> Bool {
  every key: ReportKey {
    (child_id, book_id, chapter_id) = key
    if @reports.row(key) is some(report) {
      @climbs.row((child_id, book_id))?.owner == report.owner
        and @books.row(book_id) is some(book)
        and book.chapters.any(it => it.id == chapter_id)
    }
  }
}
