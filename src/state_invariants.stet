// What each of the invariants in state.stet means, in the same order.
part of state

fn children_have_parents(before: State, after: State) -> Bool {
  added_to_family =
    after.children.all_new_values(before.children, it => it.owner, id => after.parent_count(id) > 0)
  none_abandoned = after.parents.all_old_rows(before.parents, it => {
    after.parent_count(it.family_id) > 0 or after.child_count(it.family_id) == 0
  })

  added_to_family and none_abandoned
}

fn calendars_have_parents(before: State, after: State) -> Bool {
  added_to_family = after.calendars.all_changes(
    before.calendars,
    (family_id, _, calendar) => calendar is none or after.parent_count(family_id) > 0,
  )
  none_abandoned = after.parents.all_old_rows(before.parents, it => {
    after.parent_count(it.family_id) > 0 or not after.calendars.has(it.family_id)
  })

  added_to_family and none_abandoned
}

fn climbs_belong(before: State, after: State) -> Bool {
  after.climbs.all_changes(
    before.climbs,
    (key, _, climb) => after.fits_climb(key, climb else return true),
  )
}

fn reports_belong(before: State, after: State) -> Bool {
  after.reports.all_changes(
    before.reports,
    (key, _, report) => after.fits_report(key, report else return true),
  )
}

fn State.fits_climb(self, key: ClimbKey, climb: Private<Climb>) -> Bool {
  (child_id, book_id) = key
  @books.has(book_id) and @children.get(child_id)?.owner == climb.owner
}

fn State.fits_report(self, key: ReportKey, report: Private<Outcome>) -> Bool {
  (child_id, book_id, chapter_id) = key
  @has_chapter(book_id, chapter_id) and @climbs.get((child_id, book_id))?.owner == report.owner
}

fn books_keep_reports(before: State, after: State) -> Bool {
  after.books.all_changes(before.books, (id, old_book, _) => {
    previous = old_book else return true
    (after.books.has(id) or after.climber_count(id) == 0)
      and previous.chapters.all(
        it => after.report_count(it.id) == 0 or after.has_chapter(id, it.id)
      )
  })
}

fn no_climbs_left(before: State, after: State) -> Bool {
  after.children.all_changes(
    before.children,
    (id, _, child) => child is not none or after.climbs.count_under(id) == 0,
  )
}

fn no_reports_left(before: State, after: State) -> Bool {
  after.climbs.all_changes(
    before.climbs,
    (key, _, climb) => climb is not none or after.reports.count_under(key) == 0,
  )
}

fn State.all_rows_fit(self) -> Bool {
  claim if result { @is_valid() }

  @climbs.all().to_list().all(((key, climb)) => @fits_climb(key, climb))
    and @reports.all().to_list().all(((key, report)) => @fits_report(key, report))
}
