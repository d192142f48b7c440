// One of a child's books, at a glance.
import icons { Icon }
import time
import ../../share/calendar { Break }
import ../../src/progress { Progress }
import ./badges { SubjectBadge }
import ./forecast_summary { FinishDate }
import ./hill { SmallHill }
import ./outlook
import ./schedule
import ./target_summary { TargetLine }
import ./words

pub view ClimbCard(progress: Progress, family_breaks: List<Break>, today: time.Date?) {
  live timetable = schedule.timetable_for(progress, family_breaks, today)

  <li class="card book-card" class.resting={progress.is_set_aside}>
    <div class="card-title">
      <h3>
        <a href="/children/{progress.child_id}/books/{progress.book_id}">
          {words.book(progress.book)}
        </a>
      </h3>
      <SubjectBadge subject={progress.book.subject}/>
    </div>
    <div class="muted whats-next">
      if outlook.next_stage(progress) is some(next) { <p>"Next: {next.number}. {next.title}"</p> }
      if outlook.steep_ahead(progress).first() is some(steep) {
        <p class="warning with-icon"><Icon name={icons.mountain}/>"Steep ahead: {steep.title}"</p>
      }
    </div>
    <SmallHill strips={outlook.strips(progress)}/>
    <p class="summary">
      match progress.days_left {
        none => <strong>"No forecast yet"</strong>
        some(0) => <strong class="success with-icon"><Icon name={icons.flag}/>"All done"</strong>
        some(days) => {
          <strong>"{words.study_days(days)} to go"</strong>
          <span class="muted"><FinishDate progress={progress} timetable={@timetable}/></span>
        }
      }
    </p>
    <TargetLine progress={progress} timetable={@timetable}/>
  </li>
}
