// The date to finish a child's book by, and whether they will.
import icons { Icon }
import locale
import ../../src/progress { Progress }
import ./schedule { Shortfall, Verdict }
import ./timetable { Timetable }
import ./words

// A card has room for just this line.
pub view TargetLine(progress: Progress, timetable: Timetable?) {
  target = progress.target else return

  <p class="with-icon target">
    <Icon name={icons.target}/>
    <span>"Target: {locale.date(target)}"</span>
    match verdict_for(progress, timetable) {
      none => {}
      some(:passed) => <span class="badge">"Passed"</span>
      some(:on_track(_)) => <span class="badge success">"On track"</span>
      some(:short(by)) => <span class="badge warning">"{words.study_days(by.days)} short"</span>
    }
  </p>
}

pub view TargetCard(progress: Progress, timetable: Timetable?) {
  if progress.target is none { return }
  <div class="card stack target-card">
    <TargetLine progress={progress} timetable={timetable}/>
    match verdict_for(progress, timetable) {
      some(:on_track(0)) => <p class="advice">"No study days to spare."</p>
      some(:on_track(spare)) => <p class="advice">"{words.study_days(spare)} to spare."</p>
      some(:short(by)) => <Advice label={progress.label} shortfall={by}/>
      else => {}
    }
  </div>
}

view Advice(label: Str, shortfall: Shortfall) {
  if shortfall.reached is some(stage) {
    <p class="advice">"By then, {label} gets through chapter {stage.number}: {stage.title}"</p>
  }
  <p class="advice">
    if shortfall.to_add is some(weekdays) {
      "Add {locale.list(weekdays.map(it => copy it.label))} to finish in time."
    } else {
      "Even all seven days a week wouldn't be enough."
    }
  </p>
}

fn verdict_for(progress: Progress, timetable: Timetable?) -> Verdict? {
  schedule.verdict(progress, try timetable)
}
