// The figures at the top of a child's book, and how they were worked out.
import icons { Icon }
import locale
import ../../src/forecast { Estimate }
import ../../src/progress { Progress }
import ./outlook
import ./schedule
import ./timetable { Timetable }
import ./words

// A pace from fewer chapters than this is called an early one.
const settled_pace = 3

pub view ForecastStats(progress: Progress, timetable: Timetable?) {
  live finished = progress.stages.filter_map(it => it.outcome?.days_spent())
  live skipped = progress.stages.count(it => it.outcome == :skipped)

  <dl class="stats">
    <div>
      <dt>"Still to go"</dt>
      match progress.days_left {
        none => <dd>"No forecast yet"</dd>
        some(0) => <dd>"All done"</dd>
        some(days) => {
          <dd>{words.study_days(days)}</dd>
          <dd><FinishDate progress={progress} timetable={timetable}/></dd>
        }
      }
    </div>
    <div>
      <dt>"Pace, beside the others"</dt>
      if progress.pace is some(pace) {
        <dd>{outlook.pace_words(pace)}</dd>
        <dd>"Compared over {words.chapters(pace.chapters)}"</dd>
      } else {
        <dd>"Not known yet"</dd>
      }
    </div>
    <div>
      <dt>"Finished"</dt>
      <dd>"{@finished.size} of {words.chapters(progress.stages.size)}"</dd>
      <dd>
        "In {words.study_days(@finished.sum(days => Int(days)))}"
        if @skipped > 0 { ", with {@skipped} skipped" }
      </dd>
    </div>
  </dl>
}

pub view FinishDate(progress: Progress, timetable: Timetable?) {
  if progress.is_set_aside {
    "Set aside for now"
  } else {
    date = schedule.finish_date(progress, timetable else return) else return
    "Done around {locale.date(date)}"
  }
}

pub view SteepAhead(progress: Progress, timetable: Timetable?) {
  live steep = outlook.steep_ahead(progress)

  if @steep.is_empty() {
    <p class="muted">"None of the chapters that are left is known to be steep."</p>
  }
  <ul class="list steep-ahead">
    for stage in @steep {
      estimate = stage.estimate else continue
      <li>
        <Icon name={icons.mountain}/>
        <div>
          "{stage.number}. {stage.title}"
          <small>
            if estimate.days_away == 0 {
              "Up next"
            } else {
              "{words.study_days(estimate.days_away)} away"
            }
          </small>
          if timetable is some(known) {
            <SteepChapterDates estimate={estimate} timetable={known}/>
          }
        </div>
        <strong>{outlook.own_days(stage)}</strong>
      </li>
    }
  </ul>
}

view SteepChapterDates(estimate: Estimate, timetable: Timetable) {
  dates = schedule.chapter_dates(estimate, timetable) else return
  names = schedule.breaks_during(dates, timetable).map(it => it.name)

  <p class="muted dates">
    {words.dates(dates.begins, dates.ends)}
    if not names.is_empty() { ", interrupted by {locale.list(names)}" }
  </p>
}

pub view Workings(progress: Progress) {
  live label = progress.label
  live guessed = progress.stages.count(it => it.estimate is not none and it.others.median is none)
  live counts_days_so_far =
    progress.stages.any(it => it.estimate is not none and it.days_so_far is not none)

  <div class="stack workings">
    if progress.pace is some(pace) {
      <p>
        "{@label} spent {words.days(pace.own_tenths)} on {words.chapters(pace.chapters)} that took other children {words.days(pace.others_tenths)}, going by their medians. What's left is stretched to match, and rounded up."
      </p>
      if pace.chapters < settled_pace {
        <p>"That isn't much to go on yet, so expect it to move."</p>
      }
    } else if progress.days_left is none {
      <p>
        "{@label} is first up these hills. A forecast will appear once another child has finished a chapter."
      </p>
    } else {
      <p>
        "Until {@label} finishes a chapter that another child has, this goes by the group's pace."
      </p>
    }
    if @counts_days_so_far {
      <p>
        "{@label}'s days so far were taken off, each from its own chapter and never from another. At least one study day is left until every chapter is reported."
      </p>
    }
    if @guessed > 0 {
      <p>
        "No other child has finished {@guessed} of the chapters ahead, so the book's middle chapter stands in."
      </p>
    }
    <p class="muted">
      "Skipped chapters are left out, and {@label}'s own reports aren't in the others' medians."
    </p>
  </div>
}
