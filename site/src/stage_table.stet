// Each chapter of a child's book, beside what it took the others.
import fields
import extra/data_table
import ../../src/progress { Progress, Stage }
import ./badges { GradeBadge }
import ./days_so_far { DaysSoFar, DaysSoFarDialog }
import ./outlook
import ./report_forms { ReportDialog }
import ./schedule
import ./timetable { Timetable }
import ./words

// What the table sorts by.
data Line { id: Text, number: Int, others: Int?, own: Int?, dates: Int? }

Line is fields.Fields

pub view StageTable(progress: Progress, timetable: Timetable?) {
  live lines = progress.stages.map(stage => Line {
    id: stage.id,
    number: stage.number,
    others: stage.others.median,
    own: outlook.height(stage),
    dates: stage.estimate?.days_through,
  })

  live columns = [
    data_table.column("number", "Chapter", cell_class: "wrap"),
    data_table.column("others", "Other children", cell_class: "wrap"),
    data_table.column("own", progress.label, cell_class: "wrap"),
    data_table.column("dates", "Dates", hidden: timetable is none, cell_class: "wrap"),
    data_table.actions_column("Report", width: 192),
  ]
  live table = data_table.table(@lines, line => line.id, @columns, is_paged: false)
  var open_id: Text? = none
  var days_so_far_id: Text? = none

  <data_table.Table table={@table} label="Chapters" class="chapters">
    view cell(line, field) {
      stage = progress.stages.first_where(it => it.id == line.id) else return
      match field {
        "number" => <span>"{stage.number}. {stage.title} " <GradeBadge grade={stage.grade}/></span>
        "others" => <OthersDays stage={stage}/>
        "own" => <div>
          <span class.reported={stage.outcome is not none}>{outlook.own_days(stage)}</span>
          <DaysSoFar stage={stage}/>
        </div>
        "dates" => <ChapterDates stage={stage} timetable={timetable}/>
        else => {
          verb = if stage.outcome is none { "Report" } else { "Change" }
          if stage.outcome is none {
            <button
              class="small"
              aria-label="Days so far for chapter {stage.number}"
              on.click={@days_so_far_id = stage.id}
            >
              "Days so far"
            </button>
          }
          <button
            class="small"
            aria-label="{verb} chapter {stage.number}"
            on.click={@open_id = stage.id}
          >
            {verb}
          </button>
        }
      }
    }
  </data_table.Table>
  if progress.stages.first_where(it => it.id == @open_id) is some(stage) {
    <ReportDialog progress={progress} stage={stage} key={stage.id} on.close={@open_id = none}/>
  }
  if progress.stages.first_where(it => it.id == @days_so_far_id) is some(stage) {
    <DaysSoFarDialog
      progress={progress}
      stage={stage}
      key={stage.id}
      on.close={@days_so_far_id = none}
    />
  }
}

view OthersDays(stage: Stage) {
  if stage.others.median is some(median) {
    <span>
      "{words.days(median)} "
      <small class="muted">"({words.children(stage.others.finished)})"</small>
    </span>
  } else {
    "–"
  }
}

view ChapterDates(stage: Stage, timetable: Timetable?) {
  if stage.estimate is some(estimate)
      and timetable is some(known)
      and schedule.chapter_dates(estimate, known) is some(dates) {
    <span class="dates">{words.dates(dates.begins, dates.ends)}</span>
  } else {
    "–"
  }
}
