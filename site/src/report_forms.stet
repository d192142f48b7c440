// The forms with which a parent reports a chapter.
import calls { Seen }
import widgets/toasts
import ../../share/study_days { Outcome, StudyDays }
import ../../src/progress { Progress, Stage }
import ../../src/reports { Entry }
import ./days_so_far { DaysSoFar, DaysSoFarDialog }
import ./forms { Field, FormDialog }
import ./outlook

const what_others_see = "Others see the chapter's median, and never a label. From that they may work out your child's days, especially if few have reported."

fn entry_for(progress: Progress, stage: Stage) -> Entry {
  Entry {
    child_id: progress.child_id,
    book_id: progress.book_id,
    chapter_id: stage.id,
    outcome: stage.outcome,
  }
}

// Draw this with the stage's id as its key. If the other parent reports the chapter first, what was
// typed for it then isn't carried over to the next one.
pub view NextChapterForm(progress: Progress, stage: Stage) {
  live entry = entry_for(progress, stage)
  var is_entering_days_so_far = false

  <form class="card next-chapter" on.submit={await finish_next(@entry, stage.number, form)}>
    <hgroup>
      <p>"Up next"</p>
      <h2>"{stage.number}. {stage.title}"</h2>
      <p class="row">
        <DaysSoFar stage={stage}/>
        <button type="button" class="link" on.click={@is_entering_days_so_far = true}>
          if stage.days_so_far is none { "Enter days so far" } else { "Change days so far" }
        </button>
      </p>
    </hgroup>
    <div>
      <input
        id="next-days"
        name="days"
        aria-label="Study days"
        placeholder="Study days"
        inputmode="numeric"
        autocomplete="off"
        required
      />
    </div>
    <button class="primary">"Finished it"</button>
    <button type="button" on.click={await report_next(@entry, stage.number, :skipped)}>
      "Skipped it"
    </button>
    <small class="muted">{what_others_see}</small>
  </form>
  if @is_entering_days_so_far {
    <DaysSoFarDialog progress={progress} stage={stage} on.close={@is_entering_days_so_far = false}/>
  }
}

fn finish_next(entry: Entry, number: Int, days: StudyDays) {
  await report_next(entry, number, :finished(days))
}

fn report_next(entry: Entry, number: Int, outcome: Outcome) {
  // allow(unchecked-edit): The form is keyed by its chapter, so its entry never changes.
  seen = Seen.of(entry)
  match outcome {
    :finished(days) => await Server.reports.finish(seen, days)
    :skipped => await Server.reports.skip(seen)
  }

  offer_undo(Entry { ..entry, outcome }, number)
}

// This is outside the form, which has gone by the time that Undo is pressed.
action offer_undo(saved: Entry, number: Int) {
  restart if running

  Window.focus("next-days")  // A parent who is catching up can then type the next chapter's days.
  if await toasts.show_with_button("Chapter {number} reported", "Undo", kind: :success) {
    // allow(unchecked-edit): This is the report that was just saved, and no refresh changes it.
    await Server.reports.clear(Seen.of(saved))
  }
}

// Reports any chapter, or corrects its report.
pub view ReportDialog(progress: Progress, stage: Stage, on.close) {
  live decision = calls.deciding_on(entry_for(progress, stage))

  <FormDialog title="{stage.number}. {stage.title}" on.close={on.close()}>
    <form
      on.submit={
        await Server.reports.finish(@decision.seen, form)
        on.close()
      }
    >
      if stage.outcome is not none { <p>"Your family's report: {outlook.own_days(stage)}"</p> }
      <Field
        label="Study days that {progress.label} spent"
        name="days"
        value={stage.outcome?.days_spent()}
        inputmode="numeric"
        autocomplete="off"
        required
        autofocus
      />
      <p class="muted">{what_others_see}</p>
      <footer>
        <button type="button" class="ghost" on.click={on.close()}>"Cancel"</button>
        if stage.outcome is not none {
          <button
            type="button"
            on.click={
              await Server.reports.clear(@decision.seen)
              on.close()
            }
          >
            "Not done yet"
          </button>
        }
        if stage.outcome != :skipped {
          <button
            type="button"
            on.click={
              await Server.reports.skip(@decision.seen)
              on.close()
            }
          >
            "Mark skipped"
          </button>
        }
        <button class="primary">"Save"</button>
      </footer>
    </form>
  </FormDialog>
}
