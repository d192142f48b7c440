// The study days that a child has spent on a chapter that has no report yet.
import editing { Draft }
import ../../src/climbs
import ../../src/progress { Progress, Stage }
import ./forms { ClearButton, Field, FormButtons, FormDialog }

pub view DaysSoFar(stage: Stage) {
  days = stage.days_so_far else return

  <small class="so-far">"{days.with_noun("day", "days")} so far"</small>
}

pub view DaysSoFarDialog(progress: Progress, stage: Stage, on.close) {
  var draft = Draft.of(stage.days_so_far)

  <FormDialog title="{stage.number}. {stage.title}" on.close={on.close()}>
    <form
      edits={edit @draft}
      key={stage.id}
      on.submit={
        await Server.climbs.set_days_so_far(progress.child_id, progress.book_id, stage.id, form)
        on.close()
      }
    >
      <Field
        id="days-so-far"
        label="Study days so far"
        value={edit @draft}
        inputmode="numeric"
        autocomplete="off"
        autofocus
      />
      <ClearButton label="Clear the days" field_id="days-so-far" on.clear={@draft.set(none)}/>
      <p class="muted">
        "These come off what's left of this chapter, and don't go up by themselves. They aren't a report, so only your family sees them."
      </p>
      <FormButtons submit="Save" on.cancel={on.close()}/>
    </form>
  </FormDialog>
}
