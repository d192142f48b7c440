// The forms that change a climb's weekdays and its target.
import editing { Draft }
import ../../share/calendar { Weekday }
import ../../src/climbs
import ../../src/progress { Progress }
import ./forms { ClearButton, Field, FormButtons, FormDialog }

pub view WeekdaysDialog(progress: Progress, on.close) {
  var draft = Draft.of(progress.weekdays)

  <FormDialog title="Change the weekdays" on.close={on.close()}>
    <form
      edits={edit @draft}
      key={progress.book_id}
      on.submit={
        await Server.climbs.set_weekdays(progress.child_id, progress.book_id, form)
        on.close()
      }
    >
      <fieldset class="weekdays">
        <legend>"Weekdays"</legend>
        for day in Weekday.all {
          <label><input type="checkbox" value={day.name} checked={edit @draft}/> {day.label}</label>
        }
      </fieldset>
      <FormButtons submit="Save" on.cancel={on.close()}/>
    </form>
  </FormDialog>
}

pub view TargetDialog(progress: Progress, on.close) {
  var draft = Draft.of(progress.target)

  <FormDialog title="A date to finish by" on.close={on.close()}>
    <form
      edits={edit @draft}
      key={progress.book_id}
      on.submit={
        await Server.climbs.set_target(progress.child_id, progress.book_id, form)
        on.close()
      }
    >
      <Field id="target" label="Finish by" type="date" value={edit @draft} autofocus/>
      // Not every phone's date picker can be emptied.
      <ClearButton label="Clear the date" field_id="target" on.clear={@draft.set(none)}/>
      <FormButtons submit="Save" on.cancel={on.close()}/>
    </form>
  </FormDialog>
}
