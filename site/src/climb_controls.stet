// When a child studies a book, and the ways to stop.
import calls
import icons { Icon }
import router
import widgets/dialog
import widgets/menus
import ../../src/climbs
import ../../src/progress { Progress }
import ./climb_forms { TargetDialog, WeekdaysDialog }
import ./words

pub view ClimbControls(progress: Progress) {
  live report_count: Int = progress.stages.count(it => it.outcome is not none)
  live decision = calls.deciding_on(@report_count)
  var is_choosing_weekdays = false
  var is_setting_target = false

  action remove() {
    skip if running

    detail = "That deletes {@report_count.with_noun("report", "reports")}. To stop without deleting any, set the book aside."
    if await dialog.confirm(
      "Remove {words.book(progress.book)} for {progress.label}?",
      detail: detail,
      accept: "Remove",
      is_destructive: true,
    ) {
      await Server.climbs.remove(progress.child_id, progress.book_id, @decision.seen)
      router.push("/")
    }
  }

  <div class="row">
    <button title="Change the weekdays" on.click={@is_choosing_weekdays = true}>
      <Icon name={icons.calendar_days}/>{words.short_weekdays(progress.weekdays)}
    </button>
    <button on.click={@is_setting_target = true}>
      <Icon name={icons.target}/>
      if progress.target is none { "Set a target" } else { "Change the target" }
    </button>
    <menus.Menu class="icon" aria-label="More">
      view label() { <Icon name={icons.ellipsis}/> }
      <menus.MenuLink href="/books/{progress.book_id}">"See the group's hills"</menus.MenuLink>
      <menus.MenuItem
        on.click={
          await Server.climbs.set_aside(
            progress.child_id,
            progress.book_id,
            not progress.is_set_aside,
          )
        }
      >
        if progress.is_set_aside { "Pick it up again" } else { "Set it aside" }
      </menus.MenuItem>
      <menus.MenuItem on.click={remove()}>"Remove it and its reports"</menus.MenuItem>
    </menus.Menu>
  </div>
  if @is_choosing_weekdays {
    <WeekdaysDialog progress={progress} on.close={@is_choosing_weekdays = false}/>
  }
  if @is_setting_target {
    <TargetDialog progress={progress} on.close={@is_setting_target = false}/>
  }
}
