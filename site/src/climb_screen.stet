// One child's way through one book.
import icons { Icon }
import ../../src/breaks
import ../../src/progress
import ./climb_controls { ClimbControls }
import ./forecast_summary { ForecastStats, SteepAhead, Workings }
import ./hill { Hill }
import ./layout { BackLink, Shell }
import ./outlook
import ./report_forms { NextChapterForm }
import ./schedule
import ./stage_table { StageTable }
import ./target_summary { TargetCard }
import ./today { device_clock }
import ./words

view ClimbScreen(child_id: Text, book_id: Text) at "/children/{child_id}/books/{book_id}" in Shell {
  live progress = await Server.progress.one(child_id, book_id)
  live family_breaks = await Server.breaks.list()
  live clock = device_clock()
  live timetable = schedule.timetable_for(@progress, @family_breaks, @clock.today)

  <title>{words.book(@progress.book)}</title>
  <BackLink href="/">"Our children"</BackLink>
  <header>
    <hgroup>
      <h1>"{@progress.label} in {words.book(@progress.book)}"</h1>
      <p class="with-icon"><Icon name={icons.lock}/>"Only your family can see this forecast."</p>
    </hgroup>
    <ClimbControls progress={@progress}/>
  </header>
  <ForecastStats progress={@progress} timetable={@timetable}/>
  <TargetCard progress={@progress} timetable={@timetable}/>
  <Hill
    strips={outlook.strips(@progress)}
    label="Each chapter's days at {@progress.label}'s pace, as hills. The table below has the same figures."
    legend={[
      (:walked, "Finished"), (:skipped, "Skipped"), (:usual, "Ahead"), (:steep, "Steep"),
      (:unknown, "Not mapped yet"),
    ]}
    compared_label="Other children's median"
  />
  if outlook.next_stage(@progress) is some(stage) {
    <NextChapterForm progress={@progress} stage={stage} key={stage.id}/>
  }
  if @progress.days_left != 0 {
    <div class="columns">
      <section>
        <h2>"Hard climbs ahead"</h2><SteepAhead progress={@progress} timetable={@timetable}/>
      </section>
      <section><h2>"How it's worked out"</h2><Workings progress={@progress}/></section>
    </div>
  }
  <section>
    <h2>"Chapter by chapter"</h2><StageTable progress={@progress} timetable={@timetable}/>
  </section>
}
