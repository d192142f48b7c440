// Turns a child's progress into what the screens draw and say.
import ../../share/study_days
import ../../src/forecast { Pace }
import ../../src/progress { Progress, Stage }
import ./hill { Ground, Strip }
import ./words

pub fn strips(progress: Progress) -> List<Strip> {
  next_id = next_stage(progress)?.id
  progress.stages.map(stage => Strip {
    height: height(stage),
    compared: stage.others.median,
    ground: ground(stage),
    tip: "{stage.number}. {stage.title}: {own_days(stage)}",
    flag: if stage.id == next_id { "Next for {progress.label}" } else { none },
  })
}

pub fn height(stage: Stage) -> Int? {
  if stage.outcome is some(:finished(days)) {
    study_days.height_of(days)
  } else {
    stage.estimate?.tenths
  }
}

fn ground(stage: Stage) -> Ground {
  match (stage.outcome, stage.grade) {
    (some(:finished(_)), _) => :walked
    (some(:skipped), _) => :skipped
    (none, none) => :unknown
    (none, some(:steep)) => :steep
    else => :usual
  }
}

// What the chapter took this child, or is expected to.
pub fn own_days(stage: Stage) -> Text {
  if stage.outcome == :skipped { return "Skipped" }
  tenths = height(stage) else return "No estimate"
  if stage.outcome is not none { return "Took {words.days(tenths)}" }
  days = words.days(rounded_estimate(tenths))
  if stage.others.median is none { "Perhaps {days}" } else { "About {days}" }
}

// From five days up, a tenth of a day would sound more exact than an estimate is.
fn rounded_estimate(tenths: Int) -> Int {
  claim if tenths < 50 { result == tenths } else { result % 10 == 0 and -5 < result - tenths <= 5 }

  if tenths < 50 { tenths } else { (tenths + 5) / 10 * 10 }
}

pub fn next_stage(progress: Progress) -> Stage? {
  progress.stages.first_where(it => it.outcome is none)
}

// The screens call these the hard climbs.
pub fn steep_ahead(progress: Progress) -> List<Stage> {
  // No steep chapter that's still ahead goes without a warning, and no other chapter gets one.
  claim every stage in progress.stages {
    result.has(stage) == (stage.outcome is none and stage.grade == :steep)
  }

  progress.stages.filter(it => it.outcome is none and it.grade == :steep)
}

// Gives "50% more days", "20% fewer days" or "Same as others".
pub fn pace_words(pace: Pace) -> Text {
  gap = pace.own_tenths - pace.others_tenths
  percent = (100 * gap.abs() + pace.others_tenths / 2) / pace.others_tenths
  if percent == 0 { return "Same as others" }

  // "100% fewer" would mean no days at all.
  if gap > 0 { "{percent.with_commas()}% more days" } else { "{min(percent, 99)}% fewer days" }
}
