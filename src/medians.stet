// The group's figures for a chapter, from every family's reports.
import ../share/study_days { Height, height_of, Outcome }

pub data Report { child_id: Text, outcome: Outcome }

// This is all that one family learns of another's reports.
pub data Figures { median: Height?, finished: Size, skipped: Size }

pub fn median(heights: [Height]) -> Height? {
  claim (result is none) == heights.is_empty()
  claim if result is some(middle) {
    2 * heights.count(it => it <= middle) >= heights.size
      and 2 * heights.count(it => it >= middle) >= heights.size
  }

  claim result == median_of(heights)

  if heights.is_empty() { return none }
  sorted = heights.sorted()
  (sorted[(sorted.size - 1) / 2] + sorted[sorted.size / 2]) / 2
}

pub fn figures(reports: [Report]) -> Figures {
  claim are_figures_of(result, reports)

  heights = finished_heights(reports)
  Figures {
    median: median(heights),
    finished: heights.size,
    skipped: reports.count(it => it.outcome is :skipped),
  }
}

// The figures that this child's pace is judged by.
pub fn figures_without(reports: [Report], child_id: Str) -> Figures {
  claim are_figures_of(result, reports.filter(it => it.child_id != child_id))
  claim if reports.all(it => it.child_id != child_id) { result == figures(reports) }

  figures(reports.filter(it => it.child_id != child_id))
}

fn finished_heights(reports: [Report]) -> List<Height> {
  reports.filter_map(it => it.outcome.days_spent().map(days => height_of(days)))
}

pub type Grade = gentle | steady | steep

// Compares each of a book's chapters with its middle one.
pub fn grades(heights: [Height?]) -> List<Grade?> {
  claim are_grades_of(result, heights)

  // Nobody is warned of one chapter and not of a longer one, or told that the longer is the
  // gentler.
  claim every i in 0..heights.size {
    every j in 0..heights.size {
      if heights[i] is some(shorter) and heights[j] is some(longer) and shorter <= longer {
        (result[i] != :steep or result[j] == :steep)
          and (result[j] != :gentle or result[i] == :gentle)
      }
    }
  }

  middle = median(heights.filter_map(it => it))
  heights.map(height => some(grade(try height, try middle)))
}

fn grade(height: Height, middle: Height) -> Grade {
  if 2 * height >= 3 * middle {
    :steep
  } else if 3 * height <= 2 * middle {
    :gentle
  } else {
    :steady
  }
}

// ## What must never happen

pub proof fn a_skip_moves_no_median(earlier: [Report], later: [Report], child_id: Text) {
  require earlier.size + later.size < Size.max_items()

  spec skip = Report { child_id, outcome: :skipped }
  claim figures(earlier + [skip] + later).median == figures(earlier + later).median
}

pub proof fn own_reports_are_left_out(earlier: [Report], later: [Report], own: Report) {
  require earlier.size + later.size < Size.max_items()

  claim figures_without(earlier + [own] + later, own.child_id)
    == figures_without(earlier + later, own.child_id)
}

// ## What the claims mean

pub spec fn median_of(heights: [Height]) -> Height? {
  // Only a proof's list can be too long to sort.
  if heights.is_empty() or heights.size > Size.max_items() { return none }
  (in_order, half) = (heights.sorted(), heights.size / 2)
  if heights.size % 2 == 1 { in_order[half] } else { (in_order[half - 1] + in_order[half]) / 2 }
}

pub spec fn are_figures_of(found: Figures, reports: [Report]) -> Bool {
  heights = reports.filter_map(it => if it.outcome is :finished(days) {
    some(height_of(days))
  } else {
    none
  })

  found.finished == reports.count(it => it.outcome is :finished(_))
    and found.skipped == reports.count(it => it.outcome is :skipped)
    and (found.median is none) == (found.finished == 0)
    and found.median == median_of(heights)
}

pub spec fn are_grades_of(found: [Grade?], heights: [Height?]) -> Bool {
  found.size == heights.size and every i in 0..heights.size {
    (found[i] is none) == (heights[i] is none)
      and if heights[i] is some(height)
          and median_of(heights.filter_map(it => it)) is some(middle) {
            (found[i] == :steep) == (2 * height >= 3 * middle)
              and (found[i] == :gentle) == (3 * height <= 2 * middle)
          }
  }
}
