// The geometry of a hill profile. In the drawing each chapter is one unit wide, and y runs from 0
// at the top to 100 at the ground. Heights are in tenths of a day.

data Point { x: F64, y: F64 }

// The days at which lines are ruled across the drawing, and the height of its top edge.
pub data Scale { marks: List<Int>, top: F64 }

const most_marks = 4
const headroom = 1.3  // This leaves room for a label over the highest peak.

pub fn scale_for(heights: [Int]) -> Scale {
  highest = max(10, heights.max() else 0)
  step = round_step(highest.ceil_div(10 * most_marks))
  Scale {
    marks: List.filled_by(highest / (10 * step), i => (i + 1) * step),
    top: F64(highest) * headroom,
  }
}

// Returns the first of 1, 2, 5, 10, 20, 50 and so on that's at least `least`.
pub fn round_step(least: Int) -> Int {
  var power = 1
  loop {
    if [power, 2 * power, 5 * power].first_where(it => it >= least) is some(step) { return step }
    power *= 10
  }
}

pub fn Scale.percent(self, height: Int) -> F64 { 100.0 * F64(height) / @top }

// An SVG path through each chapter's height. It bridges a chapter that has none, since a dip to the
// ground would read as zero days.
pub fn ridge(heights: [Int?], scale: Scale) -> Text { curve(heights, scale, 0, heights.size) }

// The same path, over just the chapters from the first that has a height to the last.
pub fn known_ridge(heights: [Int?], scale: Scale) -> Text {
  first = heights.find_where(it => it is not none) else return ""
  last = heights.find_last_where(it => it is not none) else never
  curve(heights, scale, first, last + 1)
}

// It's level from `start` to its first point, and from its last point to `end`.
fn curve(heights: [Int?], scale: Scale, start: Int, end: Int) -> Text {
  var points = List<Point>()
  for index, height in heights {
    if height is some(known) {
      points.push(Point { x: F64(index) + 0.5, y: 100.0 - scale.percent(known) })
    }
  }

  first = points.first() else return "M{start} 100 H{end}"
  var path = "M{start} {first.y.to_fixed(1)} H{first.x.to_fixed(2)}"
  for index in 1..points.size {
    (left, right) = (points[index - 1], points[index])
    reach = (right.x - left.x) / 3.0
    leaving = Point { x: left.x + reach, y: left.y + reach * slope_at(points, index - 1) }
    arriving = Point { x: right.x - reach, y: right.y - reach * slope_at(points, index) }
    path.add(" C{written(leaving)} {written(arriving)} {written(right)}")
  }

  path + " H{end}"
}

// The harmonic mean of the slopes on either side keeps the curve from passing a peak or a valley.
fn slope_at(points: [Point], index: Int) -> F64 {
  if index == 0 or index == points.size - 1 { return 0.0 }
  (left, right) = (slope(points[index - 1], points[index]), slope(points[index], points[index + 1]))
  if left * right <= 0.0 { 0.0 } else { 2.0 * left * right / (left + right) }
}

fn slope(left: Point, right: Point) -> F64 { (right.y - left.y) / (right.x - left.x) }

fn written(point: Point) -> Text { "{point.x.to_fixed(2)} {point.y.to_fixed(1)}" }
