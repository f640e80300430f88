// Finds a place for each earlier trial's number. The sizes here are the chart's own, so a number is
// as large whatever the frame takes in.
import ./channel { Channel }
import ./compass { Bounds, Point, degree, length }
import ./frame { Frame, chart_size }
import ./hull { Hull }
import ./plot { buoy_reach }

// Numbers are kept a square of this size apart, which holds the disc and two digits.
const label_size = 60
pub const disc_radius = 26

// Three digits are wider than that. The finish is given room for them, but other numbers aren't,
// which is one of the known bugs in README.md.
const three_digits_width = 80

// A number's square comes no closer than this to the chart's edge.
const edge_gap = 10

fn on_chart(label: Point) -> Point {
  room = chart_size / 2 - edge_gap - label_size / 2
  Point { x: label.x.clamp(-room, room), y: label.y.clamp(-room, room) }
}

// A trial's number belongs just beyond the bow, where its line ends or last leaves the frame.
pub fn label_at(shown: Frame, course: [Hull]) -> Point {
  end = course.last_where(hull => shown.has(hull.at)) else panic("every frame takes in the start")
  bow = end.at.moved(end.heading, length / 2)
  on_chart(shown.to_chart(bow).moved(end.heading, label_size / 2))
}

// The part of the chart that the finish line and its buoys are drawn in.
pub fn finish_of(shown: Frame, water: Channel) -> Bounds? {
  finish = try water.finish()
  (left, right) = (
    finish.from.moved(finish.heading - 90 * degree, water.half_width),
    finish.from.moved(finish.heading + 90 * degree, water.half_width),
  )

  Bounds {
    least: shown.to_chart(Point {
      x: min(left.x, right.x) - buoy_reach,
      y: min(left.y, right.y) - buoy_reach,
    }),
    most: shown.to_chart(Point {
      x: max(left.x, right.x) + buoy_reach,
      y: max(left.y, right.y) + buoy_reach,
    }),
  }
}

// A number may move this many squares each way. Even in a corner, six others and the finish can't
// fill them all.
const most_squares = 5
const squares_across = 2 * most_squares + 1

// The moves to those squares, shortest first.
const nudges = List
  .filled_by(squares_across * squares_across, i => Point {
    x: (i % squares_across - most_squares) * label_size,
    y: (i / squares_across - most_squares) * label_size,
  })
  .sorted_by(nudge => nudge.distance_squared(Point {}))

// Trials often end close together, so each number moves aside for the earlier ones, and for the
// finish.
pub fn spread_out(labels: [Point], finish: Bounds?) -> List<Point> {
  // Every number is wholly on the chart.
  claim result.size == labels.size
  claim every label in result { max(label.x.abs(), label.y.abs()) + label_size / 2 <= 500 }

  var placed = List<Point>()
  for label in labels {
    spots = nudges.map(nudge => on_chart(Point { x: label.x + nudge.x, y: label.y + nudge.y }))
    free = spots.first_where(
      spot => is_clear_of(spot, finish) and placed.all(other => are_apart(spot, other))
    )
    placed.push(free else on_chart(label))
  }

  placed
}

fn are_apart(label: Point, other: Point) -> Bool {
  max((label.x - other.x).abs(), (label.y - other.y).abs()) >= label_size
}

fn is_clear_of(label: Point, finish: Bounds?) -> Bool {
  Bounds { least, most } = finish else return true
  max(least.x - label.x, label.x - most.x) >= three_digits_width / 2
    or max(least.y - label.y, label.y - most.y) >= label_size / 2
}
