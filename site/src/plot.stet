// Turns courses and channels into SVG. On the chart a boat is 100 long, and y runs down.
import ./channel { Channel }
import ./compass { Bounds, Point, degree, length }
import ./hull { Hull }
import ./rhythm { Pair, Side, Stroke }

pub fn size_of(distance: Int) -> F64 { F64(distance / (length / 1000)) / 10.0 }

pub fn place(point: Point) -> Text { "{size_of(point.x)} {size_of(-point.y)}" }

// The transform for something that's drawn at the origin, facing up.
pub fn pose(point: Point, heading: Int) -> Text {
  "translate({place(point)}) rotate({F64(heading) / F64(degree)})"
}

fn line(points: [Point]) -> Text { "M" + points.map(place).join("L") }

pub fn track(hulls: [Hull]) -> Text { line(hulls.map(hull => hull.at)) }

pub fn center_line(water: Channel) -> Text {
  finish = water.finish() else return ""
  line(water.legs().map(leg => leg.from) + [finish.to()])
}

// A tick beside the course for each stroke of one kind, on the side where it was rowed.
pub fn ticks(rowed: [Pair], hulls: [Hull], stroke: Stroke) -> Text {
  reach = length / 20 + hull.push(stroke)
  var path = ""
  for step, pair in rowed {
    Hull { at, heading, .. } = hulls[step]
    for side in Side.all {
      if pair.stroke(side) != stroke { continue }
      outward = if side == :left { heading - 110 * degree } else { heading + 110 * degree }
      path.add(line([at, at.moved(outward, reach)]))
    }
  }

  path
}

// The square of the world that the chart shows.
pub data Frame { center: Point, size: Int } where size > 0

pub fn Frame.view_box(self) -> Text {
  corner = Point { x: @center.x - @size / 2, y: @center.y + @size / 2 }
  "{place(corner)} {size_of(@size)} {size_of(@size)}"
}

// Trials' numbers are placed on the chart itself, which runs from -500 to 500 whatever it shows.
// Each has a square of this size to itself.
pub const label_size = 60

fn on_chart(label: Point) -> Point {
  room = 490 - label_size / 2
  Point { x: label.x.clamp(-room, room), y: label.y.clamp(-room, room) }
}

fn Frame.has(self, point: Point) -> Bool {
  max((point.x - @center.x).abs(), (point.y - @center.y).abs()) <= @size / 2
}

fn Frame.to_chart(self, point: Point) -> Point {
  Point { x: (point.x - @center.x) * 1000 / @size, y: (point.y - @center.y) * 1000 / @size }
}

// A trial's number belongs just beyond the bow, where its line ends or last leaves the frame.
pub fn Frame.label_at(self, course: [Hull]) -> Point {
  end = course.last_where(hull => @has(hull.at)) else panic("every frame takes in the start")
  bow = end.at.moved(end.heading, length / 2)
  on_chart(@to_chart(bow).moved(end.heading, label_size / 2))
}

// This takes in a buoy's rim.
const buoy_radius = length * 11 / 100

// The part of the chart that the finish line and its buoys are drawn in.
pub fn Frame.finish_of(self, water: Channel) -> Bounds? {
  finish = try water.finish()
  (left, right) = (
    finish.from.moved(finish.heading - 90 * degree, water.half_width),
    finish.from.moved(finish.heading + 90 * degree, water.half_width),
  )

  Bounds {
    least: @to_chart(Point {
      x: min(left.x, right.x) - buoy_radius,
      y: min(left.y, right.y) - buoy_radius,
    }),
    most: @to_chart(Point {
      x: max(left.x, right.x) + buoy_radius,
      y: max(left.y, right.y) + buoy_radius,
    }),
  }
}

// The squares round a number's own, nearest first. Even in a corner, six others and the finish
// can't fill them all.
const nudges = List
  .filled_by(121, i => Point { x: (i % 11 - 5) * label_size, y: (i / 11 - 5) * label_size })
  .sorted_by(nudge => nudge.distance_squared(Point {}))

// Trials often end close together, so each number moves aside for the earlier ones, and for the
// finish.
pub fn spread_out(labels: [Point], finish: Bounds?) -> List<Point> {
  // Every number is wholly on the chart.
  claim result.size == labels.size
  claim every label in result { max(label.x.abs(), label.y.abs()) + label_size / 2 <= 500 }

  var placed = List<Point>()
  for label in labels {
    spots = nudges.map(nudge => on_chart(Point { x: label.x + nudge.x, y: label.y + nudge.y }))
    free = spots.first_where(
      spot => is_clear_of(spot, finish) and placed.all(other => are_apart(spot, other))
    )
    placed.push(free else on_chart(label))
  }

  placed
}

fn are_apart(label: Point, other: Point) -> Bool {
  max((label.x - other.x).abs(), (label.y - other.y).abs()) >= label_size
}

// A number with three digits is wider than its square.
fn is_clear_of(label: Point, finish: Bounds?) -> Bool {
  Bounds { least, most } = finish else return true
  max(least.x - label.x, label.x - most.x) >= label_size * 2 / 3
    or max(least.y - label.y, label.y - most.y) >= label_size / 2
}

const margin = length * 12 / 10

pub fn frame_around(points: [Point]) -> Frame {
  claim result.has(Point {})

  // Nothing that it's given falls off the chart, or even comes within a boat of its edge.
  claim every point in points {
    (point.x - result.center.x).abs() + length <= result.size / 2
      and (point.y - result.center.y).abs() + length <= result.size / 2
  }

  var left = 0, right = 0, bottom = 0, top = 0
  for i, point in points {
    invariant every seen in points[..i] { left <= seen.x <= right and bottom <= seen.y <= top }

    (left, right) = (min(left, point.x), max(right, point.x))
    (bottom, top) = (min(bottom, point.y), max(top, point.y))
  }

  Frame {
    center: Point { x: (left + right) / 2, y: (bottom + top) / 2 },
    size: max(max(right - left, top - bottom), 4 * length) + 2 * margin,
  }
}
