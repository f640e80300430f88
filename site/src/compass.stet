// Places and headings on the chart. They're whole numbers, so that a mirror image is exact, and so
// that a rhythm draws the same course in every browser.
part proofs/compass

// Distances are in hundred-thousandths of the boat's length.
pub const length = 100_000

// Headings are in hundredths of a degree, clockwise from the top of the chart. They don't wrap
// round, so a boat that has circled twice to the left is heading -720 degrees.
pub const degree = 100

const quarter_turn = 90 * degree
const half_turn = 180 * degree

// What `sine` gives for 1.
const unit = 10_000

// From the start line, x is to the right and y is ahead.
pub data Point { x: Int = 0, y: Int = 0 }

pub spec fn Point.mirrors(self, other: Point) -> Bool { @x == -other.x and @y == other.y }

pub fn Point.moved(self, heading: Int, distance: Int) -> Point {
  // Rounding never swallows a move, whichever way it points.
  claim distance < 2 or result != self

  (across, ahead) = direction(heading)
  Point { x: @x + distance * across / unit, y: @y + distance * ahead / unit }
}

// Where this point is for someone who stands at `origin` and faces along `heading`.
pub fn Point.seen_from(self, origin: Point, heading: Int) -> Point {
  (across, ahead) = direction(heading)
  (x, y) = (@x - origin.x, @y - origin.y)
  Point { x: (x * ahead - y * across) / unit, y: (x * across + y * ahead) / unit }
}

pub fn Point.distance_squared(self, other: Point) -> Int {
  (across, ahead) = (@x - other.x, @y - other.y)
  across * across + ahead * ahead
}

// A straight line is looked at in this many equal parts.
pub const parts = 100

pub type Part = Int where 0 <= it <= parts

// The point that's so many parts of the way along the line to another.
pub fn Point.toward(self, end: Point, part: Part) -> Point {
  // Rounding takes it less than 1 from its exact place.
  claim (parts * result.x - ((parts - part) * @x + part * end.x)).abs() < parts
  claim (parts * result.y - ((parts - part) * @y + part * end.y)).abs() < parts

  Point { x: @x + (end.x - @x) * part / parts, y: @y + (end.y - @y) * part / parts }
}

// An upright rectangle, by two opposite corners.
pub data Bounds { least: Point, most: Point }

pub spec fn Bounds.has(self, point: Point) -> Bool {
  @least.x <= point.x <= @most.x and @least.y <= point.y <= @most.y
}

// Rounding can put a point of a line this far beyond both of its ends.
const rounding = 2

// A rectangle round a line, for someone who stands at `origin` and faces along `heading`.
pub fn bounds_of(from: Point, to: Point, origin: Point, heading: Int) -> Bounds {
  claim every part: Part {
    if from.toward(to, part) returns point {
      if point.seen_from(origin, heading) returns seen { result.has(seen) }
    }
  }

  (first, last) = (from.seen_from(origin, heading), to.seen_from(origin, heading))
  prove every part: Part {
    if from.toward(to, part) returns point {
      if point.seen_from(origin, heading) returns seen {
        is_between(first.x, seen.x, last.x) and is_between(first.y, seen.y, last.y)
      }
    }
  } by {
    a_line_looks_straight(from, to, part, origin, heading)
  }

  Bounds {
    least: Point { x: min(first.x, last.x) - rounding, y: min(first.y, last.y) - rounding },
    most: Point { x: max(first.x, last.x) + rounding, y: max(first.y, last.y) + rounding },
  }
}

// A heading's sine and cosine.
fn direction(heading: Int) -> (Int, Int) {
  claim result.0.abs() <= unit and result.1.abs() <= unit
  claim result.0.abs() >= unit / 2 or result.1.abs() >= unit / 2

  angle = (heading % (4 * quarter_turn)).abs()
  (rising, falling) = (sine(angle % quarter_turn), sine(quarter_turn - angle % quarter_turn))
  (across, ahead) = match angle / quarter_turn {
    0 => (rising, falling)
    1 => (falling, -rising)
    2 => (-rising, -falling)
    else => (-falling, rising)
  }

  (if heading < 0 { -across } else { across }, ahead)
}

// This is Bhaskara I's formula, from the seventh century. It's never more than 0.002 out.
fn sine(angle: Int) -> Int {
  require 0 <= angle <= quarter_turn
  claim 0 <= result <= unit
  claim angle < quarter_turn / 2 or result >= unit / 2

  arch = angle * (half_turn - angle)
  unit * 16 * arch / (5 * half_turn * half_turn - 4 * arch)
}

pub proof fn moves_mirror(from: Point, heading: Int, twin: Point, opposite: Int, distance: Int) {
  require twin.mirrors(from), opposite == -heading
  claim if from.moved(heading, distance) returns to {
    if twin.moved(opposite, distance) returns twin_to { twin_to.mirrors(to) }
  }

  prove direction(opposite).0 == -direction(heading).0
}
