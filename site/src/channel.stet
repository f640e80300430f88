// The waters that a trial is rowed on. They're all made up.
import json { Json }
import ./compass { Bounds, Point, bounds_of, degree, length, parts }
import ./rhythm { Side }

// `half_width` is how far each bank is from the center line.
pub table Channel | title: Str      | half_width: Int {
  reach           | "Long Reach"    | length * 80 / 100
  bend            | "Coconut Bend"  | length * 90 / 100
  hairpin         | "Heron Point"   | length * 70 / 100
  eel             | "The Eel"       | length * 60 / 100
  corners         | "Paddy Corners" | length * 50 / 100
  lake            | "Open Lake"     | 0
}

pub Channel is Json

// Part of a channel, which is so many tenths of a boat long, and turns so far to the right.
data Stretch { tenths: Int, degrees: Int }

fn straight(tenths: Int) -> Stretch { Stretch { tenths, degrees: 0 } }
fn curve(tenths: Int, degrees: Int) -> Stretch { Stretch { tenths, degrees } }

fn Channel.stretches(self) -> List<Stretch> {
  match self {
    :reach => [straight(85)]
    :bend => [straight(10), curve(85, -90), straight(10)]
    :hairpin => [straight(5), curve(125, 180), straight(5)]
    :eel => [curve(15, 45), curve(25, -90), curve(25, 90), curve(25, -90), curve(15, 45)]
    :corners => [straight(40), curve(20, -90), straight(40), curve(20, -90), straight(40)]
    :lake => []
  }
}

// A straight piece of a channel's center line.
pub data Leg { from: Point, heading: Int, distance: Int }

pub fn Leg.to(self) -> Point { @from.moved(@heading, @distance) }

fn Leg.distance_squared(self, point: Point) -> Int {
  seen = point.seen_from(@from, @heading)
  seen.distance_squared(Point { y: seen.y.clamp(0, @distance) })
}

// The water goes on this far behind the start and beyond the finish, which is off the chart.
const run_off = 60 * length

// A curve is laid in legs of this length.
const curve_leg = length / 4

fn lay_out(stretches: [Stretch]) -> List<Leg> {
  if stretches.is_empty() { return [] }

  var legs: List<Leg> = [Leg { from: Point { y: -run_off }, heading: 0, distance: run_off }]
  var from = Point {}, heading = 0
  for stretch in stretches {
    (distance, turn) = (stretch.tenths * length / 10, stretch.degrees * degree)
    count = if turn == 0 { 1 } else { distance / curve_leg }
    for i in 0..count {
      halfway = heading + turn * (2 * i + 1) / (2 * count)
      leg = Leg { from, heading: halfway, distance: distance / count }
      legs.push(leg)
      from = leg.to()
    }

    heading += turn
  }

  legs + [Leg { from, heading, distance: run_off }]
}

const center_lines = Channel.all.map(channel => lay_out(channel.stretches()))

// The lake has no legs, since it has no banks.
pub fn Channel.legs(self) -> [Leg] { center_lines[Int(self)] }

// The leg that begins at the finish line.
pub fn Channel.finish(self) -> Leg? { @legs().last() }

// Whether a point is on the water, or no further from it than `margin`.
pub fn Channel.is_near(self, point: Point, margin: Int) -> Bool {
  reach = @half_width + margin
  @legs().is_empty() or @legs().any(leg => leg.distance_squared(point) <= reach * reach)
}

pub type Spot = afloat | over_the_line | on_bank(Side)

pub fn Channel.spot(self, point: Point) -> Spot {
  finish = @finish() else return :afloat
  if not @is_near(point, 0) { return :on_bank(@nearest_bank(point)) }

  seen = point.seen_from(finish.from, finish.heading)
  if seen.y >= 0 and seen.x.abs() <= @half_width { :over_the_line } else { :afloat }
}

// Whether the line between two points is afloat, from its first part up to this one.
pub spec fn Channel.is_afloat_to(self, from: Point, to: Point, last: Int) -> Bool {
  every part in 1..=min(last, parts) {
    if from.toward(to, part) returns point {
      if @spot(point) returns spot { spot == :afloat }
    }
  }
}

pub spec fn Channel.meets_first(self, from: Point, to: Point, spot: Spot) -> Bool {
  any part in 1..=parts {
    from.toward(to, part) returns _
      and @spot(from.toward(to, part)) returns _
      and @spot(from.toward(to, part)) == spot
      and @is_afloat_to(from, to, part - 1)
  }
}

// The first bank or finish line on the way from one point to another. The ends alone won't do,
// since one step can clip a corner, or cross the line and then hit the bank.
pub fn Channel.first_met(self, from: Point, to: Point) -> Spot {
  claim if result == :afloat {
    @is_afloat_to(from, to, parts)
  } else {
    @meets_first(from, to, result)
  }

  if @is_well_clear(from, to) { return :afloat }
  for part in 1..=parts {
    spot = @spot(from.toward(to, part))
    if spot != :afloat { return spot }
  }

  :afloat
}

// Nearly every step is far from the banks and the line, and needn't be looked at part by part.
fn Channel.is_well_clear(self, from: Point, to: Point) -> Bool {
  claim if result { @is_afloat_to(from, to, parts) }

  finish = @finish() else return true
  line = bounds_of(from, to, finish.from, finish.heading)
  misses_line = line.most.y < 0 or line.most.x < -@half_width or line.least.x > @half_width
  if not misses_line { return false }

  for leg in @legs() {
    if leg.covers(from, to, @half_width) {
      prove every part in 1..=parts {
        if from.toward(to, part).seen_from(finish.from, finish.heading) returns seen {
          line.has(seen)
        }
      }

      prove every part in 1..=parts {
        if from.toward(to, part) returns point {
          if @spot(point) returns spot { spot == :afloat }
        }
      }

      return true
    }
  }

  false
}

// If this is true, the whole line is within `reach` of the leg.
fn Leg.covers(self, from: Point, to: Point, reach: Int) -> Bool {
  claim if result {
    every part: compass.Part {
      if from.toward(to, part) returns point {
        if @distance_squared(point) returns squared { squared <= reach * reach }
      }
    }
  }

  // The first test is only there to pass over the far legs quickly.
  @distance_squared(to) <= reach * reach
    and @farthest_squared(bounds_of(from, to, @from, @heading)) <= reach * reach
}

// No point in these bounds, which are as the leg sees them, is farther from it than this.
fn Leg.farthest_squared(self, seen: Bounds) -> Int {
  claim every point: Point {
    past = point.y - min(max(point.y, 0), @distance)
    if seen.has(point) and @distance >= 0 { point.x * point.x + past * past <= result }
  }

  across = max(-seen.least.x, seen.most.x)
  beyond = max(max(-seen.least.y, seen.most.y - @distance), 0)
  across * across + beyond * beyond
}

fn Channel.nearest_bank(self, point: Point) -> Side {
  leg = @legs().min_by(leg => leg.distance_squared(point)) else panic("the lake has no banks")
  if point.seen_from(leg.from, leg.heading).x < 0 { :left } else { :right }
}
