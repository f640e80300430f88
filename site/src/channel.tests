import random
import ./helpers { corners_of }
import ./plot

fn at(x: F64, y: F64) -> Point {
  Point { x: (x * 100_000.0).round().to_int() else 0, y: (y * 100_000.0).round().to_int() else 0 }
}

test "the reach has a bank on each side, and a finish line" {
  expect Channel.reach.spot(at(each(-0.8, 0.0, 0.8), each(0.0, 8.49))) == :afloat
  expect Channel.reach.spot(at(-0.81, 3.0)) == :on_bank(:left)
  expect Channel.reach.spot(at(0.81, 9.0)) == :on_bank(:right)
  expect Channel.reach.spot(at(0.8, 8.5)) == :over_the_line
}

// The right buoy is at 0.8, 8.5, and both steps end on the bank beyond it.
test "a step past a buoy meets whichever comes first" {
  expect Channel.reach.first_met(at(0.7, 8.41), at(0.9, 8.61)) == :over_the_line
  expect Channel.reach.first_met(at(0.7, 8.39), at(0.9, 8.59)) == :on_bank(:right)
}

// Each of these steps has a hundredth of its length between the line and the bank.
test "a step that only just makes the line is over it, wherever along the step that happens" {
  for part in 1..100 {
    (x, y) = (0.799 - 0.002 * F64(part), 8.501 - 0.002 * F64(part))
    expect Channel.reach.first_met(at(x, y), at(x + 0.2, y + 0.2)) == :over_the_line
  }
}

// The hairpin is half a circle of radius 12.5 / pi, so it comes back down at x = 7.96.
test "banks are named as the crew sees them, even on the way back" {
  expect Channel.hairpin.spot(at(7.96, 0.2)) == :afloat
  expect Channel.hairpin.spot(at(8.8, 0.2)) == :on_bank(:left)
  expect Channel.hairpin.spot(at(7.1, 0.2)) == :on_bank(:right)
  expect Channel.hairpin.spot(at(7.96, -0.1)) == :over_the_line
}

test "going back over the start line isn't a finish" {
  for channel in Channel.all { expect channel.spot(at(0.0, -1.0)) == :afloat }
}

test "a center line has no gaps, and is afloat up to the finish" {
  for channel in Channel.all {
    legs = channel.legs()
    for i in 1..legs.size {
      expect legs[i - 1].to() == legs[i].from
      expect channel.spot(legs[i - 1].from) == :afloat
    }
  }
}

test "the lake is all water" (point: Point) { expect Channel.lake.spot(point) == :afloat }

// The rest is a plain model of the water as the chart draws it: a broad round pen along a path.
// It shares no arithmetic with `spot`, and counts in boat lengths.
data Place { x: F64, y: F64 }

fn drawn_line(water: Channel) -> List<Place> {
  corners_of(plot.center_line(water)).map(((x, y)) => Place { x: x / 100.0, y: -y / 100.0 })
}

fn Place.gap_to(self, from: Place, to: Place) -> F64 {
  (x, y, run, rise) = (@x - from.x, @y - from.y, to.x - from.x, to.y - from.y)
  along = ((x * run + y * rise) / (run * run + rise * rise)).clamp(0.0, 1.0)
  (x - along * run).hypot(y - along * rise)
}

// This is none within a hair of a bank, where the chart's rounding could put a place on either
// side.
fn drawn_spot(line: [Place], half_width: F64, place: Place) -> Spot? {
  gaps = List.filled_by(line.size - 1, i => place.gap_to(line[i], line[i + 1]))
  gap = gaps.min() else panic("no water is drawn")
  if (gap - half_width).abs() < 0.004 { return none }

  nearest = gaps.find(gap) else panic("the least gap is one of them")
  if gap < half_width {
    return if nearest == gaps.size - 1 { :over_the_line } else { :afloat }
  }

  (from, to) = (line[nearest], line[nearest + 1])
  is_right = (place.x - from.x) * (to.y - from.y) > (place.y - from.y) * (to.x - from.x)
  :on_bank(if is_right { :right } else { :left })
}

test "the banks and the finish are where the chart draws them" {
  water = each(Channel.reach, Channel.bend, Channel.hairpin, Channel.eel, Channel.corners)
  (line, half_width) = (drawn_line(water), F64(water.half_width) / 100_000.0)
  var dice = random.new(1), found = Set<Spot>()
  for _ in 0..3000 {
    corner = line[1 + dice.below(line.size - 2)]
    place = Place { x: corner.x + 4.0 * dice.float() - 2.0, y: corner.y + 4.0 * dice.float() - 2.0 }
    drawn = drawn_spot(line, half_width, place) else continue
    expect water.spot(at(place.x, place.y)) == drawn
    _ = found.add(drawn)
  }

  expect found.size == 4
}
