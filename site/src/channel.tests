fn at(x: F64, y: F64) -> Point {
  Point { x: (x * 100_000.0).round().to_int() else 0, y: (y * 100_000.0).round().to_int() else 0 }
}

test "the reach has a bank on each side, and a finish line" {
  expect Channel.reach.spot(at(each(-0.8, 0.0, 0.8), each(0.0, 8.49))) == :afloat
  expect Channel.reach.spot(at(-0.81, 3.0)) == :on_bank(:left)
  expect Channel.reach.spot(at(0.81, 9.0)) == :on_bank(:right)
  expect Channel.reach.spot(at(0.8, 8.5)) == :over_the_line
}

// The right buoy is at 0.8, 8.5, and both steps end on the bank beyond it.
test "a step past a buoy meets whichever comes first" {
  expect Channel.reach.first_met(at(0.7, 8.41), at(0.9, 8.61)) == :over_the_line
  expect Channel.reach.first_met(at(0.7, 8.39), at(0.9, 8.59)) == :on_bank(:right)
}

// The hairpin is half a circle of radius 12.5 / pi, so it comes back down at x = 7.96.
test "banks are named as the crew sees them, even on the way back" {
  expect Channel.hairpin.spot(at(7.96, 0.2)) == :afloat
  expect Channel.hairpin.spot(at(8.8, 0.2)) == :on_bank(:left)
  expect Channel.hairpin.spot(at(7.1, 0.2)) == :on_bank(:right)
  expect Channel.hairpin.spot(at(7.96, -0.1)) == :over_the_line
}

test "going back over the start line isn't a finish" {
  for channel in Channel.all { expect channel.spot(at(0.0, -1.0)) == :afloat }
}

test "a center line has no gaps, and is afloat up to the finish" {
  for channel in Channel.all {
    legs = channel.legs()
    for i in 1..legs.size {
      expect legs[i - 1].to() == legs[i].from
      expect channel.spot(legs[i - 1].from) == :afloat
    }
  }
}

test "the lake is all water" (point: Point) { expect Channel.lake.spot(point) == :afloat }
