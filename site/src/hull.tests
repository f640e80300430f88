fn ending(pairs: [Pair]) -> Hull { course(pairs)[pairs.size] }

fn then_glide(pair: Pair) -> List<Pair> { [pair] + List.filled(60, Pair {}) }

test "a pull on both sides surges, and glides to a stop 0.3 lengths on" {
  hulls = course(then_glide(Pair { left: :pull, right: :pull }))
  expect hulls[..4].map(hull => hull.at.y) == [0, 7500, 13_125, 17_344]
  expect hulls.last() == Hull { at: Point { x: 0, y: 30_000 } }
}

test "a stroke swings the bow away from its own side" {
  (stroke, degrees) = each((Stroke.dip, 3), (Stroke.pull, 6), (Stroke.shout, 9))
  from_left = ending(then_glide(Pair { left: stroke }))
  from_right = ending(then_glide(Pair { right: stroke }))
  expect from_left.heading == degrees * 100 and from_left.at.x > 0
  expect from_right.heading == -degrees * 100 and from_right.at.x < 0
}

test "a lopsided rhythm curls all the way round" {
  hulls = course(rhythm.Rhythm("P.", "d.").repeated(244))

  // It turns 3 degrees in two steps, so it stays on the right until the circle closes.
  expect hulls[..240].all(hull => hull.at.x >= 0)
  expect hulls[122].at.x > 7 * length
  expect hulls[244].at.distance_squared(Point {}) < length * length / 4
}

test "a call and answer snakes from side to side" {
  hulls = course(rhythm.Rhythm("S.S.........S.S.", "....S.S.S.S.....").repeated(96))
  for phrase in 0..6 {
    expect hulls[phrase * 16 + 5].heading > 5 * degree
    expect hulls[phrase * 16 + 13].heading < -5 * degree
  }

  expect hulls.all(hull => hull.at.x.abs() < length / 4)
}

test "leaving out any one stroke changes where the hull is" (before: List<Pair>, pair: Pair) {
  hull = ending(before)
  expect pair.left == :rest or hull.rowed(pair).at != hull.rowed(Pair { right: pair.right }).at
  expect pair.right == :rest or hull.rowed(pair).at != hull.rowed(Pair { left: pair.left }).at
}
