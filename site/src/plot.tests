test "a course goes up the chart, and each tick is on its rower's side" {
  rowed = [Pair { left: :pull, right: :pull }, Pair { left: :dip, right: :shout }]
  hulls = hull.course(rowed)
  expect track(hulls[..2]) == "M0 0L0 -7.5"

  // A tick leans 20 degrees aft, so it goes 0.94 of its length out, and 0.34 back.
  expect ticks(rowed, hulls, :pull) == "M0 0L-18.7 6.8M0 0L18.7 6.8"
  expect ticks(rowed, hulls, :dip) == "M0 -7.5L-9.3 -4"
  expect ticks(rowed, hulls, :shout) == "M0 -7.5L14 -2.3"
}
