import random

test "a course goes up the chart, and each tick is on its rower's side" {
  rowed = [Pair { left: :pull, right: :pull }, Pair { left: :dip, right: :shout }]
  hulls = hull.course(rowed)
  expect track(hulls[..2]) == "M0 0L0 -7.5"

  // A tick leans 20 degrees aft, so it goes 0.94 of its length out, and 0.34 back.
  expect ticks(rowed, hulls, :pull) == "M0 0L-18.7 6.8M0 0L18.7 6.8"
  expect ticks(rowed, hulls, :dip) == "M0 -7.5L-9.3 -4"
  expect ticks(rowed, hulls, :shout) == "M0 -7.5L14 -2.3"
}

test "a frame fits the longer way, and takes in the start" {
  frame = frame_around([Point { x: -2 * length, y: 10 * length }])
  expect frame == Frame { center: Point { x: -length, y: 5 * length }, size: 1_240_000 }
}

test "seven numbers never overlap each other or the finish, even crowded at an edge or in a corner" (
  seed: u64,
  water: Channel,
) {
  // No chart shows the finish larger than this one.
  finish =
    frame_around(water.legs().map(leg => leg.from).filter(point => point.y >= 0)).finish_of(water)
  var dice = random.new(seed)
  (x, y, reach) = (dice.below(3) * 460 - 460, dice.below(3) * 460 - 460, 1 + dice.below(200))
  labels = spread_out(
    List.filled_by(7, _ => {
      on_chart(Point { x: x + dice.below(2 * reach) - reach, y: y + dice.below(2 * reach) - reach })
    }),
    finish,
  )

  for i, label in labels {
    expect labels[..i].all(
      other => (other.x - label.x).abs() >= 60 or (other.y - label.y).abs() >= 60
    )

    if finish is some(Bounds { least, most }) {
      expect not (least.x - 30 < label.x < most.x + 30 and least.y - 30 < label.y < most.y + 30)
    }
  }
}

test "a number stands where its line leaves the frame, and not in the corner nearest its end" {
  course = [(0, 0), (1, 4), (1, 9), (-30, 30)].map(((x, y)) => Hull {
    at: Point { x: x * length, y: y * length },
  })

  expect Frame { center: Point {}, size: 10 * length }.label_at(course) == Point { x: 100, y: 460 }
}
