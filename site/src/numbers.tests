import random
import ./frame { frame_around }

test "seven numbers never overlap each other or the finish, even crowded at an edge or in a corner" (
  seed: u64,
  water: Channel,
) {
  // No chart shows the finish larger than this one.
  tightest = frame_around(water.legs().map(leg => leg.from).filter(point => point.y >= 0))
  finish = finish_of(tightest, water)
  var dice = random.new(seed)
  (x, y, reach) = (dice.below(3) * 460 - 460, dice.below(3) * 460 - 460, 1 + dice.below(200))
  labels = spread_out(
    List.filled_by(7, _ => {
      on_chart(Point { x: x + dice.below(2 * reach) - reach, y: y + dice.below(2 * reach) - reach })
    }),
    finish,
  )

  for i, label in labels {
    expect labels[..i].all(
      other => (other.x - label.x).abs() >= 60 or (other.y - label.y).abs() >= 60
    )

    if finish is some(Bounds { least, most }) {
      expect not (least.x - 30 < label.x < most.x + 30 and least.y - 30 < label.y < most.y + 30)
    }
  }
}

test "a number stands where its line leaves the frame, and not in the corner nearest its end" {
  course = [(0, 0), (1, 4), (1, 9), (-30, 30)].map(((x, y)) => Hull {
    at: Point { x: x * length, y: y * length },
  })

  expect label_at(Frame { center: Point {}, size: 10 * length }, course) == Point { x: 100, y: 460 }
}
