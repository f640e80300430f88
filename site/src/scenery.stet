// The palms, huts, paddy fields and lilies on the chart. They have no effect on a trial.
import random
import ./channel { Channel }
import ./compass { Point, degree, length }
import ./plot

type Kind = palm | hut | paddy | lily

data Feature { kind: Kind, at: Point, heading: Int = 0, scale: F64 = 1.0 }

// Features are scattered over a grid of squares of this size.
const square = length * 11 / 10

fn features(water: Channel) -> List<Feature> {
  var dice = random.new(u64(Int(water)) + 1), found = List<Feature>()
  for column in -13..=13 {
    for row in -6..=16 {
      center = Point { x: column * square, y: row * square }
      if feature_at(water, center, edit dice) is some(feature) { found.push(feature) }
    }
  }

  found.sorted_by(feature => feature.kind != :paddy)
}

// Palms and huts line the banks, and the fields lie behind them.
fn feature_at(water: Channel, center: Point, edit dice: random.Rng) -> Feature? {
  (luck, heading, scale) = (dice.below(100), dice.below(360) * degree, 0.6 + 0.35 * dice.float())
  at = center.moved(heading, length * 3 / 10)
  if water == :lake {
    return if luck < 6 { Feature { kind: :lily, at, heading, scale } } else { none }
  }

  if water.is_near(at, length * 4 / 10) or not water.is_near(center, 5 * length) { return none }
  if not water.is_near(center, length * 19 / 10) {
    return if luck < 60 {
      Feature { kind: :paddy, at: center, heading: luck % 2 * 90 * degree }
    } else {
      none
    }
  }

  if luck < 80 {
    Feature { kind: if luck < 6 { :hut } else { :palm }, at, heading, scale }
  } else {
    none
  }
}

pub view Scenery(water: Channel) {
  for i, feature in features(water) key i {
    <g
      class={feature.kind.name}
      transform="{plot.pose(feature.at, feature.heading)} scale({feature.scale})"
    >
      <path d={outline(feature.kind)}/>
    </g>
  }
}

table outline(kind: Kind) -> Str {
  :palm  => palm_crown
  :hut   => "M-26 -17h52v34h-52zl14 17M-12 0h24M12 0l14 -17M-26 17l14 -17M26 17l-14 -17"
  :paddy => "M-51 -51h102v102h-102zM-34 -42v84M-17 -42v84M0 -42v84M17 -42v84M34 -42v84"
  :lily  => "M0 0l19 -6a20 20 0 1 0 0 12zM30 30l4 12a13 13 0 1 0 -8 0z"
}

// Nine curved fronds, seen from above.
const palm_crown = List
  .filled_by(9, frond => {
    heading = frond * 40 * degree
    tip = Point {}.moved(heading, length * (44 + frond % 3 * 4) / 100)
    bulge = Point {}.moved(heading + 38 * degree, length * 34 / 100)
    hollow = Point {}.moved(heading + 4 * degree, length * 24 / 100)
    "M0 0Q{plot.place(bulge)} {plot.place(tip)}Q{plot.place(hollow)} 0 0"
  })
  .join("")

test "nothing but lilies stands in the water" {
  for water in Channel.all {
    expect features(water).size > 20
    expect features(water).all(it => (it.kind == :lily) == water.is_near(it.at, 0))
  }
}
