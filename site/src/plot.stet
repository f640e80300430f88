// Turns courses and channels into SVG paths, in which a boat is 100 long and y runs down.
import ./channel { Channel }
import ./compass { Point, degree, length }
import ./hull { Hull }
import ./rhythm { Pair, Side, Stroke }

// A buoy is a disc with a rim drawn round it, half of which lies outside the radius.
pub const buoy_radius = 9
pub const buoy_rim = 4

// How far a buoy reaches from its middle, as a distance in the world.
pub const buoy_reach = (buoy_radius + buoy_rim / 2) * length / 100

pub fn size_of(distance: Int) -> F64 { F64(distance / (length / 1000)) / 10.0 }

pub fn place(point: Point) -> Text { "{size_of(point.x)} {size_of(-point.y)}" }

// The transform for something that's drawn at the origin, facing up.
pub fn pose(point: Point, heading: Int) -> Text {
  "translate({place(point)}) rotate({F64(heading) / F64(degree)})"
}

fn line(points: [Point]) -> Text { "M" + points.map(place).join("L") }

pub fn track(hulls: [Hull]) -> Text { line(hulls.map(hull => hull.at)) }

pub fn center_line(water: Channel) -> Text {
  finish = water.finish() else return ""
  line(water.legs().map(leg => leg.from) + [finish.to()])
}

// A tick beside the course for each stroke of one kind, on the side where it was rowed.
pub fn ticks(rowed: [Pair], hulls: [Hull], stroke: Stroke) -> Text {
  reach = length / 20 + hull.push(stroke)
  var path = ""
  for step, pair in rowed {
    Hull { at, heading, .. } = hulls[step]
    for side in Side.all {
      if pair.stroke(side) != stroke { continue }
      outward = if side == :left { heading - 110 * degree } else { heading + 110 * degree }
      path.add(line([at, at.moved(outward, reach)]))
    }
  }

  path
}
