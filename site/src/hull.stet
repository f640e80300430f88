// How strokes move the boat. Time is counted in steps, so the tempo has no effect on the course.
import ./compass { Point, degree, length }
import ./rhythm { Pair, Stroke }

// How far one stroke carries the boat, by the time that it has stopped gliding.
pub table push(stroke: Stroke) -> Int {
  :rest  => 0
  :dip   => length * 5 / 100
  :pull  => length * 15 / 100
  :shout => length * 10 / 100
}

// How far one stroke swings the bow away from the rower's side. A shout goes with a wide sweep.
pub table swing(stroke: Stroke) -> Int {
  :rest  => 0
  :dip   => 3 * degree
  :pull  => 6 * degree
  :shout => 9 * degree
}

pub fn push_of(pair: Pair) -> Int { push(pair.left) + push(pair.right) }

// A turn to the right is positive.
pub fn swing_of(pair: Pair) -> Int { swing(pair.left) - swing(pair.right) }

// `glide` and `spin` are the distance and the turn that earlier strokes have still to deliver.
pub data Hull { at: Point = Point {}, heading: Int = 0, glide: Size = 0, spin: Int = 0 }

// The hull after one step of the loop. It surges with a stroke, and slows until the next.
pub fn Hull.rowed(self, pair: Pair) -> Hull {
  // Every stroke moves the hull.
  claim pair.is_rest() or result.at != @at

  // No part of a turn is lost, and only strokes make turns.
  claim result.heading + result.spin == @heading + @spin + swing(pair.left) - swing(pair.right)

  (glide, spin) = (@glide + push_of(pair), @spin + swing_of(pair))
  (travel, turn) = (share(glide), share(spin))
  heading = @heading + turn
  Hull { at: @at.moved(heading, travel), heading, glide: glide - travel, spin: spin - turn }
}

// A gliding hull moves anyway, so this says more: each stroke turns the bow away from its own side
// at once, whatever the hull and the other rower are doing.
pub proof fn no_stroke_is_wasted(hull: Hull, pair: Pair) {
  claim pair.left == :rest
    or hull.rowed(pair).heading > hull.rowed(Pair { right: pair.right }).heading
  claim pair.right == :rest
    or hull.rowed(pair).heading < hull.rowed(Pair { left: pair.left }).heading
}

// Each step delivers a quarter of what's owed. It's rounded away from zero, to leave nothing over.
fn share(owed: Int) -> Int {
  if owed < 0 { (owed - 3) / 4 } else { (owed + 3) / 4 }
}

// The hull on the start line, and then after each of these steps.
pub fn course(pairs: [Pair]) -> List<Hull> {
  claim is_course(pairs, result)

  var hulls: List<Hull> = [Hull {}]
  for step, pair in pairs { hulls.push(hulls[step].rowed(pair)) }
  hulls
}

pub spec fn is_course(pairs: [Pair], hulls: [Hull]) -> Bool {
  hulls.size == pairs.size + 1
    and hulls[0] == Hull {}
    and every step, pair in pairs { follows(hulls[step], pair, hulls[step + 1]) }
}

spec fn follows(before: Hull, pair: Pair, after: Hull) -> Bool {
  before.rowed(pair) returns _ and before.rowed(pair) == after
}

pub spec fn Hull.mirrors(self, other: Hull) -> Bool {
  @at.mirrors(other.at)
    and @heading == -other.heading
    and @glide == other.glide
    and @spin == -other.spin
}

pub proof fn steps_mirror(hull: Hull, next: Hull, twin: Hull, twin_next: Hull, pair: Pair) {
  require twin.mirrors(hull), follows(hull, pair, next), follows(twin, pair.swapped(), twin_next)
  claim twin_next.mirrors(next)

  compass.moves_mirror(
    hull.at,
    next.heading,
    twin.at,
    twin_next.heading,
    share(hull.glide + push_of(pair)),
  )
}
