// Why `bounds_of` only has to look at the ends of a line.
part of compass

spec fn is_between(first: Int, middle: Int, last: Int) -> Bool {
  min(first, last) - rounding <= middle <= max(first, last) + rounding
}

proof fn a_line_looks_straight(from: Point, to: Point, part: Part, origin: Point, heading: Int) {
  require from.seen_from(origin, heading) returns _, to.seen_from(origin, heading) returns _

  spec first = from.seen_from(origin, heading)
  spec last = to.seen_from(origin, heading)
  claim if from.toward(to, part) returns point {
    if point.seen_from(origin, heading) returns seen {
      is_between(first.x, seen.x, last.x) and is_between(first.y, seen.y, last.y)
    }
  }

  if from.toward(to, part) returns point {
    (across, ahead) = direction(heading)
    shadow_is_between(from, to, part, point, origin, ahead, -across)
    shadow_is_between(from, to, part, point, origin, across, ahead)
  }
}

// How far a point is from `origin` along the direction x, y, before it's divided by `unit`.
spec fn shadow(point: Point, origin: Point, x: Int, y: Int) -> Int {
  (point.x - origin.x) * x + (point.y - origin.y) * y
}

proof fn shadow_is_between(
  from: Point,
  to: Point,
  part: Part,
  point: Point,
  origin: Point,
  x: Int,
  y: Int,
) {
  spec off_x = parts * point.x - ((parts - part) * from.x + part * to.x)
  spec off_y = parts * point.y - ((parts - part) * from.y + part * to.y)

  require off_x.abs() < parts, off_y.abs() < parts, x.abs() <= unit, y.abs() <= unit

  spec first = shadow(from, origin, x, y)
  spec middle = shadow(point, origin, x, y)
  spec last = shadow(to, origin, x, y)
  claim is_between(first / unit, middle / unit, last / unit)

  prove parts * middle == (parts - part) * first + part * last + off_x * x + off_y * y
  prove (off_x * x).abs() <= parts * unit and (off_y * y).abs() <= parts * unit
}
