import math { pi }

test "a move ends where trigonometry says" {
  for degrees in -800..=800 {
    point = Point {}.moved(degrees * degree, length)
    radians = F64(degrees) * pi / 180.0
    expect (F64(point.x) / F64(length) - radians.sin()).abs() < 0.002
    expect (F64(point.y) / F64(length) - radians.cos()).abs() < 0.002
  }
}

expect Point { x: 1, y: 2 }.distance_squared(Point { x: -2, y: 6 }) == 25

// Someone who faces right has the top of the chart on their left.
expect Point { x: 9, y: 3 }.seen_from(Point { x: 2, y: 1 }, 90 * degree) == Point { x: -2, y: 7 }
