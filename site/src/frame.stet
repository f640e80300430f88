// Chooses the part of the world that a chart or a sketch shows.
import ./compass { Point, length }
import ./plot { place, size_of }

// The chart is a square of this size whatever it shows, with the origin in its middle.
pub const chart_size = 1000

// The square of the world that the chart shows.
pub data Frame { center: Point, size: Int } where size > 0

pub fn Frame.view_box(self) -> Text {
  corner = Point { x: @center.x - @size / 2, y: @center.y + @size / 2 }
  "{place(corner)} {size_of(@size)} {size_of(@size)}"
}

pub fn Frame.has(self, point: Point) -> Bool {
  max((point.x - @center.x).abs(), (point.y - @center.y).abs()) <= @size / 2
}

pub fn Frame.to_chart(self, point: Point) -> Point {
  Point {
    x: (point.x - @center.x) * chart_size / @size,
    y: (point.y - @center.y) * chart_size / @size,
  }
}

const margin = length * 12 / 10

pub fn frame_around(points: [Point]) -> Frame {
  claim result.has(Point {})

  // Nothing that it's given falls off the chart, or even comes within a boat of its edge.
  claim every point in points {
    (point.x - result.center.x).abs() + length <= result.size / 2
      and (point.y - result.center.y).abs() + length <= result.size / 2
  }

  var left = 0, right = 0, bottom = 0, top = 0
  for i, point in points {
    invariant every seen in points[..i] { left <= seen.x <= right and bottom <= seen.y <= top }

    (left, right) = (min(left, point.x), max(right, point.x))
    (bottom, top) = (min(bottom, point.y), max(top, point.y))
  }

  Frame {
    center: Point { x: (left + right) / 2, y: (bottom + top) / 2 },
    size: max(max(right - left, top - bottom), 4 * length) + 2 * margin,
  }
}

test "a frame fits the longer way, and takes in the start" {
  frame = frame_around([Point { x: -2 * length, y: 10 * length }])
  expect frame == Frame { center: Point { x: -length, y: 5 * length }, size: 1_240_000 }
}
