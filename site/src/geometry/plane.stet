// Points and transforms, as SVG has them: y points down, and angles are degrees clockwise.
import json { Json }

pub data Point { x: F64, y: F64 }
pub Point is vector
Point is Json

pub fn Point.new(x: F64, y: F64) -> Point { Point { x, y } }
pub fn Point.length(self) -> F64 { @x.hypot(@y) }

pub fn polar(radius: F64, degrees: F64) -> Point {
  Point(degrees.to_radians().cos(), degrees.to_radians().sin()) * radius
}

// The point that's a fraction of the way from one number to another.
pub fn mix(from: F64, to: F64, fraction: F64) -> F64 { from + (to - from) * fraction }

// The top left and the bottom right of the box round some points.
pub fn bounds(points: [Point]) -> (Point, Point)? {
  first = try points.first()
  var left = first.x, top = first.y, right = first.x, bottom = first.y
  for point in points {
    (left, top) = (min(left, point.x), min(top, point.y))
    (right, bottom) = (max(right, point.x), max(bottom, point.y))
  }

  (Point(left, top), Point(right, bottom))
}

// Where a step along x goes, where a step along y goes, and where the origin goes.
pub data Transform { across: Point, down: Point, origin: Point }

pub fn shift(origin: Point) -> Transform {
  Transform { across: Point(1.0, 0.0), down: Point(0.0, 1.0), origin }
}

// This and `undo` run for every cell in an antic, so they make no points on the way.
pub fn Transform.apply(self, point: Point) -> Point {
  (x, y) = (point.x, point.y)
  Point(@across.x * x + @down.x * y + @origin.x, @across.y * x + @down.y * y + @origin.y)
}

fn Transform.step(self, by: Point) -> Point { @across * by.x + @down * by.y }

// These three read as SVG's do, from the outermost to the innermost.
pub fn Transform.moved(self, by: Point) -> Transform { Transform { ..self, origin: @apply(by) } }

pub fn Transform.turned(self, degrees: F64) -> Transform {
  Transform { ..self, across: @step(polar(1.0, degrees)), down: @step(polar(1.0, degrees + 90.0)) }
}

pub fn Transform.scaled(self, x: F64, y: F64) -> Transform {
  Transform { ..self, across: @across * x, down: @down * y }
}

// The point that `apply` takes to this one.
pub fn Transform.undo(self, point: Point) -> Point {
  (x, y, area) = (point.x - @origin.x, point.y - @origin.y, cross(@across, @down))
  Point((x * @down.y - y * @down.x) / area, (@across.x * y - @across.y * x) / area)
}

pub fn cross(a: Point, b: Point) -> F64 { a.x * b.y - a.y * b.x }

pub fn Transform.svg(self) -> Text {
  numbers = [@across.x, @across.y, @down.x, @down.y, @origin.x, @origin.y]
  "matrix({numbers.map(number => number.to_fixed(3)).join(" ")})"
}

const example = shift(Point(10.0, 20.0)).turned(90.0).scaled(2.0, 3.0)
expect (example.apply(Point(1.0, 1.0)) - Point(7.0, 22.0)).length() < 0.001
expect (example.undo(Point(7.0, 22.0)) - Point(1.0, 1.0)).length() < 0.001
