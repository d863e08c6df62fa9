// The felt-tip pen. Everything is drawn as lists of points, so that one outline serves both to draw
// a thing and to work out what it touches.
import ./plane { Point, polar }

pub type Line = List<Point>

// Reads SVG path data that has only M, L and Q, with spaces between all its words.
pub fn lines(data: Str) -> List<Line> { data.split('M').list()[1..].map(part => read_line(part)) }

pub fn line(data: Str) -> Line { lines(data)[0] }

fn read_line(data: Str) -> Line {
  words = data.words().list()
  var points: Line = [read_point(words, 0)], at = 2
  while at < words.size {
    from = points[points.size - 1]
    is_curve = words[at] == "Q"
    to = read_point(words, if is_curve { at + 3 } else { at + 1 })
    bend = if is_curve { read_point(words, at + 1) } else { (from + to) / 2.0 }
    points.append(curve(from, bend, to))
    at += if is_curve { 5 } else { 3 }
  }

  points
}

fn read_point(words: [Str], at: Int) -> Point { Point(number(words[at]), number(words[at + 1])) }

fn number(word: Str) -> F64 {
  word.to_float() else panic("a drawing has a word in place of a number")
}

// Even a straight line gets a point every few units, so that it can wobble.
fn curve(from: Point, bend: Point, to: Point) -> Line {
  steps = (((bend - from).length() + (to - bend).length()) / 5.0).to_int_clamped(2, 200)
  List.filled_by(steps, step => {
    t = F64(step + 1) / F64(steps)
    from * ((1.0 - t) * (1.0 - t)) + bend * (2.0 * t * (1.0 - t)) + to * (t * t)
  })
}

pub fn mirrored(half: Line) -> Line { half.map(point => Point(-point.x, point.y)) }

// A whole outline, from its right half.
pub fn symmetric(data: Str) -> Line { line(data) + mirrored(line(data)).reversed() }

// Some lines on the right, and the same again on the left.
pub fn both_sides(data: Str) -> List<Line> { lines(data) + lines(data).map(mirrored) }

pub fn oval(x: F64, y: F64, width: F64, height: F64) -> Line { cloud(x, y, width, height, 0, 0.0) }

// An oval with a scalloped edge. Its width and height are measured from its middle.
pub fn cloud(x: F64, y: F64, width: F64, height: F64, puffs: Int, depth: F64) -> Line {
  steps = max(28, puffs * 6)
  List.filled_by(steps, step => {
    degrees = 360.0 * F64(step) / F64(steps)
    puff = polar(depth, degrees * F64(puffs) / 2.0).y.abs()
    Point(x + polar(width + puff, degrees).x, y + polar(height + puff, degrees).y)
  })
}

pub fn star(x: F64, y: F64, radius: F64) -> Line {
  List.filled_by(10, i => {
    Point(x, y) + polar(if i % 2 == 0 { radius } else { radius * 0.46 }, 36.0 * F64(i) - 90.0)
  })
}

// The hand shakes the same way at the same place, so clothes still fit the body under them.
pub fn wobbly(steady: Line) -> Line {
  steady.map(
    at => at + Point((at.y * 0.11 + at.x * 0.04).sin(), (at.x * 0.13 + at.y * 0.03 + 1.0).sin())
  )
}

pub fn strokes_svg(strokes: [Line]) -> Text { strokes.map(line_svg).join("") }
pub fn loops_svg(loops: [Line]) -> Text { loops.map(points => line_svg(points) + "Z").join("") }

fn line_svg(points: Line) -> Text {
  "M" + points.map(point => "{point.x.to_fixed(1)},{point.y.to_fixed(1)}").join(" ")
}

expect strokes_svg(lines("M 0 0 L 4 0 M 0 0 Q 2 4 4 0"))
  == "M0.0,0.0 2.0,0.0 4.0,0.0M0.0,0.0 2.0,2.0 4.0,0.0"

expect symmetric("M 1 0 L 3 0").map(point => point.x) == [1.0, 2.0, 3.0, -3.0, -2.0, -1.0]
