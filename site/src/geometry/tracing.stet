// Draws round a shape's cells, and softens the steps so that it looks like dye.
import ../rules/shape { Shape, columns, rows }
import ./pen { Line }
import ./plane { Point, cross }
import ./sheet { Part, cell_size }

// The cells' corners are numbered along each row of them, which has this many.
const corners = columns + 1

type Corner = Int where 0 <= it < corners * (rows + 1)

// The loops round all of the shape that's on one part, and round its holes.
pub fn outline(shape: Shape, part: Part) -> List<Line> {
  if not shape.meets(part.whole()) { return [] }
  share = shape.within(part.whole())
  var exits = List.filled(corners * (rows + 1), u8(0)), loops = List<Line>()
  for start in boundary(share, edit exits) {
    if exits[start] != 0 { loops.push(softened(follow(edit exits, start), part)) }
  }

  loops
}

// Just the loops round its holes, which are those that run anticlockwise.
pub fn holes(shape: Shape, part: Part) -> List<Line> {
  outline(shape, part).filter(points => clockwise_area(points) < 0.0)
}

fn clockwise_area(points: Line) -> F64 {
  var twice = 0.0
  for i, point in points { twice += cross(point, points[(i + 1) % points.size]) }
  twice / 2.0
}

table Heading | step: Int {
  right       | 1
  down        | corners
  left        | -1
  up          | -corners
}

// Notes the ways on from each corner, going clockwise round a shape, and gives the corners in use.
fn boundary(shape: Shape, edit exits: [u8]) -> List<Corner> {
  var used = List<Corner>()
  for cell in shape.rim().cells() {
    (x, y) = (cell % columns, cell / columns)
    at = y * corners + x
    if y == 0 or not shape.has(cell - columns) { used.push(add_exit(edit exits, at, :right)) }
    if x == columns - 1 or not shape.has(cell + 1) {
      used.push(add_exit(edit exits, at + 1, :down))
    }

    if y == rows - 1 or not shape.has(cell + columns) {
      used.push(add_exit(edit exits, at + corners + 1, :left))
    }

    if x == 0 or not shape.has(cell - 1) { used.push(add_exit(edit exits, at + corners, :up)) }
  }

  used
}

// At most two edges leave a corner. They're the two halves of its byte, with the later one lower.
fn add_exit(edit exits: [u8], from: Corner, heading: Heading) -> Corner {
  exits[from] = exits[from] * 16 + u8(Int(heading) + 1)
  from
}

// Uses up the edges of one loop, and gives the corners that it goes through.
fn follow(edit exits: [u8], start: Corner) -> List<Corner> {
  var path = List<Corner>(), at = start
  while exits[at] != 0 {
    path.push(at)
    heading = Heading.all[exits[at] % 16 - 1]
    exits[at] /= 16
    at += heading.step
  }

  path
}

// Each point is the mean of the middles of three edges in a row. Those where the line doesn't turn
// are left out.
fn softened(path: [Corner], part: Part) -> Line {
  ring = path[path.size - 1..] + path + path[..4]
  var turns: Line = [], before = mean_at(ring, 0), here = mean_at(ring, 1)
  for i in 2..path.size + 2 {
    after = mean_at(ring, i)
    if (here.0 - before.0) * (after.1 - here.1) != (here.1 - before.1) * (after.0 - here.0) {
      turns.push(Point(F64(here.0), F64(here.1)) * grain + part.point(0.0, 0.0))
    }

    (before, here) = (here, after)
  }

  turns
}

// Every point of an outline is a multiple of this.
const grain = cell_size / 6.0

// The mean of the middles of the three edges from this corner on, in grains.
fn mean_at(ring: [Corner], i: Int) -> (Int, Int) {
  (a, b, c, d) = (ring[i], ring[i + 1], ring[i + 2], ring[i + 3])
  (
    a % corners + 2 * (b % corners + c % corners) + d % corners,
    a / corners + 2 * (b / corners + c / corners) + d / corners,
  )
}

// No point is more grains than this from its part's pivot.
const reach = 6 * rows

const numerals = List.filled_by(2 * reach + 1, n => (F64(n - reach) * grain).to_fixed(1))

// This gives what `pen.loops_svg` does, but a family has so many outlines that it looks them up.
pub fn svg(loops: [Line]) -> Text {
  loops
    .map(points => {
      "M" + points.map(point => "{written(point.x)},{written(point.y)}").join(" ") + "Z"
    })
    .join("")
}

fn written(x: F64) -> Str { numerals[(x / grain).to_int_clamped(-reach, reach) + reach] }
