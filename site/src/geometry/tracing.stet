// Draws round a shape's cells, and softens the steps so that it looks like dye.
import ../rules/shape { Shape, columns }
import ./pen { Line }
import ./plane { cross }
import ./sheet { Part }

// The cells' corners are numbered along each row of them, which has this many.
const corners = columns + 1

type Corner = Int

// The loops round all of the shape that's on one part, and round its holes.
pub fn outline(shape: Shape, part: Part) -> List<Line> {
  var edges = boundary(shape, part), loops = List<Line>()
  for start in edges.keys() {
    points = follow(edit edges, start, part)
    if not points.is_empty() { loops.push(without_straights(softened(points))) }
  }

  loops
}

// Just the loops round its holes, which are those that run anticlockwise.
pub fn holes(shape: Shape, part: Part) -> List<Line> {
  outline(shape, part).filter(points => clockwise_area(points) < 0.0)
}

fn clockwise_area(points: Line) -> F64 {
  var twice = 0.0
  for i, point in points { twice += cross(point, points[(i + 1) % points.size]) }
  twice / 2.0
}

// For each corner on the shape's edge, the corners that come next when going round it clockwise.
fn boundary(shape: Shape, part: Part) -> Map<Corner, List<Corner>> {
  var edges = Map<Corner, List<Corner>>()
  if not shape.meets(part.whole()) { return edges }
  for cell in shape.within(part.whole()).rim().cells() {
    (x, y) = (cell % columns, cell / columns)
    at: Corner = y * corners + x
    if is_bare(shape, part, x, y - 1) { edges.get_or_insert(at, []).push(at + 1) }
    if is_bare(shape, part, x + 1, y) { edges.get_or_insert(at + 1, []).push(at + corners + 1) }
    if is_bare(shape, part, x, y + 1) {
      edges.get_or_insert(at + corners + 1, []).push(at + corners)
    }

    if is_bare(shape, part, x - 1, y) { edges.get_or_insert(at + corners, []).push(at) }
  }

  edges
}

fn is_bare(shape: Shape, part: Part, column: Int, row: Int) -> Bool {
  not (part.cell(column, row) is some(cell) and shape.has(cell))
}

// Uses up the edges of one loop, and gives the middle of each.
fn follow(edit edges: Map<Corner, List<Corner>>, start: Corner, part: Part) -> Line {
  var points: Line = [], at = start
  while edges[at].pop() is some(next) {
    (x, y) = (at % corners + next % corners, at / corners + next / corners)
    points.push(part.point(F64(x) / 2.0, F64(y) / 2.0))
    at = next
  }

  points
}

fn softened(points: Line) -> Line {
  size = points.size
  List.filled_by(size, i => (points[i] + points[(i + 1) % size] + points[(i + 2) % size]) / 3.0)
}

// Leaves out the points where the line doesn't turn.
fn without_straights(points: Line) -> Line {
  var turns: Line = []
  for i, point in points {
    before = points[(i + points.size - 1) % points.size]
    after = points[(i + 1) % points.size]
    if cross(point - before, after - point).abs() > 0.001 { turns.push(point) }
  }

  turns
}
