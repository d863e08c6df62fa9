// Draws round a shape's cells, and softens the steps so that it looks like dye.
import ../rules/shape { Shape, columns }
import ./pen { Line }
import ./plane { cross }
import ./sheet { Part }

// The top left corner of the cell in this column and row.
type Corner = (Int, Int)

// The loops round all of the shape that's on one part, and round its holes.
pub fn outline(shape: Shape, part: Part) -> List<Line> {
  var edges = boundary(shape, part), loops = List<Line>()
  for start in edges.keys() {
    points = follow(edit edges, start, part)
    if not points.is_empty() { loops.push(without_straights(softened(points))) }
  }

  loops
}

// Just the loops round its holes, which are those that run anticlockwise.
pub fn holes(shape: Shape, part: Part) -> List<Line> {
  outline(shape, part).filter(points => clockwise_area(points) < 0.0)
}

fn clockwise_area(points: Line) -> F64 {
  var twice = 0.0
  for i, point in points { twice += cross(point, points[(i + 1) % points.size]) }
  twice / 2.0
}

// For each corner on the shape's edge, the corners that come next when going round it clockwise.
fn boundary(shape: Shape, part: Part) -> Map<Corner, List<Corner>> {
  var edges = Map<Corner, List<Corner>>()
  for cell in shape.cells() {
    if not part.has(cell) { continue }
    (x, y): Corner = (cell % columns, cell / columns)
    if is_bare(shape, part, x, y - 1) { edges.get_or_insert((x, y), []).push((x + 1, y)) }
    if is_bare(shape, part, x + 1, y) { edges.get_or_insert((x + 1, y), []).push((x + 1, y + 1)) }
    if is_bare(shape, part, x, y + 1) { edges.get_or_insert((x + 1, y + 1), []).push((x, y + 1)) }
    if is_bare(shape, part, x - 1, y) { edges.get_or_insert((x, y + 1), []).push((x, y)) }
  }

  edges
}

fn is_bare(shape: Shape, part: Part, column: Int, row: Int) -> Bool {
  not (part.cell(column, row) is some(cell) and shape.has(cell))
}

// Uses up the edges of one loop, and gives the middle of each.
fn follow(edit edges: Map<Corner, List<Corner>>, start: Corner, part: Part) -> Line {
  var points: Line = [], at = start
  while edges[at].pop() is some(next) {
    points.push(part.point(F64(at.0 + next.0) / 2.0, F64(at.1 + next.1) / 2.0))
    at = next
  }

  points
}

fn softened(points: Line) -> Line {
  size = points.size
  List.filled_by(size, i => (points[i] + points[(i + 1) % size] + points[(i + 2) % size]) / 3.0)
}

// Leaves out the points where the line doesn't turn.
fn without_straights(points: Line) -> Line {
  var turns: Line = []
  for i, point in points {
    before = points[(i + points.size - 1) % points.size]
    after = points[(i + 1) % points.size]
    if cross(point - before, after - point).abs() > 0.001 { turns.push(point) }
  }

  turns
}
