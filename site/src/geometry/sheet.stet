// The animals are paper dolls with four moving parts. This lays those parts out on the sheet of
// cells.
import ../rules/shape { Cell, Shape, cell_count, columns, rows }
import ./pen { Line }
import ./plane { Point }

// A cell's width, in the units that things are drawn in.
pub const cell_size = 1.5

// They're listed from back to front. Each has a box of cells, and is drawn around its pivot: the
// ground between the feet, the neck or the shoulder.
pub table Part | left: Int | top: Int | right: Int | bottom: Int | pivot_column: F64
    | pivot_row: F64 {
  trunk     | 0   | 128 | 128 | 288 | 64.0  | 282.0
  head      | 0   | 0   | 128 | 128 | 64.0  | 112.0
  left_arm  | 128 | 0   | 192 | 144 | 160.0 | 32.0
  right_arm | 128 | 144 | 192 | 288 | 160.0 | 176.0
}

pub fn Part.cell(self, column: Int, row: Int) -> Cell? {
  if @left <= column < @right and @top <= row < @bottom { row * columns + column } else { none }
}

pub fn Part.has(self, cell: Cell) -> Bool { @cell(cell % columns, cell / columns) is not none }

pub fn Part.point(self, column: F64, row: F64) -> Point {
  Point((column - @pivot_column) * cell_size, (row - @pivot_row) * cell_size)
}

pub fn Part.middle_of(self, cell: Cell) -> Point {
  @point(F64(cell % columns) + 0.5, F64(cell / columns) + 0.5)
}

pub fn Part.cell_at(self, point: Point) -> Cell? {
  column = (point.x / cell_size + @pivot_column).floor()
  row = (point.y / cell_size + @pivot_row).floor()
  if not (F64(@left) <= column < F64(@right) and F64(@top) <= row < F64(@bottom)) { return none }
  row.to_int_clamped(0, rows - 1) * columns + column.to_int_clamped(0, columns - 1)
}

pub fn Part.whole(self) -> Shape {
  claim every cell: Cell { result.has(cell) == @has(cell) }

  wholes.shapes[Int(self)]
}

// A proof knows a constant only by its type.
type Wholes { shapes: List<Shape> }
  claim @shapes.size == Part.all.size and every part: Part {
    every cell: Cell { @shapes[Int(part)].has(cell) == part.has(cell) }
  }

const wholes = gather_wholes()

fn gather_wholes() -> Wholes { Wholes { shapes: Part.all.map(part => part.gather()) } }

fn Part.gather(self) -> Shape {
  claim every cell: Cell { result.has(cell) == @has(cell) }

  var cells = List<Cell>()
  for cell in 0..cell_count {
    invariant every other: Cell { cells.has(other) == (other < cell and @has(other)) }

    if @has(cell) { cells.push(cell) }
  }

  Shape.of(cells)
}

// The cells whose middles are inside the loops. A loop within another is a hole.
pub fn Part.fill(self, loops: [Line]) -> Shape {
  var cells = List<Cell>()
  for row in @top..@bottom {
    for span in crossings(loops, @point(0.0, F64(row) + 0.5).y).chunks(2) {
      for column in @column_after(span[0])..@column_after(span[1]) {
        cells.push(row * columns + column)
      }
    }
  }

  Shape.of(cells)
}

fn Part.column_after(self, x: F64) -> Int {
  (x / cell_size + @pivot_column).round().to_int_clamped(@left, @right)
}

// Where a level line crosses the loops, from left to right.
fn crossings(loops: [Line], y: F64) -> List<F64> {
  var found = List<F64>()
  for points in loops {
    for i, from in points {
      to = points[(i + 1) % points.size]
      if (from.y <= y) != (to.y <= y) {
        found.push(plane.mix(from.x, to.x, (y - from.y) / (to.y - from.y)))
      }
    }
  }

  found.sort_with((a, b) => a < b)
  found
}
