test "a shape lists the cells that it was made of, once each and in order" (cells: List<Cell>) {
  shape = Shape.of(cells)
  expect shape.cells().all(cell => cells.has(cell))
  expect shape.cells().size == Set.of(cells).size
  expect shape.cells() == shape.cells().sorted()
  expect shape.is_empty() == cells.is_empty()
}

test "shapes combine across the ends of words and of the sheet" {
  last = cell_count - 1
  (a, b) = (Shape.of([0, 31, 32, last]), Shape.of([31, 33, last]))
  expect a.plus(b).cells() == [0, 31, 32, 33, last]
  expect a.within(b).cells() == [31, last]
  expect a.minus(b).cells() == [0, 32]
  expect a.meets(Shape.of([last])) and not a.meets(Shape.of([1, 33]))
  expect Shape.of([31, last]).is_inside(a) and not b.is_inside(a)
}

test "a shape's rim is its cells that lack a neighbor" (corner: Cell, gaps: List<u8>) {
  // The block is wider than a word, and may run off the sheet or round its edge.
  block = List.filled_by(160, n => corner + n / 40 * columns + n % 40)
  cells = block.filter_map(n => if gaps.any(gap => gap < 160 and block[gap] == n) {
    none
  } else {
    Cell.of(n)
  })

  expect Shape.of(cells).rim().cells() == cells.filter(cell => {
    cell % columns == 0
      or cell % columns == columns - 1
      or [-columns, -1, 1, columns].any(step => not cells.any(other => other == cell + step))
  })
}

// Equal shapes have to compare as equal, however they were made.
test "combined shapes are the shapes of their cells" (some_cells: List<Cell>, more: List<Cell>) {
  others = more + some_cells[..some_cells.size / 2]
  (a, b) = (Shape.of(some_cells), Shape.of(others))
  expect a.plus(b) == Shape.of(some_cells + others)
  expect a.within(b) == Shape.of(some_cells.filter(cell => others.has(cell)))
  expect a.minus(b) == Shape.of(some_cells.filter(cell => not others.has(cell)))
  expect a.plus(b).minus_all([b, a.within(b)]) == a.minus(b)
  expect a.minus_all([a.minus(b), b]).is_empty()
}
