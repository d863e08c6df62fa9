test "a shape lists the cells that it was made of, once each and in order" (cells: List<Cell>) {
  shape = Shape.of(cells)
  expect shape.cells().all(cell => cells.has(cell))
  expect shape.cells().size == Set.of(cells).size
  expect shape.cells() == shape.cells().sorted()
  expect shape.is_empty() == cells.is_empty()
}

test "shapes combine across the ends of words and of the sheet" {
  last = cell_count - 1
  (a, b) = (Shape.of([0, 31, 32, last]), Shape.of([31, 33, last]))
  expect a.plus(b).cells() == [0, 31, 32, 33, last]
  expect a.within(b).cells() == [31, last]
  expect a.minus(b).cells() == [0, 32]
  expect a.meets(Shape.of([last])) and not a.meets(Shape.of([1, 33]))
  expect Shape.of([31, last]).is_inside(a) and not b.is_inside(a)
}
