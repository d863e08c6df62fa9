import ../rules/shape { Cell, cell_count }

test "an outline encloses exactly its shape's cells" (part: Part, speckles: List<u8>) {
  // The speckles are crowded into a corner of the part, so that they touch and make holes.
  cells = speckles.filter_map(n => part.cell(part.left + n % 6, part.top + n / 6 % 6))
  shape = Shape.of(cells)
  expect part.fill(outline(shape, part)) == shape
  expect svg(outline(shape, part)) == pen.loops_svg(outline(shape, part))
}

test "a ring has a hole, even of one cell, and a ring with a gap has none" (part: Part) {
  square: List<Cell> = List.filled_by(9, n => (part.top + n / 3) * columns + part.left + n % 3)
  (gap, middle) = (Shape.of([square[1]]), Shape.of([square[4]]))
  ring = Shape.of(square).minus(middle)
  expect part.fill(holes(ring, part)) == middle
  expect holes(ring.minus(gap), part).is_empty()
}

test "every cell is on just one part, and is found again from its middle" (cell: Cell) {
  parts = Part.all.filter(part => part.has(cell))
  expect parts.size == 1
  expect parts[0].cell_at(parts[0].middle_of(cell)) == cell
}

expect Part.all.sum(part => part.whole().cells().size) == cell_count

test "a shape that runs from one part on to the next is closed off at the edge of each" (
  part: Part,
) {
  everything = Shape.of(List.filled_by(cell_count, n => Cell(n)))
  expect outline(everything, part).size == 1
    and part.fill(outline(everything, part)) == part.whole()
  expect svg(outline(everything, part)) == pen.loops_svg(outline(everything, part))
}
