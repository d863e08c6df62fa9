fn colors(stain: Stain) -> List<(Int, List<Cell>)> {
  stain.patches().map(patch => (patch.seconds_left, patch.shape.cells()))
}

test "dye turns blue on its twelfth second of air" {
  var stain = Stain(Shape.of([1]), :dip)
  for _ in 0..11 { stain = stain.aired(Shape.of([1])) }
  expect stain.is_green(1) and not stain.is_blue(1)
  stain = stain.aired(Shape.of([1]))
  expect stain.is_blue(1) and not stain.is_green(1)
  expect not stain.is_blue(2)
}

test "each cell remembers how much air it has had" {
  var stain = Stain(Shape.of([1, 2, 3]), :dip)
  for _ in 0..5 { stain = stain.aired(Shape.of([1, 2])) }
  for _ in 0..30 { stain = stain.aired(Shape.of([1])) }
  expect colors(stain) == [(0, [1]), (7, [2]), (12, [3])]
  for _ in 0..7 { stain = stain.aired(Shape.of([2, 3])) }
  expect colors(stain) == [(0, [1, 2]), (5, [3])]
}
