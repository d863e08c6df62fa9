import ../geometry/pen

fn square(part: Part, left: Int, top: Int) -> Shape {
  (right, bottom) = (left + 30, top + 30)
  part.fill(pen.lines("M {left} {top} L {right} {top} L {right} {bottom} L {left} {bottom}"))
}

fn placed(shape: Shape, x: F64) -> Cutout {
  Cutout(shape, Pose { right_arm: 0.0 }, plane.shift(Point(x, 0.0)))
}

test "two squares touch just where they overlap" {
  shape = square(:trunk, 0, -60)
  touches = placed(shape, 0.0).touches(placed(shape, 21.0))

  // The overlap is 9 units by 30, and 21 units is 14 cells.
  expect touches.size == 6 * 20
  expect touches.all(touch => touch.here == touch.there + 14)
  expect placed(shape, 0.0).touches(placed(shape, 30.0)) == []
}

test "an arm shields the trunk behind it" {
  chest = square(:trunk, 30, -150)
  arm = Part.right_arm.whole()
  touches = placed(chest.plus(arm), 0.0).touches(placed(chest, 0.0))
  expect touches.size == 20 * 20
  expect touches.all(touch => Part.right_arm.has(touch.here))
}
