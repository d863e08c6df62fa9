const middle = Point(120.0, 120.0)

fn is_soaked(bundle: Bundle, depth: Depth, at: Point) -> Bool {
  bundle.soaked(depth).has(bundle.cutout().cell_at(at) else panic("that's off the cloth"))
}

test "a dunk reaches all of any garment that has no ties, and any can be tied all over" {
  var bundle = Bundle { garment: Garment.all[each(0..Garment.all.size)] }
  expect bundle.soaked(:whole) == bundle.cutout().shape
  bundle.scatter(each(Tool.star, Tool.knot, Tool.string))
  expect bundle.soaked(:whole) != bundle.cutout().shape
}

test "a half dip leaves the top dry" {
  expect not is_soaked(Bundle { garment: :vest }, :half, Point(120.0, 115.0))
  expect is_soaked(Bundle { garment: :vest }, :half, Point(120.0, 125.0))
}

test "a star peg keeps a star dry" {
  bundle = Bundle { garment: :vest, ties: [Tie { tool: :star, at: middle }] }

  // A star has a point straight up, and a notch straight down.
  expect not is_soaked(bundle, :whole, Point(120.0, 100.0))
  expect is_soaked(bundle, :whole, Point(120.0, 140.0))
}

test "a second touch undoes a tie, and thin air can't be tied" {
  var bundle = Bundle { garment: :vest }
  bundle.toggle(Tie { tool: :knot, at: middle })
  bundle.toggle(Tie { tool: :knot, at: Point(2.0, 2.0) })
  expect bundle.ties.size == 1
  bundle.toggle(Tie { tool: :star, at: middle + Point(3.0, 3.0) })
  expect bundle.ties.is_empty()
}
