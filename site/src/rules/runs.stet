// A short way to write down a part of a fabric. Its cells are taken in order, in runs that are
// outside the part and inside it by turns.
import ./shape { Cell, Shape }

pub type Runs = List<u8>

pub fn runs_of(area: Shape, fabric: Shape) -> Runs {
  var runs: Runs = [], length: u8 = 0
  for cell in fabric.cells() {
    // A run that's too long for a byte goes on after an empty one.
    while area.has(cell) != (runs.size % 2 == 1) or length == 255 {
      runs.push(length)
      length = 0
    }

    length += 1
  }

  runs + [length]
}

pub fn area_of(runs: [u8], fabric: Shape) -> Shape {
  var inside = List<Cell>(), begun = 0, left: u8 = 0
  for cell in fabric.cells() {
    while left == 0 and begun < runs.size {
      left = runs[begun]
      begun += 1
    }

    if left == 0 { break }
    if begun % 2 == 0 { inside.push(cell) }
    left -= 1
  }

  Shape.of(inside)
}
