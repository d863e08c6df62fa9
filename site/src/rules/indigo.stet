// How each number of coats of blue looks.
import ../geometry/sheet { Part }
import ./shape { Cell, Shape, cell_count }

pub data Rgb { red: Int, green: Int, blue: Int }

// Any more coats than this look the same.
const deepest_coat = 40

table first_coats(coats: Int) -> Rgb {
  1    => Rgb { red: 95, green: 139, blue: 226 }
  2    => Rgb { red: 35, green: 76, blue: 200 }
  3    => Rgb { red: 20, green: 50, blue: 178 }
  4    => Rgb { red: 16, green: 38, blue: 162 }
  5    => Rgb { red: 14, green: 31, blue: 149 }
  6    => Rgb { red: 13, green: 27, blue: 138 }
  7    => Rgb { red: 12, green: 25, blue: 129 }
  8    => Rgb { red: 11, green: 24, blue: 121 }
  9    => Rgb { red: 10, green: 23, blue: 114 }
  else => Rgb { red: 10, green: 22, blue: 108 }
}

pub fn color(coats: Int) -> Rgb {
  require coats >= 1

  // However many coats there are, it's blue and not black.
  claim result.blue >= 60 and result.blue >= max(result.red, result.green) + 30

  early = first_coats(coats)
  Rgb { ..early, blue: early.blue - (coats.clamp(10, deepest_coat) - 10) }
}

// The cells that have at least this many coats of blue.
pub data Depth { key coats: Int, shape: Shape }

// Where a part has more than one coat, from the palest depth that shows to the deepest.
pub fn depths(blue_coats: [(Shape, Int)], part: Part) -> List<Depth> {
  on_part = blue_coats.filter(((shape, _)) => shape.meets(part.whole()))
  if on_part.sum(((_, coats)) => coats) < 2 { return [] }
  var counts = List.filled(cell_count, u8(0)), dyed = Shape.empty()
  for (shape, coats) in on_part {
    share = shape.within(part.whole())
    for cell in share.cells() { counts[cell] = u8(min(counts[cell] + coats, deepest_coat)) }
    dyed = dyed.plus(share)
  }

  var by_count = List.filled(deepest_coat + 1, List<Cell>())
  for cell in dyed.cells() { by_count[counts[cell]].push(cell) }
  var found = List<Depth>(), deep = Shape.empty()
  for coats in reverse 2..=deepest_coat {
    if by_count[coats].is_empty() { continue }
    deep = deep.plus(Shape.of(by_count[coats]))
    found.insert(0, Depth { coats, shape: deep })
  }

  found
}

spec fn light(shown: Rgb) -> Int { shown.red + shown.green + shown.blue }

pub proof fn more_coats_are_deeper(fewer: Int, more: Int) {
  require 1 <= fewer < more

  spec was = color(fewer)
  spec now = color(more)
  claim now.red <= was.red and now.green <= was.green and now.blue <= was.blue
  claim if fewer < 10 { light(now) <= light(was) - 5 }
  claim (light(now) < light(was)) == (fewer < 40)
}
