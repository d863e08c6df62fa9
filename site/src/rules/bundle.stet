// A garment that's been knotted and pegged, and where the dye gets to when it's dunked.
import json { Json }
import ../geometry/pen { Line, cloud }
import ../geometry/plane { Point }
import ../patterns/patterns { flat_size, laid_flat }
import ./cast { Garment }
import ./pose { Cutout }
import ./shape { Shape }

pub table Tool | title: Str {
  star         | "Star peg"
  heart        | "Heart peg"
  moon         | "Moon peg"
  peg          | "Clothes peg"
  knot         | "Knot"
  string       | "String"
}

// What a tool keeps the dye out of.
pub fn Tool.resist(self) -> List<Line> {
  match self {
    :star => [pen.star(0.0, 0.0, 19.0)]
    :heart => [pen.symmetric("M 0 -7 Q 7 -20 15 -10 Q 20 2 0 16")]
    :moon => [pen.line("M 7 -17 Q -15 -16 -15 1 Q -12 21 12 15 Q -2 10 -2 -1 Q -2 -11 7 -17")]
    :peg => pen.both_sides("M 2 -16 L 9 -16 L 9 16 L 2 16")
    :knot => [21.0, 15.0, 9.0, 3.0].map(radius => cloud(0.0, 0.0, radius, radius, 9, radius / 7.0))
    :string => [pen.wobbly(pen.line("M -280 -4 L 280 -4 L 280 4 L -280 4"))]
  }
}

// `at` is a point of the square that the garment is laid flat in.
pub data Tie { tool: Tool, at: Point }
pub data Bundle { garment: Garment, ties: List<Tie> = [] }
Tie is Json
Bundle is Json

pub type Depth = whole | half

// How near a touch has to be to a tie to undo it.
const reach = 12.0

// Ties are enlarged along with the garment, up to a limit, so that a few fit even on a mitten.
pub fn Bundle.zoom(self) -> F64 {
  min(1.55, laid_flat(:garment(@garment))[0].1.across.length())
}

fn Bundle.cutout(self) -> Cutout {
  Cutout {
    shape: patterns.cut_out(:garment(@garment)).cut.fabric,
    places: laid_flat(:garment(@garment)),
  }
}

// Undoes the tie that's at this point, or else adds one if there's cloth there for it to grip.
pub fn Bundle.toggle(edit self, tie: Tie) {
  if @ties.find_where(other => (other.at - tie.at).length() < reach) is some(found) {
    _ = @ties.remove(found)
  } else if can_grip(@cutout(), tie.at) {
    @ties.push(tie)
  }
}

// A tie in the middle of a hole in lace grips the threads to either side.
fn can_grip(cloth: Cutout, at: Point) -> Bool {
  [-1.0, 1.0].all(side => {
    [0.0, 11.0, 22.0].any(x => cloth.cell_at(at + Point(x * side, 0.0)) is not none)
  })
}

// Replaces the ties with staggered rows of one kind, all over.
pub fn Bundle.scatter(edit self, tool: Tool) {
  cloth = @cutout()
  gap = @zoom() * (if tool == :knot { 54.0 } else { 44.0 })
  @ties.clear()
  for row in -4..=4 {
    for column in -6..=6 {
      at = Point(flat_size, flat_size) / 2.0 + Point(F64(column) / 2.0, F64(row) * 0.85) * gap
      if (row + column) % 2 != 0 or not can_grip(cloth, at) { continue }
      @ties.push(Tie { tool, at })

      // One string goes all the way round.
      if tool == :string { break }
    }
  }
}

// The cloth that goes under the surface and isn't tied off.
pub fn Bundle.soaked(self, depth: Depth) -> Shape {
  cloth = @cutout()
  zoom = @zoom()
  surface = if depth == :whole { 0.0 } else { flat_size / 2.0 }
  vat = pen.lines("M 0 {surface} L {flat_size} {surface} L {flat_size} {flat_size} L 0 {flat_size}")
  var soaked = under(cloth, vat)
  for tie in @ties {
    resist = tie.tool.resist().map(points => points.map(point => tie.at + point * zoom))
    soaked = soaked.minus(under(cloth, resist))
  }

  soaked
}

// The cloth that lies inside some loops, through every thickness of it.
fn under(cloth: Cutout, loops: [Line]) -> Shape {
  var found = Shape.empty()
  for (part, place) in cloth.places {
    found = found.plus(part.fill(loops.map(points => points.map(point => place.undo(point)))))
  }

  found.within(cloth.shape)
}
