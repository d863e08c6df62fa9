// The drawing of one part of an animal or a garment.
import ../geometry/pen { Line }
import ../geometry/sheet { Part }
import ../rules/shape { Shape }

pub const undyed: Literal = "#fffefa"

pub data Piece { outline: Line, holes: List<Line>, color: Literal }

pub fn Piece.new(outline: Line, color: Literal = undyed, holes: List<Line> = []) -> Piece {
  Piece { outline: pen.wobbly(outline), holes, color }
}

pub fn Piece.loops(self) -> List<Line> { [@outline] + @holes }

pub data Panel {
  // Ears, tails and the like, which poke out from behind the pieces.
  behind: List<Piece> = [],
  pieces: List<Piece> = [],
  // Lines in black and in red, which are only for show.
  seams: List<Line> = [],
  trim: List<Line> = [],
}

pub fn Panel.fabric(self, part: Part) -> Shape {
  var fabric = Shape.empty()
  for piece in @behind + @pieces { fabric = fabric.plus(part.fill(piece.loops())) }
  fabric
}
