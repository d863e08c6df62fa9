// Each thing's drawing, the cells that it's cut from, and how it lies when nobody is wearing it.
import ../geometry/pen
import ../geometry/plane { Point, Transform, shift }
import ../geometry/sheet { Part }
import ../rules/cast { Thing }
import ../rules/layer { Cut, Layer }
import ../rules/pose { Pose }
import ../rules/shape { Shape }
import ./bodies
import ./clothes
import ./panel { Panel }

// A thing is laid flat in a square of this size.
pub const flat_size = 240.0

pub fn panel(thing: Thing, part: Part) -> Panel {
  match (thing, part) {
    (:fur(animal), _) => bodies.body(animal, part)
    (:garment(garment), :trunk) => clothes.trunk(garment)
    (:garment(garment), :head) => clothes.hat(garment)
    (:garment(garment), _) => clothes.sleeve(garment)
  }
}

pub fn cut_out(thing: Thing) -> Layer {
  var fabric = Shape.empty()
  for part in Part.all { fabric = fabric.plus(panel(thing, part).fabric(part)) }
  front = if thing.is_coat() {
    Part.trunk.fill([pen.symmetric(clothes.coat_front)])
  } else {
    Shape.empty()
  }

  Layer(thing, Cut { fabric, front })
}

pub fn holes(thing: Thing) -> Shape {
  var found = Shape.empty()
  if not (thing is :garment(garment) and garment.shelf == :lace) { return found }
  for part in Part.all {
    for piece in panel(thing, part).pieces { found = found.plus(part.fill(piece.holes)) }
  }

  found
}

// Where each of a thing's parts goes so that it fills the square, from front to back.
pub fn laid_flat(thing: Thing) -> List<(Part, Transform)> {
  parts = Part.all.reversed().filter(part => not panel(thing, part).pieces.is_empty())
  points = spread(parts, shift(Point(0.0, 0.0))).flat_map(((part, place)) => {
    drawing = panel(thing, part)
    (drawing.behind + drawing.pieces).flat_map(piece => piece.outline.map(at => place.apply(at)))
  })

  spread(parts, fitting(points))
}

// Mittens and bracelets have no trunk to hang from, so they lie side by side.
fn spread(parts: [Part], frame: Transform) -> List<(Part, Transform)> {
  parts.map(part => match part {
    :left_arm if not parts.has(:trunk) => (part, frame.moved(Point(-28.0, 0.0)))
    :right_arm if not parts.has(:trunk) => (part, frame.moved(Point(28.0, 0.0)))
    else => (part, Pose { left_arm: 42.0, right_arm: 42.0 }.joint(frame, part))
  })
}

fn fitting(points: [Point]) -> Transform {
  (low, high) = plane.bounds(points) else panic("a thing has no outline")
  zoom = min(2.2, (flat_size - 16.0) / max(high.x - low.x, high.y - low.y))
  shift(Point(flat_size, flat_size) / 2.0).scaled(zoom, zoom).moved((low + high) * -0.5)
}
