// Where each part of an animal is on the stage. The picture and the dye both go by this, so a mark
// lands where the two animals were seen to overlap.
import ../geometry/plane { Point, Transform, mix }
import ../geometry/sheet { Part, cell_size }
import ./cast { Animal }
import ./figure { Figure, Touch }
import ./shape { Cell, Shape }

pub const stage_width = 1100.0
pub const stage_height = 470.0
pub const ground = 446.0

const neck = Point(0.0, -192.0)
const shoulder = Point(50.0, -174.0)

// An arm hangs down at 0 degrees, and swings away from the body as that grows.
pub data Pose {
  x: F64 = 0.0,
  hop: F64 = 0.0,
  lean: F64 = 0.0,
  nod: F64 = 0.0,
  left_arm: F64 = 21.0,
  right_arm: F64 = 21.0,
}

// How wide and how tall each animal is. Clothes stretch to fit.
pub table build(animal: Animal) -> (F64, F64) {
  :donkey => (0.92, 0.98)
  :pig    => (1.1, 1.02)
  :goat   => (1.0, 1.08)
  :sheep  => (1.06, 1.06)
  :rabbit => (0.8, 0.76)
}

// Each animal has a fifth of the stage to stand in.
pub fn at_rest(animal: Animal) -> Pose { Pose { x: stage_width * (F64(Int(animal)) + 0.5) / 5.0 } }

pub fn Pose.mirrored(self) -> Pose {
  Pose { x: -@x, hop: @hop, lean: -@lean, nod: -@nod, left_arm: @right_arm, right_arm: @left_arm }
}

pub fn Pose.toward(self, other: Pose, fraction: F64) -> Pose {
  Pose {
    x: mix(@x, other.x, fraction),
    hop: mix(@hop, other.hop, fraction),
    lean: mix(@lean, other.lean, fraction),
    nod: mix(@nod, other.nod, fraction),
    left_arm: mix(@left_arm, other.left_arm, fraction),
    right_arm: mix(@right_arm, other.right_arm, fraction),
  }
}

// Where a part is, given where the trunk is.
pub fn Pose.joint(self, trunk: Transform, part: Part) -> Transform {
  match part {
    :trunk => trunk
    :head => trunk.moved(neck).turned(@nod)
    :left_arm => trunk.moved(Point(-shoulder.x, shoulder.y)).turned(@left_arm)
    :right_arm => trunk.moved(shoulder).turned(-@right_arm)
  }
}

pub fn Pose.place(self, animal: Animal, part: Part) -> Transform {
  (width, height) = build(animal)
  @joint(plane.shift(Point(@x, ground - @hop)).turned(@lean).scaled(width, height), part)
}

// A shape whose parts have each been put somewhere. They're listed from front to back.
pub data Cutout { shape: Shape, places: List<(Part, Transform)> }

pub fn Cutout.new(shape: Shape, pose: Pose, trunk: Transform) -> Cutout {
  Cutout { shape, places: Part.all.reversed().map(part => (part, pose.joint(trunk, part))) }
}

pub fn cutout(figure: Figure, pose: Pose) -> Cutout {
  Cutout(figure.silhouette(), pose, pose.place(figure.animal, :trunk))
}

// The cell that's seen at a point. An arm hides whatever is behind it.
pub fn Cutout.cell_at(self, point: Point) -> Cell? {
  for (part, place) in @places {
    if part.cell_at(place.undo(point)) is some(cell) and @shape.has(cell) { return cell }
  }

  none
}

// One part of a cutout, with a box round it that saves looking there for most points.
data Boxed { part: Part, place: Transform, shape: Shape, low: Point, high: Point }

// No point of a cell is this far from its middle, on the largest animal.
const margin = Point(2.0, 2.0) * cell_size

fn Cutout.boxed(self) -> List<Boxed> {
  @places.filter_map(((part, place)) => {
    shape = @shape.within(part.whole())
    (low, high) =
      try plane.bounds(shape.rim().cells().map(cell => place.apply(part.middle_of(cell))))
    some(Boxed { part, place, shape, low: low - margin, high: high + margin })
  })
}

fn seen_at(parts: [Boxed], point: Point) -> Cell? {
  for box in parts {
    if not (box.low.x < point.x < box.high.x and box.low.y < point.y < box.high.y) { continue }
    if box.part.cell_at(box.place.undo(point)) is some(cell) and box.shape.has(cell) { return cell }
  }

  none
}

// Each cell of this cutout that lies on the other, unless one of its own parts is in the way.
pub fn Cutout.touches(self, other: Cutout) -> List<Touch> {
  (own, others) = (@boxed(), other.boxed())
  var found = List<Touch>()
  for at, box in own {
    in_front = own[..at]
    for here in box.shape.cells() {
      point = box.place.apply(box.part.middle_of(here))
      there = seen_at(others, point) else continue
      if seen_at(in_front, point) is none { found.push(Touch { here, there }) }
    }
  }

  found
}
