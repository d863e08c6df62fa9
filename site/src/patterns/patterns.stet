// Each thing's drawing, and the cells that it's cut from.
import ../geometry/sheet { Part }
import ../rules/cast { Thing }
import ../rules/layer { Cut, Layer }
import ../rules/shape { Shape }
import ./bodies
import ./panel { Panel }

pub fn panel(thing: Thing, part: Part) -> Panel {
  match thing {
    :fur(animal) => bodies.body(animal, part)
    :garment(_) => Panel {}
  }
}

pub fn cut_out(thing: Thing) -> Layer {
  var fabric = Shape.empty()
  for part in Part.all { fabric = fabric.plus(panel(thing, part).fabric(part)) }
  Layer(thing, Cut { fabric, front: Shape.empty() })
}
