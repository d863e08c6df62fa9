// Which marks show at a moment, on the stage or in a portrait.
import ./cast { Animal, Thing }
import ./director { Playing }
import ./family { Family }
import ./layer { Layer }
import ./mark { Mark }
import ./shape { Shape }

// The marks that no clothes cover, when a coat may be open and the hats may be in the air.
pub fn marks_in_sight(family: Family, playing: Playing?) -> List<Mark> {
  var showing = Map<Thing, Shape>()
  for animal in Animal.all {
    var figure = family.figure(animal)
    figure.is_open = playing?.opens_coat(animal) else false
    if playing?.is_blowing() else false {
      for hat in figure.layers.filter(is_hat) { showing[hat.thing] = hat.cut.fabric }
      figure.layers.retain(layer => not is_hat(layer))
    }

    for at, layer in figure.layers { showing[layer.thing] = figure.showing(at) }
  }

  family.marks.filter(mark => {
    mark.print.side == :outside
      and showing.get(mark.print.onto) is some(shown)
      and shown.meets(mark.print.shape)
  })
}

fn is_hat(layer: Layer) -> Bool { layer.thing is :garment(garment) and garment.is_hat() }
