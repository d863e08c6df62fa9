// Which marks show at a moment, on the stage or in a portrait.
import ./cast { Animal, Thing }
import ./director { Playing }
import ./disarray { Disarray }
import ./family { Family }
import ./mark { Mark }
import ./shape { Shape }

// The marks that no clothes cover, when a coat may be open and the hats may be in the air.
pub fn marks_in_sight(family: Family, playing: Playing?) -> List<Mark> {
  var showing = Map<Thing, Shape>()
  for animal in Animal.all {
    dressed = family.figure(animal)
    figure = Disarray(playing, animal).applied_to(dressed)
    for at, layer in figure.layers { showing[layer.thing] = figure.showing(at) }

    // Nothing covers a hat that has flown off.
    for layer in dressed.layers {
      if not figure.has(layer.thing) { showing[layer.thing] = layer.cut.fabric }
    }
  }

  family.marks.filter(mark => {
    mark.print.side == :outside
      and showing.get(mark.print.onto) is some(shown)
      and shown.meets(mark.print.shape)
  })
}
