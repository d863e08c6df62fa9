// What prints within a hugger's own outfit, as a coat flies open and falls shut again.
part of figure

// All the cloth that lies between two layers while the coats are shut.
fn Figure.fabric_between(self, inner: Int, outer: Int) -> Shape {
  require 0 <= inner < outer < @layers.size
  claim every cell: Cell {
    result.has(cell) == any at in inner + 1..outer { @layers[at].cut.fabric.has(cell) }
  }

  var fabric = Shape.empty()
  for at in inner + 1..outer { fabric = fabric.plus(@layers[at].cut.fabric) }
  fabric
}

// The print is all the green of one layer that meets another only because a coat is open.
pub spec fn Figure.passes_coat(self, print: Print) -> Bool {
  any inner in 0..@layers.size {
    any outer in inner + 1..@layers.size {
      @passes_between(inner, outer, @fabric_between(inner, outer), print)
    }
  }
}

// The spot meets green cloth only because a coat is open.
pub spec fn Figure.is_unshielded(self, spot: Spot) -> Bool {
  any inner in 0..@layers.size {
    any outer in inner + 1..@layers.size { @meets_green_past_coat(inner, outer, spot) }
  }
}

spec fn Figure.meets_green_past_coat(self, inner: Int, outer: Int, spot: Spot) -> Bool {
  @meets_green(inner, outer, spot)
    and any at in inner + 1..outer { @layers[at].cut.fabric.has(spot.cell) }
}

// What the layers on either side of an open coat print on each other.
pub fn Figure.rub_past_coats(self) -> List<Print> {
  claim every print in result { @passes_coat(print) }
  claim every spot: Spot {
    if @is_unshielded(spot) { spot.is_in(result) }
  }

  if not @is_open { return [] }
  var prints = List<Print>()
  for inner in 0..@layers.size {
    var between = Shape.empty()
    for outer in inner + 1..@layers.size {
      invariant every cell: Cell {
        between.has(cell) == any at in inner + 1..outer { @layers[at].cut.fabric.has(cell) }
      }

      (inward, outward) = @rub_pair(inner, outer, between)
      prints.extend([inward, outward])
      between = between.plus(@layers[outer].cut.fabric)
    }
  }

  prints
}

// The print is all the green of one layer that meets a coat's front, from inside or outside.
pub spec fn Figure.rubs_on_coat(self, print: Print) -> Bool {
  any at, coat in @layers {
    print.onto == coat.thing
      and (@rubs_off(at, coat.cut.front, print) or @rubs_off(at + 1, coat.cut.front, print))
  }
}

// The spot is on this layer's front, and meets green cloth.
pub spec fn Figure.shuts_on_green(self, at: Int, spot: Spot) -> Bool {
  0 <= at < @layers.size
    and spot.thing == @layers[at].thing
    and (@rubs_green_on(at, @layers[at].cut.front, spot)
      or @rubs_green_on(at + 1, @layers[at].cut.front, spot))
}

// A coat that falls shut takes dye but gives none, since its own green has already marked what it
// goes back to.
pub fn Figure.rub_onto_coats(self) -> List<Print> {
  claim every print in result { @rubs_on_coat(print) }
  claim every spot: Spot {
    every at in 0..@layers.size {
      if @shuts_on_green(at, spot) { spot.is_in(result) }
    }
  }

  var prints = List<Print>()
  for at, coat in @layers {
    if coat.cut.front.is_empty() { continue }
    both_sides = @rub(at, coat.cut.front) + @rub(at + 1, coat.cut.front)
    prints.append(both_sides.filter(print => print.onto == coat.thing))
  }

  prints
}
