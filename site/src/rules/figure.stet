// A dressed animal: which of its layers the air reaches, and what they print on when they touch.
import ./cast { Animal, Garment, Thing }
import ./layer { Layer }
import ./shape { Cell, Shape }
import ./stain { Side }

part coats

// The layers run from the fur outward. While `is_open`, the front of every coat is out of the way.
pub data Figure { animal: Animal, layers: List<Layer>, is_open: Bool = false }

// Dye that's passing from one thing to a side of another.
pub data Print { from: Thing, onto: Thing, side: Side, shape: Shape }

// A cell of one animal, and the cell of another that's pressed against it.
pub data Touch { here: Cell, there: Cell }

pub spec fn Figure.covers(self, at: Int, cell: Cell) -> Bool {
  0 <= at < @layers.size
    and @layers[at].cut.fabric.has(cell)
    and not (@is_open and @layers[at].cut.front.has(cell))
}

// At this cell, the layer is the outermost one.
pub spec fn Figure.shows(self, at: Int, cell: Cell) -> Bool {
  @covers(at, cell) and every over in at + 1..@layers.size { not @covers(over, cell) }
}

// At this cell, the two layers have nothing between them.
spec fn Figure.meet(self, inner: Int, outer: Int, cell: Cell) -> Bool {
  @covers(inner, cell)
    and @covers(outer, cell)
    and every between in inner + 1..outer { not @covers(between, cell) }
}

// The print is all the green of one layer that meets another in `area`, and nothing else. One of
// the two is under `seam`, and the other isn't.
pub spec fn Figure.rubs_off(self, seam: Int, area: Shape, print: Print) -> Bool {
  0 <= seam <= @layers.size and any inner in 0..seam {
    any outer in seam..@layers.size { @passes_between(inner, outer, area, print) }
  }
}

// A lining prints inward on an outside, and an outside prints outward on a lining.
spec fn Figure.passes_between(self, inner: Int, outer: Int, area: Shape, print: Print) -> Bool {
  require 0 <= inner < outer < @layers.size

  (from, onto, inked) = match print.side {
    :outside => (outer, inner, Side.lining)
    :lining => (inner, outer, Side.outside)
  }

  print.from == @layers[from].thing and print.onto == @layers[onto].thing and every cell: Cell {
    print.shape.has(cell)
      == (area.has(cell) and @meet(inner, outer, cell) and @layers[from].can_print(inked, cell))
  }
}

// The print is all the green that shows on one of this animal's layers, where it touches what shows
// of one of the taker's, and nothing else.
pub spec fn Figure.presses_on(self, taker: Figure, touches: [Touch], print: Print) -> Bool {
  any from in 0..@layers.size {
    any onto in 0..taker.layers.size { @passes_across(from, taker, onto, touches, print) }
  }
}

spec fn Figure.passes_across(
  self,
  from: Int,
  taker: Figure,
  onto: Int,
  touches: [Touch],
  print: Print,
) -> Bool {
  require 0 <= from < @layers.size and 0 <= onto < taker.layers.size

  print.from == @layers[from].thing
    and print.onto == taker.layers[onto].thing
    and print.side == :outside
    and every cell: Cell {
      is_inked = any touch in touches {
        touch.here == cell
          and @shows(from, touch.there)
          and @layers[from].can_print(:outside, touch.there)
      }

      print.shape.has(cell) == (is_inked and taker.shows(onto, cell))
    }
}

// One cell, on one side of one thing.
pub data Spot { thing: Thing, side: Side, cell: Cell }

pub spec fn Spot.is_in(self, prints: [Print]) -> Bool {
  any print in prints {
    print.onto == @thing and print.side == @side and print.shape.has(@cell)
  }
}

// The spot is in `area`, and meets green cloth on the other side of `seam`.
pub spec fn Figure.rubs_green_on(self, seam: Int, area: Shape, spot: Spot) -> Bool {
  0 <= seam <= @layers.size and area.has(spot.cell) and any inner in 0..seam {
    any outer in seam..@layers.size { @meets_green(inner, outer, spot) }
  }
}

spec fn Figure.meets_green(self, inner: Int, outer: Int, spot: Spot) -> Bool {
  @meet(inner, outer, spot.cell) and faces_green(@layers[inner], @layers[outer], spot)
}

// With one layer over the other, the spot is on either, and the other's facing side is green there.
pub spec fn faces_green(under: Layer, over: Layer, spot: Spot) -> Bool {
  match spot.side {
    :outside => spot.thing == under.thing and over.can_print(:lining, spot.cell)
    :lining => spot.thing == over.thing and under.can_print(:outside, spot.cell)
  }
}

// The spot meets green cloth, on one side of the garment or the other.
pub spec fn Figure.lies_on_green(self, garment: Garment, spot: Spot) -> Bool {
  any at, layer in @layers {
    layer.thing == :garment(garment)
      and (@rubs_green_on(at, layer.cut.fabric, spot)
        or @rubs_green_on(at + 1, layer.cut.fabric, spot))
  }
}

// The layer is all that keeps the spot from green cloth.
pub spec fn Figure.shields(self, at: Int, spot: Spot) -> Bool {
  0 <= at < @layers.size and any inner in 0..at {
    any outer in at + 1..@layers.size {
      @meet(inner, at, spot.cell)
        and @meet(at, outer, spot.cell)
        and faces_green(@layers[inner], @layers[outer], spot)
    }
  }
}

// The spot shows on the taker, and touches green cloth that shows on this animal's layer `from`.
pub spec fn Figure.presses_green_on(
  self,
  from: Int,
  taker: Figure,
  touches: [Touch],
  spot: Spot,
) -> Bool {
  spot.side == :outside
    and (any onto, layer in taker.layers {
      layer.thing == spot.thing and taker.shows(onto, spot.cell)
    })
    and any touch in touches {
      touch.here == spot.cell
        and @shows(from, touch.there)
        and @layers[from].can_print(:outside, touch.there)
    }
}

fn Figure.cover(self, at: Int) -> Shape {
  require 0 <= at < @layers.size
  claim every cell: Cell { result.has(cell) == @covers(at, cell) }

  cut = @layers[at].cut
  if @is_open { cut.fabric.minus(cut.front) } else { cut.fabric }
}

// The part of `area` that no layer in `from..to` covers.
fn Figure.uncovered(self, area: Shape, from: Int, to: Int) -> Shape {
  require 0 <= from <= to <= @layers.size
  claim every cell: Cell {
    result.has(cell) == (area.has(cell) and every at in from..to { not @covers(at, cell) })
  }

  if area.is_empty() { return area }
  area.minus_all(List.filled_by(to - from, n => @cover(from + n)))
}

// The part of a layer that the air, the eye and the relatives can reach.
pub fn Figure.showing(self, at: Int) -> Shape {
  require 0 <= at < @layers.size
  claim every cell: Cell { result.has(cell) == @shows(at, cell) }

  @uncovered(@cover(at), at + 1, @layers.size)
}

// Whether any of its cloth could print on a relative.
pub fn Figure.shows_green(self) -> Bool {
  claim result or every at, layer in @layers {
    every cell: Cell { not (@shows(at, cell) and layer.can_print(:outside, cell)) }
  }

  for at, layer in @layers {
    if not layer.ink_in(@showing(at), :outside).is_empty() { return true }
  }

  false
}

// What two layers of one outfit print on each other in `area`: inward, and then outward.
fn Figure.rub_pair(self, inner: Int, outer: Int, area: Shape) -> (Print, Print) {
  require 0 <= inner < outer < @layers.size
  claim result.0.side == :outside and result.1.side == :lining
  claim (result.0.from, result.0.onto) == (@layers[outer].thing, @layers[inner].thing)
  claim (result.1.from, result.1.onto) == (@layers[inner].thing, @layers[outer].thing)
  claim every cell: Cell {
    is_touching = area.has(cell) and @meet(inner, outer, cell)
    result.0.shape.has(cell) == (is_touching and @layers[outer].can_print(:lining, cell))
      and result.1.shape.has(cell) == (is_touching and @layers[inner].can_print(:outside, cell))
  }

  (under, over) = (@layers[inner], @layers[outer])
  touching = @uncovered(area.within(@cover(inner)).within(@cover(outer)), inner + 1, outer)
  (inward, outward) = (over.ink_in(touching, :lining), under.ink_in(touching, :outside))
  (
    Print { from: over.thing, onto: under.thing, side: :outside, shape: inward },
    Print { from: under.thing, onto: over.thing, side: :lining, shape: outward },
  )
}

// What prints when the layers under `seam` have just met those from `seam` outward, in `area`. That
// happens when a garment is put on, and when one is pulled out from between two others.
pub fn Figure.rub(self, seam: Int, area: Shape) -> List<Print> {
  require 0 <= seam <= @layers.size
  claim every print in result { @rubs_off(seam, area, print) }
  claim every spot: Spot {
    if @rubs_green_on(seam, area, spot) { spot.is_in(result) }
  }

  var prints = List<Print>()
  for inner in 0..seam {
    invariant every spot: Spot {
      every done in 0..inner {
        every outer in seam..@layers.size {
          if area.has(spot.cell) and @meets_green(done, outer, spot) { spot.is_in(prints) }
        }
      }
    }

    for outer in seam..@layers.size {
      (inward, outward) = @rub_pair(inner, outer, area)
      prints.extend([inward, outward])
    }
  }

  prints
}

// What one layer of `giver` prints on each of this animal's layers, when the two are pressed
// together.
pub fn Figure.pressed_by(self, giver: Figure, from: Int, touches: [Touch]) -> List<Print> {
  require 0 <= from < giver.layers.size
  claim result.size == @layers.size
  claim every spot: Spot {
    if giver.presses_green_on(from, self, touches, spot) { spot.is_in(result) }
  }

  claim every print in result { giver.presses_on(self, touches, print) }
  claim every at, print in result {
    (print.from, print.onto) == (giver.layers[from].thing, @layers[at].thing)
  }

  claim every at, print in result {
    every cell: Cell {
      is_inked = any touch in touches {
        touch.here == cell
          and giver.shows(from, touch.there)
          and giver.layers[from].can_print(:outside, touch.there)
      }

      print.shape.has(cell) == (is_inked and @shows(at, cell))
    }
  }

  cloth = giver.layers[from]
  ink = carry(cloth.ink_in(giver.showing(from), :outside), touches)
  List.filled_by(@layers.size, at => {
    shape = @uncovered(ink.within(@cover(at)), at + 1, @layers.size)
    Print { from: cloth.thing, onto: @layers[at].thing, side: :outside, shape }
  })
}

// The cells here that touch `ink` there.
fn carry(ink: Shape, touches: [Touch]) -> Shape {
  claim every cell: Cell {
    result.has(cell) == any touch in touches { touch.here == cell and ink.has(touch.there) }
  }

  if ink.is_empty() { return ink }
  Shape.of(touches.filter(touch => ink.has(touch.there)).map(touch => touch.here))
}

// Whatever lies under a bracelet, or under a thread of lace, is safe from any relative.
pub proof fn covered_is_safe(
  figure: Figure,
  giver: Figure,
  from: Int,
  touches: [Touch],
  under: Int,
  shield: Int,
  cell: Cell,
) {
  require 0 <= from < giver.layers.size and 0 <= under < shield and figure.covers(shield, cell)
  claim not figure.pressed_by(giver, from, touches)[under].shape.has(cell)
}

pub fn Figure.silhouette(self) -> Shape {
  claim every cell: Cell {
    result.has(cell) == any at in 0..@layers.size { @covers(at, cell) }
  }

  var covered = Shape.empty()
  for at in 0..@layers.size { covered = covered.plus(@cover(at)) }
  covered
}

pub fn Figure.has(self, thing: Thing) -> Bool { @layers.any(layer => layer.thing == thing) }

// Once a layer is pulled out, whatever it shielded meets the green cloth.
pub proof fn pulling_out_unshields(dressed: Figure, rest: Figure, at: Int, spot: Spot) {
  require dressed.shields(at, spot) and rest.is_open == dressed.is_open
  require rest.layers.size == dressed.layers.size - 1
  require every i in 0..at { identical(rest.layers[i], dressed.layers[i]) }
  require every i in at + 1..dressed.layers.size {
    identical(rest.layers[i - 1], dressed.layers[i])
  }

  claim rest.rubs_green_on(at, dressed.layers[at].cut.fabric, spot)
}
