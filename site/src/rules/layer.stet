// One animal's fur or one garment, with all the dye that it has ever taken.
import ./cast { Thing }
import ./shape { Cell, Shape }
import ./stain { Side, Source, Stain, has_aired, is_same_or_bluer, seconds_to_blue }

// Lace is simply a fabric with cells missing. `front` is the part of a coat that flies open in a
// hug.
pub data Cut { fabric: Shape, front: Shape }

// The stains are frozen, since every scene that a layer is in has a copy. `damp` saves looking
// through them for green where there's none.
pub type Layer {
  pub readonly thing: Thing,
  pub readonly cut: Cut,
  pub readonly stains: Frozen<List<Stain>>,
  pub readonly damp: Shape,
}
  claim every stain in @stains {
    every cell: Cell {
      if stain.is_green(cell) { @damp.has(cell) }
    }
  }
  // Bracelets never take any dye.
  claim if @thing.material() == :brass { @stains.is_empty() }
  // There's no dye off the fabric, so none in the holes of lace.
  claim every stain in @stains {
    every cell: Cell {
      if stain.shape.has(cell) { @cut.fabric.has(cell) }
    }
  }
  claim every method { keeps_blue(old self, self) }

// Blue is there for good: no stain is removed or moved, and none of it goes back to green.
pub spec fn keeps_blue(was: Layer, now: Layer) -> Bool {
  now.thing == was.thing
    and identical(now.cut, was.cut)
    and now.stains.size >= was.stains.size
    and every i in 0..was.stains.size { is_same_or_bluer(was.stains[i], now.stains[i]) }
}

pub fn Layer.new(thing: Thing, cut: Cut) -> Layer {
  Layer { thing, cut, stains: Frozen.of(List<Stain>()), damp: Shape.empty() }
}

// How many coats of blue show at a cell. The more there are, the deeper it's drawn.
pub fn Layer.shade(self, side: Side, cell: Cell) -> Int {
  @stains.count(stain => stain.is_on(side) and stain.is_blue(cell))
}

// Each shape of blue on a side, and how many coats have it. Dips and hugs repeat their shapes.
pub fn Layer.blue_coats(self, side: Side) -> List<(Shape, Int)> {
  var coats = List<(Shape, Int)>()
  for stain in @stains {
    if not stain.is_on(side) { continue }
    blue = stain.blue()
    if coats.find_where(other => other.0 == blue) is some(at) {
      coats[at].1 += 1
    } else if not blue.is_empty() {
      coats.push((blue, 1))
    }
  }

  coats
}

pub fn Layer.is_wet(self) -> Bool { @stains.any(stain => stain.is_wet()) }

// The newest stains are the likeliest to be green.
fn Layer.is_green_in(self, area: Shape) -> Bool {
  @damp.meets(area) and @stains.last_where(stain => stain.is_green_in(area)) is not none
}

// How much more air the greenest part needs.
pub fn Layer.seconds_left(self) -> Int { @stains.map(stain => stain.seconds_left()).max() else 0 }

// This is rounded up, so that the smallest speck counts.
pub fn Layer.percent_dyed(self) -> Int {
  var dyed = Shape.empty()
  for stain in @stains { dyed = dyed.plus(stain.shape) }
  (100 * dyed.cells().size).ceil_div(@cut.fabric.cells().size)
}

// Only green cloth can print.
pub fn Layer.can_print(self, side: Side, cell: Cell) -> Bool {
  @thing.material() == :cloth and @stains.any(stain => stain.is_on(side) and stain.is_green(cell))
}

// All that would print on something that touched this side.
pub fn Layer.ink(self, side: Side) -> Shape {
  claim every cell: Cell { result.has(cell) == @can_print(side, cell) }

  @ink_in(@cut.fabric, side)
}

pub fn Layer.ink_in(self, area: Shape, side: Side) -> Shape {
  claim every cell: Cell {
    result.has(cell) == (area.has(cell) and @can_print(side, cell))
  }

  var ink = Shape.empty()
  if @thing.material() != :cloth or not @damp.meets(area) { return ink }
  for at, stain in @stains {
    invariant every cell: Cell {
      if area.has(cell) {
        ink.has(cell) == any n in 0..at { @stains[n].is_on(side) and @stains[n].is_green(cell) }
      }
    }

    if stain.is_on(side) and stain.is_green_in(area) { ink = ink.plus(stain.green()) }
  }

  ink.within(area)
}

// Puts fresh, green dye on the fabric that lies in `area`.
pub fn Layer.dye(edit self, area: Shape, source: Source) {
  claim @stains.size <= old @stains.size + 1
  claim every i in old @stains.size..@stains.size { @stains[i].source == source }
  claim every cell: Cell {
    (@stains.size > old @stains.size and @stains[old @stains.size].is_green(cell))
      == (area.has(cell) and @cut.fabric.has(cell) and @thing.material() != :brass)
  }

  shape = area.within(@cut.fabric)
  if @thing.material() == :brass or shape.is_empty() { return }
  @stains = Frozen.of(copy @stains.value + [Stain(shape, source)])
  @damp = @damp.plus(shape)
}

// Gives the `exposed` cells one second of air.
pub fn Layer.air(edit self, exposed: Shape) {
  claim @stains.size == old @stains.size

  // Hidden cloth stays as it was.
  claim every i, stain in old @stains {
    every cell: Cell {
      has_aired(stain, @stains[i], cell, if exposed.has(cell) { 1 } else { 0 })
    }
  }

  if not @is_green_in(exposed) { return }
  @stains = Frozen.of(@stains.map(stain => stain.aired(exposed)))
  if not @is_green_in(exposed) { @damp = @damp.minus(exposed) }
}

// Gives the `exposed` cells all the air that dye ever needs.
pub fn Layer.air_fully(edit self, exposed: Shape) {
  claim @stains.size == old @stains.size
  claim every stain in @stains {
    every cell: Cell {
      if exposed.has(cell) { not stain.is_green(cell) }
    }
  }

  claim every i, stain in old @stains {
    every cell: Cell { exposed.has(cell) or has_aired(stain, @stains[i], cell, 0) }
  }

  for seconds in 0..seconds_to_blue {
    invariant every stain in @stains {
      every cell: Cell {
        if exposed.has(cell) { not stain.is_green_after(seconds_to_blue - seconds, cell) }
      }
    }

    @air(exposed)
  }
}

// Another dip and airing always deepens the shade, whatever has happened to the cloth before.
pub proof fn another_dip_deepens(
  was: Layer,
  dipped: Shape,
  exposed: Shape,
  side: Side,
  cell: Cell,
) {
  require was.thing.material() == :cloth and was.cut.fabric.has(cell)
  require dipped.has(cell) and exposed.has(cell)
  claim dipped_and_aired(was, dipped, exposed).shade(side, cell) > was.shade(side, cell)

  now = dipped_and_aired(was, dipped, exposed)
  prove now.stains.size == was.stains.size + 1 and keeps_blue(was, now)
  prove now.stains[was.stains.size].is_on(side) and now.stains[was.stains.size].is_blue(cell)
  prove now.stains[..was.stains.size].count(stain => stain.is_on(side) and stain.is_blue(cell))
    >= was.shade(side, cell)
}

fn dipped_and_aired(take layer: Layer, dipped: Shape, exposed: Shape) -> Layer {
  layer.dye(dipped, :dip)
  layer.air_fully(exposed)
  layer
}
