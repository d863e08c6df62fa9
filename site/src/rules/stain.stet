// One helping of indigo, from one dip or one contact, and how the air turns it from green to blue.
import ./shape { Cell, Shape }

// The seconds of air that fresh dye needs.
pub const seconds_to_blue = 12

pub type Side = outside | lining

// A dip soaks right through. A mark lies on the side that was touched, and `contact` is its number
// in the family's record of who did what.
pub type Source = dip | mark(contact: Int, side: Side)

// `wet[n]` holds the cells that would still be green after n more seconds of air.
pub type Stain { pub readonly shape: Shape, pub readonly source: Source, wet: Frozen<List<Shape>> }
  claim @wet.size <= seconds_to_blue
  claim every cell: Cell {
    if @is_green(cell) { @shape.has(cell) }
  }
  claim every n in 1..@wet.size {
    every cell: Cell {
      if @wet[n].has(cell) { @wet[n - 1].has(cell) and @wet[0].has(cell) }
    }
  }

pub fn Stain.new(shape: Shape, source: Source) -> Stain {
  claim identical(result.shape, shape) and result.source == source
  claim every cell: Cell {
    every seconds: Int {
      result.is_green_after(seconds, cell) == (shape.has(cell) and 0 <= seconds < 12)
    }
  }

  Stain { shape, source, wet: Frozen.of(List.filled(seconds_to_blue, shape)) }
}

pub fn Stain.is_green_after(self, seconds: Int, cell: Cell) -> Bool {
  0 <= seconds < @wet.size and @wet[seconds].has(cell)
}

pub fn Stain.is_green(self, cell: Cell) -> Bool { @is_green_after(0, cell) }
pub fn Stain.is_blue(self, cell: Cell) -> Bool { @shape.has(cell) and not @is_green(cell) }

pub fn Stain.is_wet(self) -> Bool { @wet.first() is some(green) and not green.is_empty() }

pub fn Stain.is_green_in(self, area: Shape) -> Bool {
  claim result or every cell: Cell { not (area.has(cell) and @is_green(cell)) }

  @wet.first() is some(green) and green.meets(area)
}

pub fn Stain.seconds_left(self) -> Int { @wet.count(green => not green.is_empty()) }

pub fn Stain.is_on(self, side: Side) -> Bool {
  match @source {
    :dip => true
    :mark(_, touched) => touched == side
  }
}

pub fn Stain.green(self) -> Shape {
  claim every cell: Cell { result.has(cell) == @is_green(cell) }

  @wet.first() else Shape.empty()
}

pub fn Stain.blue(self) -> Shape {
  if @wet.first() is some(green) { @shape.minus(green) } else { @shape }
}

// The stain after one second in which the air reaches only the `exposed` cells.
pub fn Stain.aired(self, exposed: Shape) -> Stain {
  claim is_same_or_bluer(self, result)
  claim every cell: Cell {
    every seconds in 0..seconds_to_blue {
      result.is_green_after(seconds, cell)
        == (@is_green_after(seconds, cell)
          and (not exposed.has(cell) or @is_green_after(seconds + 1, cell)))
    }
  }

  // A hidden stain keeps its shapes, so that it shares them with every mark's scene that it's in.
  if not @is_green_in(exposed) { return self }

  // If it's all in the air, it needs no new shapes either.
  if @wet[0].is_inside(exposed) { return Stain { ..self, wet: Frozen.of(@wet[1..].list()) } }

  var wet = List.filled_by(@wet.size, n => {
    greener = @wet.get(n + 1) else Shape.empty()
    if @wet[n] == greener { greener } else { greener.plus(@wet[n].minus(exposed)) }
  })

  if wet.last() is some(last) and last.is_empty() { _ = wet.pop() }
  Stain { shape: @shape, source: @source, wet: Frozen.of(wet) }
}

// The stain hasn't moved, and whatever of it was blue still is.
pub spec fn is_same_or_bluer(was: Stain, now: Stain) -> Bool {
  identical(now.shape, was.shape) and now.source == was.source and every cell: Cell {
    if was.is_blue(cell) { now.is_blue(cell) }
  }
}

// At this cell, the stain is exactly this many seconds nearer to blue.
pub spec fn has_aired(was: Stain, now: Stain, cell: Cell, seconds: Int) -> Bool {
  require 0 <= seconds <= seconds_to_blue

  every n in 0..seconds_to_blue {
    now.is_green_after(n, cell) == was.is_green_after(n + seconds, cell)
  }
}

// A part of a stain that has all had the same amount of air. It's blue if no seconds are left.
pub data Patch { shape: Shape, seconds_left: Int }

// Splits the stain up by color, with the bluest part first.
pub fn Stain.patches(self) -> List<Patch> {
  var patches = List<Patch>(), rest = @shape
  for seconds_left, greener in @wet {
    if greener != rest {
      patches.push(Patch { shape: rest.minus(greener), seconds_left })
    }

    rest = greener
  }

  patches.push(Patch { shape: rest, seconds_left: @wet.size })
  patches.filter(patch => not patch.shape.is_empty())
}
