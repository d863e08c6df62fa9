// What the air reaches, and what stays hidden from it.
part of family

// Some garment that went on the same animal later has cloth at this cell.
spec fn Family.hides(self, thing: Thing, cell: Cell) -> Bool {
  any later, over in @worn {
    @layer(:garment(over.garment)).cut.fabric.has(cell)
      and (thing == :fur(over.by) or any earlier in 0..later {
        thing == :garment(@worn[earlier].garment) and @worn[earlier].by == over.by
      })
  }
}

// What's hidden stays just as green as it was, and all the rest is a second nearer to blue.
spec fn Family.airs_to(self, thing: Thing, now: Layer) -> Bool {
  was = @layer(thing)
  now.stains.size == was.stains.size and every i, stain in was.stains {
    every cell: Cell {
      has_aired(stain, now.stains[i], cell, if @hides(thing, cell) { 0 } else { 1 })
    }
  }
}

// Gives everything that isn't hidden one second of air.
pub fn Family.air(edit self) {
  claim every thing: Thing { (old self).airs_to(thing, @layer(thing)) }
  claim identical(@worn, old @worn) and @marks.size == old @marks.size

  for index in 0..thing_count {
    invariant every i in index..thing_count { identical(@layers[i], (old @layers)[i]) }
    invariant every i in 0..index { (old self).airs_to(Thing.at(i), @layers[i]) }

    prove every cell: Cell {
      @hides(Thing.at(index), cell) == (old self).hides(Thing.at(index), cell)
    }

    @air_one(Thing.at(index))
    prove (old self).airs_to(Thing.at(index), @layers[index])
  }
}

fn Family.air_one(edit self, thing: Thing) {
  claim (old self).airs_to(thing, @layer(thing))
  claim every i in 0..thing_count {
    i == thing.index() or identical(@layers[i], (old @layers)[i])
  }

  claim identical(@worn, old @worn) and @marks.size == old @marks.size

  damp = @layer(thing).damp
  if damp.is_empty() { return }
  exposed = @exposed(thing, damp)
  if not exposed.is_empty() { @layers[thing.index()].air(exposed) }
}

// As much of an area of a thing as no other layer hides.
fn Family.exposed(self, thing: Thing, area: Shape) -> Shape {
  claim every cell: Cell {
    result.has(cell) == (area.has(cell) and not @hides(thing, cell))
  }

  (owner, first_over) = match thing {
    :fur(animal) => (animal, 0)
    :garment(garment) => {
      at = @worn.find_where(worn => worn.garment == garment) else return area
      (@worn[at].by, at + 1)
    }
  }

  over = @worn[first_over..].filter(worn => worn.by == owner)
  area.minus_all(over.map(worn => @layer(:garment(worn.garment)).cut.fabric))
}
