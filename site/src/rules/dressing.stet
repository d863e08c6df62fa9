// Dunking clothes, putting them on and taking them off.
part of family

pub fn Family.dunk(edit self, garment: Garment, area: Shape) {
  claim @worn == (old @worn).filter(worn => worn.garment != garment)
  claim every cell: Cell {
    (was, now) = ((old self).layer(:garment(garment)), @layer(:garment(garment)))
    is_dipped = any n in was.stains.size..now.stains.size {
      now.stains[n].source == :dip and now.stains[n].is_green(cell)
    }

    is_dipped == (area.has(cell) and was.cut.fabric.has(cell) and garment != :bracelets)
  }

  @take_off(garment)
  @layers[Thing.garment(garment).index()].dye(area, :dip)
}

// If the garment went on over what now shows, the spot would meet green cloth.
spec fn Family.would_rub(self, garment: Garment, animal: Animal, spot: Spot) -> Bool {
  (wearer, cloth) = (@figure(animal), @layer(:garment(garment)))
  cloth.cut.fabric.has(spot.cell) and any at, under in wearer.layers {
    wearer.shows(at, spot.cell) and faces_green(under, cloth, spot)
  }
}

// A garment goes on over everything else.
pub fn Family.put_on(edit self, garment: Garment, animal: Animal) {
  claim @worn
    == (old @worn).filter(worn => worn.garment != garment) + [Worn { garment, by: animal }]
  claim every n in old @marks.size..@marks.size {
    @marks[n].scene.deed == :put_on(garment) or @marks[n].scene.deed == :pulled_out(garment)
  }

  claim every spot: Spot {
    if (old self).wearer(garment) is none and (old self).would_rub(garment, animal, spot) {
      takes_dye(old self, self, spot)
    }
  }

  @take_off(garment)
  @wear(garment, animal, :put_on(garment))
}

fn Family.wear(edit self, garment: Garment, animal: Animal, deed: Deed) {
  proved require deed is :put_on(named) | :blown_on(named, _) and named == garment
  proved require every worn in @worn { worn.garment != garment }
  claim @worn == old @worn + [Worn { garment, by: animal }]
  claim only_adds_dye(old self, self)
  claim every n in old @marks.size..@marks.size { @marks[n].scene.deed == deed }
  claim every spot: Spot {
    if (old self).would_rub(garment, animal, spot) { takes_dye(old self, self, spot) }
  }

  spec bare = @figure(animal)
  @worn.push(Worn { garment, by: animal })
  figure = @figure(animal)
  prove figure.layers.size == bare.layers.size + 1
  prove every at, layer in bare.layers { identical(figure.layers[at], layer) }
  prove identical(figure.layers[bare.layers.size], @layer(:garment(garment)))
  prove every spot: Spot {
    if (old self).would_rub(garment, animal, spot) {
      figure.rubs_green_on(figure.layers.size - 1, @layer(:garment(garment)).cut.fabric, spot)
    }
  }

  prints = figure.rub(figure.layers.size - 1, @layer(:garment(garment)).cut.fabric)
  @stamp(prints, Scene { deed, figures: [figure] })
}

// The layers that the garment kept apart now meet.
pub fn Family.take_off(edit self, garment: Garment) {
  claim @worn == (old @worn).filter(worn => worn.garment != garment)
  claim every n in old @marks.size..@marks.size { @marks[n].scene.deed == :pulled_out(garment) }
  claim if (old self).wearer(garment) is some(owner) and (old self).figure(owner) returns wearer {
    every at, layer in wearer.layers {
      every spot: Spot {
        if layer.thing == :garment(garment) and wearer.shields(at, spot) {
          takes_dye(old self, self, spot)
        }
      }
    }
  }

  animal = @wearer(garment) else return
  depth = @outfit(animal).find(garment) else panic("a garment isn't in its wearer's outfit")
  spec clothes = @outfit(animal)
  @worn.retain(worn => worn.garment != garment)
  proof leaves_outfit(old @worn, garment, animal)
  proof leaves_one_gap(clothes, garment, depth)
  figure = @figure(animal)
  pulled = @layer(:garment(garment))
  proof if (old self).figure(animal) returns dressed {
    prove figure.layers.size == dressed.layers.size - 1
    prove every i, layer in figure.layers {
      identical(layer, dressed.layers[if i <= depth { i } else { i + 1 }])
    }

    prove every spot: Spot {
      if dressed.shields(depth + 1, spot) {
        figure.rubs_green_on(depth + 1, pulled.cut.fabric, spot)
      }
    } by {
      pulling_out_unshields(dressed, figure, depth + 1, spot)
    }
  }

  prove every spot: Spot {
    if figure.rubs_green_on(depth + 1, pulled.cut.fabric, spot) {
      @layer(spot.thing).cut.fabric.has(spot.cell)
    }
  }

  prints = figure.rub(depth + 1, pulled.cut.fabric)
  @stamp(prints, Scene {
    deed: :pulled_out(garment),
    figures: [figure],
    pulled: Pulled { layer: pulled, seam: depth + 1 },
  })
}

// A garment goes back to its place in the order, which is just before `next`, or last if that isn't
// worn. It meets the layers on both sides of it, and they don't move.
pub fn Family.put_back(edit self, garment: Garment, animal: Animal, next: Garment?) {
  spec others = (old @worn).filter(worn => worn.garment != garment)
  spec place = others.find_where(worn => worn.garment == next) else others.size
  claim @worn == others[..place] + [Worn { garment, by: animal }] + others[place..]
  claim every n in old @marks.size..@marks.size {
    @marks[n].scene.deed == :put_back(garment) or @marks[n].scene.deed == :pulled_out(garment)
  }

  claim every spot: Spot {
    if (old self).wearer(garment) is none
        and Family { ..old self, worn: @worn }.figure(animal).lies_on_green(garment, spot) {
      takes_dye(old self, self, spot)
    }
  }

  @take_off(garment)
  at = @worn.find_where(worn => worn.garment == next) else @worn.size
  @worn.insert(at, Worn { garment, by: animal })
  @rub_both_sides(garment, animal)
}

fn Family.rub_both_sides(edit self, garment: Garment, animal: Animal) {
  claim identical(@worn, old @worn) and only_adds_dye(old self, self)
  claim every n in old @marks.size..@marks.size { @marks[n].scene.deed == :put_back(garment) }
  claim every spot: Spot {
    if (old self).figure(animal).lies_on_green(garment, spot) { takes_dye(old self, self, spot) }
  }

  figure = @figure(animal)
  at = 1 + (@outfit(animal).find(garment) else panic("a garment isn't in its wearer's outfit"))
  fabric = figure.layers[at].cut.fabric
  prints = figure.rub(at, fabric) + figure.rub(at + 1, fabric)
  @stamp(prints, Scene { deed: :put_back(garment), figures: [figure] })
}

// Everyone starts with their outermost layer, so nothing new touches.
pub fn Family.undress(edit self) {
  claim @worn.is_empty() and identical(self, Family { ..old self, worn: @worn })

  @worn.clear()
}

proof fn leaves_outfit(all: [Worn], garment: Garment, animal: Animal) {
  claim all
      .filter(worn => worn.garment != garment)
      .filter(worn => worn.by == animal)
      .map(worn => worn.garment)
    == all
      .filter(worn => worn.by == animal)
      .map(worn => worn.garment)
      .filter(other => other != garment)

  if all.size > 0 { leaves_outfit(all[..all.size - 1], garment, animal) }
}

proof fn leaves_one_gap(clothes: [Garment], garment: Garment, depth: Int) {
  require 0 <= depth < clothes.size
  require every i, other in clothes { (other == garment) == (i == depth) }
  claim clothes.filter(other => other != garment) == clothes.without(depth)

  if depth < clothes.size - 1 { leaves_one_gap(clothes[..clothes.size - 1], garment, depth) }
}
