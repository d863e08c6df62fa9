// The whole family and their wardrobe: who wears what, and every mark with the contact that made
// it.
import ../geometry/sheet { Part }
import ../patterns/patterns
import ./cast { Animal, Garment, Thing, thing_count }
import ./figure { Figure, Print, Spot, faces_green, pulling_out_unshields }
import ./grudges { Grudge, direction }
import ./layer { Layer, keeps_blue }
import ./mark { Deed, Mark, Pulled, Scene, contact, is_pressed }
import ./pose { Cutout, cutout }
import ./shape { Cell, Shape }
import ./stain { has_aired }

part airing, dressing, sneezing

pub data Worn { garment: Garment, by: Animal }

// There's a layer for each thing. `worn` is in the order that the clothes went on.
pub type Family {
  layers: List<Layer>,
  pub readonly worn: List<Worn>,
  pub readonly marks: List<Mark>,
}
  claim @layers.size == thing_count
  claim every i, layer in @layers { layer.thing.index() == i }
  // A garment is only ever in one place.
  claim every later in 0..@worn.size {
    every earlier in 0..later { @worn[earlier].garment != @worn[later].garment }
  }
  // A mark's number leads to its own replay.
  claim every i, mark in @marks { mark.number == i }
  claim every i, layer in @layers { is_on_record(layer, i, @marks) }
  // Nothing that anyone does takes any blue away, or changes the story of a mark.
  claim every method { keeps_history(old self, self) }
  // Only air turns dye blue, and only the vat adds any that isn't a mark.
  claim every pub method except [air, sneeze] { only_adds_dye(old self, self) }
  claim every method except [dunk] { has_no_new_dips(old self, self) }

pub spec fn keeps_history(was: Family, now: Family) -> Bool {
  now.marks.size >= was.marks.size
    and every i in 0..was.marks.size { identical(now.marks[i], was.marks[i]) }
    and every i in 0..thing_count { keeps_blue(was.layers[i], now.layers[i]) }
}

spec fn has_no_new_dips(was: Family, now: Family) -> Bool {
  every i, layer in now.layers {
    every n in was.layers[i].stains.size..layer.stains.size { layer.stains[n].source != :dip }
  }
}

// The spot has a new, green mark, unless it's on the bracelets.
spec fn takes_dye(was: Family, now: Family, spot: Spot) -> Bool {
  stains = now.layer(spot.thing).stains
  spot.thing.material() == :brass or any n in was.layer(spot.thing).stains.size..stains.size {
    stains[n].is_on(spot.side) and stains[n].is_green(spot.cell)
  }
}

// The dye that was there before hasn't aired at all.
spec fn only_adds_dye(was: Family, now: Family) -> Bool {
  every i, layer in was.layers {
    now.layers[i].stains.size >= layer.stains.size
      and every n, stain in layer.stains { identical(now.layers[i].stains[n], stain) }
  }
}

// Any dye that didn't come from the vat has a contact to replay, with just its shape and place.
spec fn is_on_record(layer: Layer, index: Int, marks: [Mark]) -> Bool {
  every stain in layer.stains {
    if stain.source is :mark(number, side) {
      0 <= number < marks.size
        and marks[number].print.onto.index() == index
        and marks[number].print.side == side
        and every cell: Cell {
          stain.shape.has(cell)
            == (marks[number].print.shape.has(cell) and layer.cut.fabric.has(cell))
        }
    }
  }
}

pub fn Family.new() -> Family {
  layers = List.filled_by(thing_count, index => patterns.cut_out(Thing.at(index)))
  Family { layers, worn: [], marks: [] }
}

pub fn Family.layer(self, thing: Thing) -> Layer {
  claim result.thing == thing

  @layers[thing.index()]
}

pub fn Family.stain_count(self) -> Int { @layers.sum(layer => layer.stains.size) }

pub fn Family.wearer(self, garment: Garment) -> Animal? {
  claim every animal: Animal {
    (result == animal) == @worn.has(Worn { garment, by: animal })
  }

  @worn.first_where(worn => worn.garment == garment)?.by
}

// What an animal has on, from the inside out.
pub fn Family.outfit(self, animal: Animal) -> List<Garment> {
  @worn.filter(worn => worn.by == animal).map(worn => worn.garment)
}

pub fn Family.figure(self, animal: Animal) -> Figure {
  claim result.animal == animal and not result.is_open
  claim result.layers.size == 1 + @outfit(animal).size and result.layers[0].thing == :fur(animal)
  claim every i, garment in @outfit(animal) { result.layers[i + 1].thing == :garment(garment) }
  claim every layer in result.layers { identical(layer, @layer(layer.thing)) }

  clothes = @outfit(animal).map(garment => @layer(:garment(garment)))
  Figure { animal, layers: [@layer(:fur(animal))] + clothes }
}

// In the grudge's poses, the spot touches green cloth that shows on the giver.
spec fn is_due(grudge: Grudge, giver: Figure, taker: Figure, spot: Spot) -> Bool {
  any from in 0..giver.layers.size {
    giver.presses_green_on(from, taker, contact(grudge, giver, taker), spot)
  }
}

// The antic brings the spot against green cloth, on the other animal or past an open coat.
spec fn meets_green_in(grudge: Grudge, actor: Figure, target: Figure, spot: Spot) -> Bool {
  is_due(grudge, actor, target, spot)
    or is_due(grudge, target, actor, spot)
    or actor.is_unshielded(spot)
}

// An antic makes contact. A hugger's coat takes its marks at once too, as they can't be seen until
// it has fallen shut.
pub fn Family.collide(edit self, grudge: Grudge) {
  spec one = Figure { ..(old self).figure(grudge.actor), is_open: grudge.move == :hug }
  spec other = (old self).figure(grudge.target)
  claim every spot: Spot {
    if meets_green_in(grudge, one, other, spot) { takes_dye(old self, self, spot) }
  }

  claim every n in old @marks.size..@marks.size {
    @marks[n].scene.deed == :antic(grudge)
      or (@marks[n].scene.deed == :coat_shut and grudge.move == :hug)
  }

  claim identical(@worn, old @worn)

  @squeeze(grudge)
  if grudge.move == :hug { @shut_coats(grudge.actor) }
}

fn Family.shut_coats(edit self, animal: Animal) {
  spec wearer = (old self).figure(animal)
  claim every spot: Spot {
    every at in 0..wearer.layers.size {
      if wearer.shuts_on_green(at, spot) { takes_dye(old self, self, spot) }
    }
  }

  claim every n in old @marks.size..@marks.size { @marks[n].scene.deed == :coat_shut }
  claim identical(@worn, old @worn) and only_adds_dye(old self, self)

  figure = @figure(animal)
  @stamp(figure.rub_onto_coats(), Scene { deed: :coat_shut, figures: [figure] })
}

// Two animals meet, and each prints on the other.
fn Family.squeeze(edit self, grudge: Grudge) {
  spec one = Figure { ..(old self).figure(grudge.actor), is_open: grudge.move == :hug }
  spec other = (old self).figure(grudge.target)
  claim every spot: Spot {
    if meets_green_in(grudge, one, other, spot) { takes_dye(old self, self, spot) }
  }

  claim every n in old @marks.size..@marks.size { @marks[n].scene.deed == :antic(grudge) }
  claim identical(@worn, old @worn) and only_adds_dye(old self, self)

  actor = Figure { ..@figure(grudge.actor), is_open: grudge.move == :hug }
  target = @figure(grudge.target)
  prints = press(grudge, actor, target) + press(grudge, target, actor) + actor.rub_past_coats()
  @stamp(prints, Scene { deed: :antic(grudge), figures: [target, actor] })
}

fn press(grudge: Grudge, giver: Figure, taker: Figure) -> List<Print> {
  claim every print in result { is_pressed(grudge, giver, taker, print) }
  claim every spot: Spot {
    if is_due(grudge, giver, taker, spot) { spot.is_in(result) }
  }

  if not giver.shows_green() { return [] }
  touches = posed(taker, grudge).touches(posed(giver, grudge))
  var prints = List<Print>()
  for from in 0..giver.layers.size {
    invariant every spot: Spot {
      every done in 0..from {
        if giver.presses_green_on(done, taker, touches, spot) { spot.is_in(prints) }
      }
    }

    prints.append(taker.pressed_by(giver, from, touches))
  }

  prints
}

fn posed(figure: Figure, grudge: Grudge) -> Cutout { cutout(figure, grudge.pose(figure.animal)) }

// Everyone in the scene is dressed and dyed just as they are now.
spec fn Family.is_happening(self, scene: Scene) -> Bool {
  (if scene.pulled is some(pulled) { identical(pulled.layer, @layer(pulled.layer.thing)) })
    and every figure in scene.figures { identical(figure.layers, @figure(figure.animal).layers) }
}

fn Family.stamp(edit self, prints: [Print], take scene: Scene) {
  proved require @is_happening(scene)
  proved require every print in prints { scene.explains(print) }
  claim identical(@worn, old @worn) and only_adds_dye(old self, self)
  claim every n in old @marks.size..@marks.size { @marks[n].scene.deed == scene.deed }
  claim every spot: Spot {
    if spot.is_in(prints) and @layer(spot.thing).cut.fabric.has(spot.cell) {
      takes_dye(old self, self, spot)
    }
  }

  shared = Frozen.of(scene)
  for at, print in prints {
    invariant every spot: Spot {
      if spot.is_in(prints[..at]) and @layer(spot.thing).cut.fabric.has(spot.cell) {
        takes_dye(old self, self, spot)
      }
    }

    if print.shape.is_empty() or print.onto.material() == :brass { continue }
    @record(Mark(@marks.size, print, shared))
  }
}

fn Family.record(edit self, take mark: Mark) {
  proved require mark.number == @marks.size

  @layers[mark.print.onto.index()].dye(mark.print.shape, :mark(@marks.size, mark.print.side))
  @marks.push(mark)
}
