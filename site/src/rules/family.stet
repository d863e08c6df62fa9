// The whole family and their wardrobe: who wears what, and every mark with the contact that made
// it.
import ../geometry/sheet { Part }
import ../patterns/patterns
import ./cast { Animal, Garment, Thing, thing_count }
import ./figure { Figure, Print, Spot, faces_green, pulling_out_unshields }
import ./grudges { Grudge, direction }
import ./layer { Layer, keeps_blue }
import ./mark { Deed, Mark, Scene, contact, is_pressed }
import ./pose { Cutout, cutout }
import ./shape { Cell, Shape }
import ./stain { has_aired }

data Worn { garment: Garment, by: Animal }

// There's a layer for each thing. `worn` is in the order that the clothes went on.
pub type Family { layers: List<Layer>, worn: List<Worn>, pub readonly marks: List<Mark> }
  claim @layers.size == thing_count
  claim every i, layer in @layers { layer.thing.index() == i }
  // A garment is only ever in one place.
  claim every later in 0..@worn.size {
    every earlier in 0..later { @worn[earlier].garment != @worn[later].garment }
  }
  // A mark's number leads to its own replay.
  claim every i, mark in @marks { mark.number == i }
  claim every i, layer in @layers { is_on_record(layer, i, @marks) }
  // Nothing that anyone does takes any blue away, or changes the story of a mark.
  claim every method { keeps_history(old self, self) }
  claim every pub method except [air, sneeze] { only_adds_dye(old self, self) }
  claim every method except [dunk] { has_no_new_dips(old self, self) }

pub spec fn keeps_history(was: Family, now: Family) -> Bool {
  now.marks.size >= was.marks.size
    and every i in 0..was.marks.size { identical(now.marks[i], was.marks[i]) }
    and every i in 0..thing_count { keeps_blue(was.layers[i], now.layers[i]) }
}

spec fn has_no_new_dips(was: Family, now: Family) -> Bool {
  every i, layer in now.layers {
    every n in was.layers[i].stains.size..layer.stains.size { layer.stains[n].source != :dip }
  }
}

// The spot has a new, green mark, unless it's on the bracelets.
spec fn takes_dye(was: Family, now: Family, spot: Spot) -> Bool {
  stains = now.layer(spot.thing).stains
  spot.thing.material() == :brass or any n in was.layer(spot.thing).stains.size..stains.size {
    stains[n].is_on(spot.side) and stains[n].is_green(spot.cell)
  }
}

// The dye that was there before hasn't aired at all.
spec fn only_adds_dye(was: Family, now: Family) -> Bool {
  every i, layer in was.layers {
    now.layers[i].stains.size >= layer.stains.size
      and every n, stain in layer.stains { identical(now.layers[i].stains[n], stain) }
  }
}

// Any dye that didn't come from the vat has a contact to replay, with just its shape and place.
spec fn is_on_record(layer: Layer, index: Int, marks: [Mark]) -> Bool {
  every stain in layer.stains {
    if stain.source is :mark(number, side) {
      0 <= number < marks.size
        and marks[number].print.onto.index() == index
        and marks[number].print.side == side
        and every cell: Cell {
          stain.shape.has(cell)
            == (marks[number].print.shape.has(cell) and layer.cut.fabric.has(cell))
        }
    }
  }
}

pub fn Family.new() -> Family {
  layers = List.filled_by(thing_count, index => patterns.cut_out(Thing.at(index)))
  Family { layers, worn: [], marks: [] }
}

pub fn Family.layer(self, thing: Thing) -> Layer {
  claim result.thing == thing

  @layers[thing.index()]
}

pub fn Family.wearer(self, garment: Garment) -> Animal? {
  @worn.first_where(worn => worn.garment == garment)?.by
}

// What an animal has on, from the inside out.
pub fn Family.outfit(self, animal: Animal) -> List<Garment> {
  @worn.filter(worn => worn.by == animal).map(worn => worn.garment)
}

pub fn Family.figure(self, animal: Animal) -> Figure {
  claim result.animal == animal and not result.is_open
  claim result.layers.size == 1 + @outfit(animal).size and result.layers[0].thing == :fur(animal)
  claim every i, garment in @outfit(animal) { result.layers[i + 1].thing == :garment(garment) }
  claim every layer in result.layers { identical(layer, @layer(layer.thing)) }

  clothes = @outfit(animal).map(garment => @layer(:garment(garment)))
  Figure { animal, layers: [@layer(:fur(animal))] + clothes }
}

pub fn Family.dunk(edit self, garment: Garment, area: Shape) {
  claim @worn == (old @worn).filter(worn => worn.garment != garment)
  claim every cell: Cell {
    (was, now) = ((old self).layer(:garment(garment)), @layer(:garment(garment)))
    is_dipped = any n in was.stains.size..now.stains.size {
      now.stains[n].source == :dip and now.stains[n].is_green(cell)
    }

    is_dipped == (area.has(cell) and was.cut.fabric.has(cell) and garment != :bracelets)
  }

  @take_off(garment)
  @layers[Thing.garment(garment).index()].dye(area, :dip)
}

// If the garment went on over what now shows, the spot would meet green cloth.
spec fn Family.would_rub(self, garment: Garment, animal: Animal, spot: Spot) -> Bool {
  (wearer, cloth) = (@figure(animal), @layer(:garment(garment)))
  cloth.cut.fabric.has(spot.cell) and any at, under in wearer.layers {
    wearer.shows(at, spot.cell) and faces_green(under, cloth, spot)
  }
}

// A garment goes on over everything else.
pub fn Family.put_on(edit self, garment: Garment, animal: Animal) {
  claim @worn
    == (old @worn).filter(worn => worn.garment != garment) + [Worn { garment, by: animal }]
  claim every n in old @marks.size..@marks.size {
    @marks[n].scene.deed == :put_on(garment) or @marks[n].scene.deed == :pulled_out(garment)
  }

  claim every spot: Spot {
    if (old self).wearer(garment) is none and (old self).would_rub(garment, animal, spot) {
      takes_dye(old self, self, spot)
    }
  }

  @take_off(garment)
  @wear(garment, animal, :put_on(garment))
}

fn Family.wear(edit self, garment: Garment, animal: Animal, deed: Deed) {
  proved require deed is :put_on(named) | :blown_on(named, _) and named == garment
  proved require every worn in @worn { worn.garment != garment }
  claim @worn == old @worn + [Worn { garment, by: animal }]
  claim only_adds_dye(old self, self)
  claim every n in old @marks.size..@marks.size { @marks[n].scene.deed == deed }
  claim every spot: Spot {
    if (old self).would_rub(garment, animal, spot) { takes_dye(old self, self, spot) }
  }

  spec bare = @figure(animal)
  @worn.push(Worn { garment, by: animal })
  figure = @figure(animal)
  prove figure.layers.size == bare.layers.size + 1
  prove every at, layer in bare.layers { identical(figure.layers[at], layer) }
  prove identical(figure.layers[bare.layers.size], @layer(:garment(garment)))
  prove every spot: Spot {
    if (old self).would_rub(garment, animal, spot) {
      figure.rubs_green_on(figure.layers.size - 1, @layer(:garment(garment)).cut.fabric, spot)
    }
  }

  prints = figure.rub(figure.layers.size - 1, @layer(:garment(garment)).cut.fabric)
  @stamp(prints, Scene { deed, figures: [figure] })
}

// The layers that the garment kept apart now meet.
pub fn Family.take_off(edit self, garment: Garment) {
  claim @worn == (old @worn).filter(worn => worn.garment != garment)
  claim every n in old @marks.size..@marks.size { @marks[n].scene.deed == :pulled_out(garment) }
  claim if (old self).wearer(garment) is some(owner) and (old self).figure(owner) returns wearer {
    every at, layer in wearer.layers {
      every spot: Spot {
        if layer.thing == :garment(garment) and wearer.shields(at, spot) {
          takes_dye(old self, self, spot)
        }
      }
    }
  }

  animal = @wearer(garment) else return
  depth = @outfit(animal).find(garment) else panic("a garment isn't in its wearer's outfit")
  spec clothes = @outfit(animal)
  prove every i, other in clothes { (other == garment) == (i == depth) }
  @worn.retain(worn => worn.garment != garment)
  proof leaves_outfit(old @worn, garment, animal)
  proof leaves_one_gap(clothes, garment, depth)
  prove @outfit(animal) == clothes.filter(other => other != garment)
  figure = @figure(animal)
  pulled = @layer(:garment(garment))
  proof if (old self).figure(animal) returns dressed {
    prove figure.layers.size == dressed.layers.size - 1
    prove every i, layer in figure.layers {
      identical(layer, dressed.layers[if i <= depth { i } else { i + 1 }])
    }

    prove every spot: Spot {
      if dressed.shields(depth + 1, spot) {
        figure.rubs_green_on(depth + 1, pulled.cut.fabric, spot)
      }
    } by {
      pulling_out_unshields(dressed, figure, depth + 1, spot)
    }
  }

  prove every spot: Spot {
    if figure.rubs_green_on(depth + 1, pulled.cut.fabric, spot) {
      @layer(spot.thing).cut.fabric.has(spot.cell)
    }
  }

  prints = figure.rub(depth + 1, pulled.cut.fabric)
  @stamp(prints, Scene { deed: :pulled_out(garment), figures: [figure], pulled })
}

// Everyone starts with their outermost layer, so nothing new touches.
pub fn Family.undress(edit self) { @worn.clear() }

// Some garment that went on the same animal later has cloth at this cell.
spec fn Family.hides(self, thing: Thing, cell: Cell) -> Bool {
  any later, over in @worn {
    @layer(:garment(over.garment)).cut.fabric.has(cell)
      and (thing == :fur(over.by) or any earlier in 0..later {
        thing == :garment(@worn[earlier].garment) and @worn[earlier].by == over.by
      })
  }
}

// What's hidden stays just as green as it was, and all the rest is a second nearer to blue.
spec fn Family.airs_to(self, thing: Thing, now: Layer) -> Bool {
  was = @layer(thing)
  now.stains.size == was.stains.size and every i, stain in was.stains {
    every cell: Cell {
      has_aired(stain, now.stains[i], cell, if @hides(thing, cell) { 0 } else { 1 })
    }
  }
}

// Gives everything that isn't hidden one second of air.
pub fn Family.air(edit self) {
  claim every thing: Thing { (old self).airs_to(thing, @layer(thing)) }
  claim identical(@worn, old @worn) and @marks.size == old @marks.size

  for index in 0..thing_count {
    invariant every i in index..thing_count { identical(@layers[i], (old @layers)[i]) }
    invariant every i in 0..index { (old self).airs_to(Thing.at(i), @layers[i]) }

    prove every cell: Cell {
      @hides(Thing.at(index), cell) == (old self).hides(Thing.at(index), cell)
    }

    @air_one(Thing.at(index))
    prove (old self).airs_to(Thing.at(index), @layers[index])
  }
}

fn Family.air_one(edit self, thing: Thing) {
  claim (old self).airs_to(thing, @layer(thing))
  claim every i in 0..thing_count {
    i == thing.index() or identical(@layers[i], (old @layers)[i])
  }

  claim identical(@worn, old @worn) and @marks.size == old @marks.size

  if not @layers[thing.index()].is_wet() { return }
  exposed = @exposed(thing)
  @layers[thing.index()].air(exposed)
}

// The part of a thing that no other layer hides.
pub fn Family.exposed(self, thing: Thing) -> Shape {
  claim every cell: Cell {
    result.has(cell) == (@layer(thing).cut.fabric.has(cell) and not @hides(thing, cell))
  }

  owner = match thing {
    :fur(animal) => animal
    :garment(garment) => @wearer(garment) else return @layer(thing).cut.fabric
  }

  figure = @figure(owner)
  at = figure.layers.find_where(layer => layer.thing == thing)
  figure.showing(at else panic("a thing isn't in its owner's figure"))
}

spec fn is_due(grudge: Grudge, giver: Figure, taker: Figure, spot: Spot) -> Bool {
  any from in 0..giver.layers.size {
    giver.presses_green_on(from, taker, contact(grudge, giver, taker), spot)
  }
}

// Two animals meet, and each prints on the other.
pub fn Family.collide(edit self, grudge: Grudge) {
  spec one = Figure { ..(old self).figure(grudge.actor), is_open: grudge.move == :hug }
  spec other = (old self).figure(grudge.target)
  claim every spot: Spot {
    if is_due(grudge, one, other, spot) or is_due(grudge, other, one, spot) {
      takes_dye(old self, self, spot)
    }
  }

  claim every n in old @marks.size..@marks.size { @marks[n].scene.deed == :antic(grudge) }
  claim identical(@worn, old @worn) and only_adds_dye(old self, self)

  actor = Figure { ..@figure(grudge.actor), is_open: grudge.move == :hug }
  target = @figure(grudge.target)
  prints = press(grudge, actor, target) + press(grudge, target, actor)
  @stamp(prints, Scene { deed: :antic(grudge), figures: [target, actor] })
}

fn press(grudge: Grudge, giver: Figure, taker: Figure) -> List<Print> {
  claim every print in result { is_pressed(grudge, giver, taker, print) }
  claim every spot: Spot {
    if is_due(grudge, giver, taker, spot) { spot.is_in(result) }
  }

  if not giver.layers.any(layer => layer.is_wet()) { return [] }
  touches = posed(taker, grudge).touches(posed(giver, grudge))
  var prints = List<Print>()
  for from in 0..giver.layers.size {
    invariant every spot: Spot {
      every done in 0..from {
        if giver.presses_green_on(done, taker, touches, spot) { spot.is_in(prints) }
      }
    }

    prints.append(taker.pressed_by(giver, from, touches))
  }

  prints
}

fn posed(figure: Figure, grudge: Grudge) -> Cutout { cutout(figure, grudge.pose(figure.animal)) }

spec fn Family.is_on(self, thing: Thing, animal: Animal) -> Bool {
  thing == :fur(animal)
    or any worn in @worn { thing == :garment(worn.garment) and worn.by == animal }
}

// The dye that was on a layer's right arm is blue if it `is_hit`. All its other dye is as it was.
spec fn after_sneeze(was: Layer, now: Layer, is_hit: Bool) -> Bool {
  now.stains.size >= was.stains.size and every i, stain in was.stains {
    every cell: Cell {
      if is_hit and Part.right_arm.has(cell) {
        not now.stains[i].is_green(cell)
      } else {
        has_aired(stain, now.stains[i], cell, 0)
      }
    }
  }
}

// Where a garment is after a sneeze, counting from the left. That may be off an end of the row.
spec fn Worn.blown_to(self, sneezer: Animal) -> Int {
  if not @garment.is_hat() { return Int(@by) }
  if Int(@by) < Int(sneezer) { Int(@by) - 1 } else { Int(@by) + 1 }
}

// Each garment is on whoever stands where it's blown to, and nothing else is worn.
spec fn are_blown(was: [Worn], now: [Worn], sneezer: Animal) -> Bool {
  every landed: Worn {
    now.has(landed) == any worn in was {
      worn.garment == landed.garment and worn.blown_to(sneezer) == Int(landed.by)
    }
  }
}

pub fn Family.sneeze(edit self, sneezer: Animal) {
  claim every thing: Thing {
    after_sneeze((old self).layer(thing), @layer(thing), (old self).is_on(thing, sneezer))
  }

  claim are_blown(old @worn, @worn, sneezer)
  claim every n in old @marks.size..@marks.size {
    @marks[n].scene.deed is :blown_on(_, blamed) and blamed == sneezer
  }

  @blow_through_sleeve(sneezer)
  @blow_hats(sneezer)
}

// A sneeze goes into the elbow, and right through every layer of that sleeve.
fn Family.blow_through_sleeve(edit self, sneezer: Animal) {
  claim identical(@worn, old @worn)
  claim every i, was in old @layers {
    after_sneeze(was, @layers[i], (old self).is_on(was.thing, sneezer))
  }

  sleeve = Part.right_arm.whole()
  hit = @figure(sneezer).layers.map(layer => layer.thing)
  prove every thing: Thing { hit.has(thing) == @is_on(thing, sneezer) }
  for at, thing in hit {
    invariant every i, was in old @layers {
      after_sneeze(was, @layers[i], hit[..at].has(was.thing))
    }

    @air_fully(thing, sleeve)
  }
}

fn Family.air_fully(edit self, thing: Thing, area: Shape) { @layers[thing.index()].air_fully(area) }

fn Family.blow_hats(edit self, sneezer: Animal) {
  claim are_blown(old @worn, @worn, sneezer)
  claim only_adds_dye(old self, self)
  claim every n in old @marks.size..@marks.size {
    @marks[n].scene.deed is :blown_on(_, blamed) and blamed == sneezer
  }

  flights = @hat_flights(sneezer)
  @worn.retain(worn => not worn.garment.is_hat())
  for at, flight in flights {
    invariant only_adds_dye(old self, self)
    invariant every n in old @marks.size..@marks.size {
      @marks[n].scene.deed is :blown_on(_, blamed) and blamed == sneezer
    }

    invariant every landed: Worn {
      @worn.has(landed)
        == if landed.garment.is_hat() {
          any i in 0..at {
            flights[i].hat == landed.garment and flights[i].to == landed.by
          }
        } else {
          (old @worn).has(landed)
        }
    }

    invariant keeps_history(old self, self)

    if flight.to is some(animal) { @wear(flight.hat, animal, :blown_on(flight.hat, sneezer)) }
  }
}

pub data Flight { hat: Garment, from: Animal, to: Animal? }

// Every hat is blown one head further from the sneezer, or off the end of the row.
pub fn Family.hat_flights(self, sneezer: Animal) -> List<Flight> {
  @worn.filter(worn => worn.garment.is_hat()).map(worn => {
    to = Animal.all.get(Int(worn.by) + direction(sneezer, worn.by))
    Flight { hat: worn.garment, from: worn.by, to }
  })
}

// Everyone in the scene is dressed and dyed just as they are now.
spec fn Family.is_happening(self, scene: Scene) -> Bool {
  (if scene.pulled is some(pulled) { identical(pulled, @layer(pulled.thing)) })
    and every figure in scene.figures { identical(figure.layers, @figure(figure.animal).layers) }
}

fn Family.stamp(edit self, prints: [Print], take scene: Scene) {
  proved require @is_happening(scene)
  proved require every print in prints { scene.explains(print) }
  claim identical(@worn, old @worn) and only_adds_dye(old self, self)
  claim every n in old @marks.size..@marks.size { @marks[n].scene.deed == scene.deed }
  claim every spot: Spot {
    if spot.is_in(prints) and @layer(spot.thing).cut.fabric.has(spot.cell) {
      takes_dye(old self, self, spot)
    }
  }

  shared = Frozen.of(scene)
  for at, print in prints {
    invariant every spot: Spot {
      if spot.is_in(prints[..at]) and @layer(spot.thing).cut.fabric.has(spot.cell) {
        takes_dye(old self, self, spot)
      }
    }

    if print.shape.is_empty() or print.onto.material() == :brass { continue }
    @record(Mark(@marks.size, print, shared))
  }
}

fn Family.record(edit self, take mark: Mark) {
  proved require mark.number == @marks.size

  @layers[mark.print.onto.index()].dye(mark.print.shape, :mark(@marks.size, mark.print.side))
  @marks.push(mark)
}

proof fn leaves_outfit(all: [Worn], garment: Garment, animal: Animal) {
  claim all
      .filter(worn => worn.garment != garment)
      .filter(worn => worn.by == animal)
      .map(worn => worn.garment)
    == all
      .filter(worn => worn.by == animal)
      .map(worn => worn.garment)
      .filter(other => other != garment)

  if all.size > 0 { leaves_outfit(all[..all.size - 1], garment, animal) }
}

proof fn leaves_one_gap(clothes: [Garment], garment: Garment, depth: Int) {
  require 0 <= depth < clothes.size
  require every i, other in clothes { (other == garment) == (i == depth) }
  claim clothes.filter(other => other != garment) == clothes.without(depth)

  if depth < clothes.size - 1 { leaves_one_gap(clothes[..clothes.size - 1], garment, depth) }
}
