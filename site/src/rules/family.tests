import ../geometry/plane { Point }
import ./stain { Side }

fn spot(part: Part, x: F64, y: F64) -> Cell {
  part.cell_at(Point(x, y)) else panic("that's off the sheet")
}

const tummy = spot(:trunk, 0.0, -124.0)

fn wear_wet(edit family: Family, garment: Garment, animal: Animal) {
  family.dunk(garment, family.layer(:garment(garment)).cut.fabric)
  family.put_on(garment, animal)
}

fn let_dry(edit family: Family) {
  for _ in 0..12 { family.air() }
}

fn shade(family: Family, thing: Thing, cell: Cell) -> Int {
  family.layer(thing).shade(:outside, cell)
}

test "a vest that's smuggled under a coat still prints on the aunt a minute later" {
  var family = Family()
  wear_wet(edit family, :vest, :goat)
  family.put_on(:overcoat, :goat)
  for _ in 0..60 { family.air() }
  family.collide(:wedding_hat)
  let_dry(edit family)
  expect shade(family, :fur(:sheep), tummy) == 1

  // The coat gives nothing away, except on its lining, which met the vest again as it fell shut.
  expect shade(family, :garment(:overcoat), tummy) == 0
  expect family.layer(:garment(:overcoat)).shade(:lining, tummy) == 2
}

test "a vest that was left in the air prints on nobody" {
  var family = Family()
  wear_wet(edit family, :vest, :goat)
  let_dry(edit family)
  family.collide(:wedding_hat)
  family.put_on(:vest, :pig)
  expect family.marks.map(mark => mark.print.onto) == [:fur(:goat)]
}

test "a wet relative prints back on the hugger, and a fresh mark can be passed on" {
  var family = Family()
  wear_wet(edit family, :frock, :sheep)
  family.put_on(:jumper, :goat)
  family.collide(:wedding_hat)
  family.collide(:tuba)
  trail = family.marks.map(mark => (mark.print.from.name(), mark.print.onto.name()))
  expect trail.has(("frock", "jumper")) and trail.has(("jumper", "pig"))
}

test "lace is a stencil, and bracelets leave bare bands" {
  var family = Family()
  family.put_on(:lace_blouse, :pig)
  family.put_on(:bracelets, :donkey)
  wear_wet(edit family, :vest, :pig)
  wear_wet(edit family, :jumper, :donkey)
  family.undress()
  let_dry(edit family)
  expect shade(family, :fur(:pig), tummy) == 1
  expect shade(family, :fur(:pig), spot(:trunk, 12.0, -124.0)) == 0
  expect shade(family, :fur(:donkey), spot(:left_arm, 0.0, 37.0)) == 1
  expect shade(family, :fur(:donkey), spot(:left_arm, 0.0, 48.0)) == 0
  expect family.layer(:garment(:bracelets)).stains.is_empty()
}

test "pulling out a dry layer lets a wet one reach the fur" {
  var family = Family()
  family.put_on(:overcoat, :pig)
  wear_wet(edit family, :vest, :pig)
  expect family.layer(:fur(:pig)).stains.is_empty()
  family.take_off(:overcoat)
  expect family.layer(:fur(:pig)).stains[0].is_green(tummy)
  expect family.marks[1].scene.deed == :pulled_out(:overcoat)
}

test "a wet garment that's put back prints on the two layers beside it, and no others meet" {
  var family = Family()
  family.put_on(:jumper, :pig)
  family.put_on(:overcoat, :pig)
  family.dunk(:vest, family.layer(:garment(:vest)).cut.fabric)
  family.put_back(:vest, :pig, :jumper)
  expect family.outfit(:pig) == [:vest, :jumper, :overcoat]
  expect family.layer(:fur(:pig)).stains[0].is_green(tummy)
  expect family.layer(:garment(:jumper)).can_print(:lining, tummy)
  expect not family.layer(:garment(:overcoat)).can_print(:lining, tummy)
  expect family.marks.all(mark => mark.scene.deed == :put_back(:vest))
}

test "a sneeze blues one whole sleeve, even under a coat" {
  var family = Family()
  wear_wet(edit family, :jumper, :goat)
  family.put_on(:overcoat, :goat)
  family.sneeze(:goat)
  jumper = family.layer(:garment(:jumper))
  expect jumper.ink(:outside) == jumper.cut.fabric.minus(Part.right_arm.whole())
}

test "a sneeze blows each hat one head along, where a wet one prints" {
  var family = Family()
  family.put_on(:sun_hat, :donkey)
  family.put_on(:nightcap, :pig)
  wear_wet(edit family, :top_hat, :goat)
  family.sneeze(:goat)
  expect Animal.all.map(animal => family.outfit(animal)) == [[:nightcap], [], [], [:top_hat], []]
  expect family.marks.map(mark => mark.print.onto) == [:fur(:goat), :fur(:sheep)]
  expect family.marks[1].scene.deed == :blown_on(:top_hat, :goat)
}

// A slow, plain model follows a single cell. Each coat of dye is a countdown, and the outfits are
// lists of the things that have any fabric there.
type Step =
  | dunk(Pick)
  | put_on(Pick, is_goat: Bool)
  | take_off(Pick)
  | put_back(Pick, is_goat: Bool, depth: Pick)
  | air(Seconds)

type Pick = Int where 0 <= it < 5
type Seconds = Int where 1 <= it <= 8

const picks: List<Garment> = [:vest, :jumper, :lace_blouse, :overcoat, :bracelets]

data Coat { on: Thing, sides: List<Side>, seconds_left: Int = 12 }
data Model { present: List<Thing>, stacks: List<List<Thing>>, coats: List<Coat> = [] }

fn Model.is_wet(self, thing: Thing, side: Side) -> Bool {
  thing is :garment(_)
    and @coats.any(coat => coat.on == thing and coat.sides.has(side) and coat.seconds_left > 0)
}

fn Model.add(edit self, thing: Thing, sides: List<Side>) {
  if thing != :garment(:bracelets) and @present.has(thing) {
    @coats.push(Coat { on: thing, sides })
  }
}

fn Model.meet(edit self, inner: Thing, outer: Thing) {
  (goes_in, goes_out) = (@is_wet(outer, :lining), @is_wet(inner, :outside))
  if goes_in { @add(inner, [:outside]) }
  if goes_out { @add(outer, [:lining]) }
}

fn Model.remove(edit self, thing: Thing) {
  for i in 0..@stacks.size {
    at = @stacks[i].find(thing) else continue
    _ = @stacks[i].remove(at)
    if at < @stacks[i].size { @meet(@stacks[i][at - 1], @stacks[i][at]) }
  }
}

fn Model.wear(edit self, thing: Thing, stack: Int) {
  @remove(thing)
  if not @present.has(thing) { return }
  @meet(@stacks[stack][@stacks[stack].size - 1], thing)
  @stacks[stack].push(thing)
}

fn Model.slip_in(edit self, thing: Thing, stack: Int, over: List<Thing>) {
  if not @present.has(thing) { return }
  at = @stacks[stack].count(other => not over.has(other))
  @stacks[stack].insert(at, thing)
  @meet(@stacks[stack][at - 1], thing)
  if @stacks[stack].get(at + 1) is some(outer) { @meet(thing, outer) }
}

fn Model.air(edit self, seconds: Int) {
  hidden = @stacks.flat_map(stack => stack[..stack.size - 1].list())
  for edit coat in @coats {
    if not hidden.has(coat.on) { coat.seconds_left -= seconds }
  }
}

fn take_step(edit family: Family, edit model: Model, step: Step) {
  match step {
    :dunk(pick) => {
      family.dunk(picks[pick], family.layer(:garment(picks[pick])).cut.fabric)
      model.remove(:garment(picks[pick]))
      model.add(:garment(picks[pick]), [:outside, :lining])
    }
    :put_on(pick, is_goat) => {
      family.put_on(picks[pick], if is_goat { :goat } else { :pig })
      model.wear(:garment(picks[pick]), if is_goat { 0 } else { 1 })
    }
    :take_off(pick) => {
      family.take_off(picks[pick])
      model.remove(:garment(picks[pick]))
    }
    :put_back(pick, is_goat, depth) => {
      (garment, animal) = (picks[pick], if is_goat { Animal.goat } else { Animal.pig })
      others = family.outfit(animal).filter(other => other != garment)
      over = others[depth % (others.size + 1)..].list()
      family.put_back(garment, animal, over.first())
      model.remove(:garment(garment))
      model.slip_in(
        :garment(garment),
        if is_goat { 0 } else { 1 },
        over.map(other => Thing.garment(other)),
      )
    }
    :air(seconds) => {
      for _ in 0..seconds { family.air() }
      model.air(seconds)
    }
  }
}

// These are in a hole of the lace, on a thread of it, under a bracelet and between two.
const probes: List<Cell> = [
  tummy,
  spot(:trunk, 12.0, -124.0),
  spot(:left_arm, 0.0, 48.0),
  spot(:left_arm, 10.0, 35.0),
]

test "dunking, dressing and airing in any order match the model" (steps: [Step; 24], probe: u8) {
  set_time_limit(120s)
  cell = probes[probe % 4]
  var family = Family()
  things: List<Thing> = picks.map(garment => Thing.garment(garment)) + [:fur(:goat), :fur(:pig)]
  present = things.filter(thing => family.layer(thing).cut.fabric.has(cell))
  var model = Model { present, stacks: [[:fur(:goat)], [:fur(:pig)]] }
  for step in steps {
    take_step(edit family, edit model, step)
    for thing in things {
      for side in Side.all {
        blues = model.coats.count(
          coat => coat.on == thing and coat.sides.has(side) and coat.seconds_left <= 0
        )
        expect family.layer(thing).shade(side, cell) == blues
        expect family.layer(thing).can_print(side, cell) == model.is_wet(thing, side)
      }
    }
  }
}

test "a second hug deepens the first one's mark, and doesn't smear it" {
  var family = Family()
  wear_wet(edit family, :vest, :goat)
  for _ in 0..2 { family.collide(:wedding_hat) }
  let_dry(edit family)
  expect family.layer(:fur(:sheep)).stains is [first, second] and first.shape == second.shape
  expect shade(family, :fur(:sheep), tummy) == 2
}

test "a wet scarf prints on the hugger when the coat flies open from under it" {
  var family = Family()
  family.put_on(:overcoat, :goat)
  wear_wet(edit family, :scarf, :goat)
  family.collide(:wedding_hat)
  expect family.layer(:fur(:goat)).stains is [stain] and stain.is_green(spot(:trunk, 20.0, -124.0))
}

test "a coat that falls shut on a fresh mark is printed by it" {
  var family = Family()
  family.put_on(:jumper, :goat)
  family.put_on(:overcoat, :goat)
  wear_wet(edit family, :poncho, :sheep)
  family.collide(:wedding_hat)
  expect family.layer(:garment(:jumper)).can_print(:outside, tummy)
  expect family.layer(:garment(:overcoat)).can_print(:lining, tummy)
}

fn dyed(layer: Layer, side: Side) -> Shape {
  var shape = Shape.empty()
  for stain in layer.stains {
    if stain.is_on(side) { shape = shape.plus(stain.shape) }
  }

  shape
}

// Each wet cloth that lies against something clean, and what that is.
fn missed_prints(figure: Figure, is_open: Bool) -> List<(Thing, Thing)> {
  present = figure.layers.map(layer => if is_open {
    layer.cut.fabric.minus(layer.cut.front)
  } else {
    layer.cut.fabric
  })

  var missed = List<(Thing, Thing)>()
  for inner, under in figure.layers {
    var uncovered = present[inner]
    for outer in inner + 1..figure.layers.size {
      (over, touching) = (figure.layers[outer], uncovered.within(present[outer]))
      if not touching.within(under.ink(:outside)).minus(dyed(over, :lining)).is_empty() {
        missed.push((under.thing, over.thing))
      }

      if not touching.within(over.ink(:lining)).minus(dyed(under, :outside)).is_empty() {
        missed.push((over.thing, under.thing))
      }

      uncovered = uncovered.minus(present[outer])
    }
  }

  missed.filter(((_, onto)) => onto != :garment(:bracelets))
}

type Happening =
  | dress(Garment, is_wet: Bool, is_on_actor: Bool)
  | add_coat(u8)
  | pull_out(u8)
  | put_back(Garment, is_wet: Bool, depth: u8)
  | antic
  | sneeze
  | dry

test "whatever happens, green cloth never lies against anything clean" (
  choice: u8,
  innermost: Garment,
  happenings: [Happening; 20],
) {
  set_time_limit(3m)
  coats = Garment.all.filter(garment => garment.shelf == :coats)

  // Most can go wrong when a hugger has something under a coat, so that's made common.
  hugs = Grudge.all.filter(other => other.move == :hug)
  grudge = if choice % 4 == 3 {
    Grudge.all[choice % Grudge.all.size]
  } else {
    hugs[choice % hugs.size]
  }

  var family = Family()
  for garment in [innermost, :cardigan] { family.put_on(garment, grudge.actor) }
  for happening in happenings {
    match happening {
      :dress(garment, is_wet, is_on_actor) => {
        animal = if is_on_actor { grudge.actor } else { grudge.target }
        if is_wet { wear_wet(edit family, garment, animal) } else { family.put_on(garment, animal) }
      }
      :add_coat(pick) => family.put_on(coats[pick % coats.size], grudge.actor)
      :pull_out(depth) => if family.outfit(grudge.actor).get(depth % 3) is some(garment) {
        family.take_off(garment)
      }
      :put_back(garment, is_wet, depth) => {
        if is_wet {
          family.dunk(garment, family.layer(:garment(garment)).cut.fabric)
        }

        family.put_back(garment, grudge.actor, family.outfit(grudge.actor).get(depth % 3))
      }
      :antic => family.collide(grudge)
      :sneeze => family.sneeze(grudge.actor)
      :dry => let_dry(edit family)
    }

    for animal in Animal.all { expect missed_prints(family.figure(animal), false) == [] }
    if happening is :antic and grudge.move == :hug {
      expect missed_prints(family.figure(grudge.actor), true) == []
    }
  }
}
