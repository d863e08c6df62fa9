// Things for a player to try, and how the family's record shows that each has been done.
import ../geometry/plane { Point }
import ../geometry/sheet { Part }
import ../patterns/patterns
import ./cast { Animal, Garment, Thing }
import ./family { Family }
import ./figure { Figure }
import ./grudges { Grudge }
import ./layer { Cut, Layer }
import ./mark { Mark }
import ./pose { Cutout, cutout }
import ./shape { Shape }

pub table Dare | title: Str           | hint: Str {
  smuggle      | "Smuggler"           | "Hide something wet under a coat, and get it into a hug."
  stencil      | "Doily"              | "Lace is a stencil. Put some on bare fur, and something wet on top."
  bands        | "Stripes"            | "Bracelets block dye. Put them on first, and then a long, wet sleeve."
  hat          | "Bless you"          | "Put a wet hat on Gordon, and quickly give someone the feather boa."
  midnight     | "Midnight"           | "Every dip is deeper. Dunk one thing three times, and let it air."
  revenge      | "Serves him right"   | "Dress Aunt Maud in something wet just before Gordon hugs her."
  everyone     | "Family resemblance" | "Get dye on the fur of all five."
}

// The marks before `first_mark` are left out.
pub fn Dare.is_done(self, family: Family, first_mark: Int = 0) -> Bool {
  marks = family.marks[first_mark..]
  match self {
    :smuggle => marks.any(was_smuggled)
    :stencil => marks.any(was_stenciled)
    :bands => marks.any(mark => lies_between_bracelets(mark) or was_held_off(mark))
    :hat => marks.any(mark => mark.scene.deed is :blown_on(_, _))
    :midnight => Garment.all.any(garment => has_three_dips(family.layer(:garment(garment))))
    :revenge => marks.any(backfired_on_goat)
    :everyone => Animal.all.all(animal => not family.layer(:fur(animal)).stains.is_empty())
  }
}

// The layers that lay between the wet cloth and what it marked.
fn obstacles(mark: Mark) -> List<Thing> {
  mark.scene.figures.flat_map(figure => {
    things = figure.layers.map(layer => layer.thing)
    onto = things.find(mark.print.onto) else return List<Thing>()

    // A relative's cloth comes from outside them all.
    from = things.find(mark.print.from) else things.size
    things[min(from, onto) + 1..max(from, onto)].list()
  })
}

// This many cells can peep over a collar, and may be behind the chin.
const sliver = 20

// Some of the cloth's green is hidden, and shows when the coat flies open.
fn is_smuggling(wearer: Figure, cloth: Thing) -> Bool {
  at = wearer.layers.find_where(layer => layer.thing == cloth) else return false
  (open, shut) = (Figure { ..wearer, is_open: true }, Figure { ..wearer, is_open: false })
  bared = open.showing(at).minus(shut.showing(at))
  bared.within(wearer.layers[at].ink(:outside)).cells().size > sliver
}

fn was_smuggled(mark: Mark) -> Bool {
  mark.scene.figures is [target, actor]
    and actor.is_open
    and target.has(mark.print.onto)
    and is_smuggling(actor, mark.print.from)
}

fn was_stenciled(mark: Mark) -> Bool {
  obstacles(mark).any(thing => not patterns.holes(thing).within(mark.print.shape).is_empty())
}

// Any cloth will do for this, such as a hugger's vest.
fn lies_between_bracelets(mark: Mark) -> Bool {
  between_bracelets = [Point(0.0, 37.0), Point(0.0, 59.0)]
  obstacles(mark).has(:garment(:bracelets)) and [Part.left_arm, Part.right_arm].any(arm => {
    between_bracelets.any(point => arm.cell_at(point) is some(cell) and mark.print.shape.has(cell))
  })
}

const arms = Part.left_arm.whole().plus(Part.right_arm.whole())

// A sleeve printed on an arm, and would have printed more but for the bracelets on that arm.
fn was_held_off(mark: Mark) -> Bool {
  figures = mark.scene.figures
  if mark.print.from == :garment(:mittens) or not mark.print.shape.meets(arms) { return false }
  wearer = figures.first_where(figure => figure.has(:garment(:bracelets))) else return false
  if not wearer.has(mark.print.onto) { return false }
  printed = from_sleeve(mark, figures)
  unguarded = from_sleeve(mark, figures.map(without_bracelets))
  printed.any(shape => not shape.is_empty()) and unguarded != printed
}

// They keep their place among the layers, but cover nothing.
fn without_bracelets(figure: Figure) -> Figure {
  Figure {
    ..figure,
    layers: figure.layers.map(layer => if layer.thing == :garment(:bracelets) {
      Layer(layer.thing, Cut { fabric: Shape.empty(), front: Shape.empty() })
    } else {
      layer
    }),
  }
}

// What the sleeves of a mark's cloth would put on each layer of an arm, if these figures did its
// deed.
fn from_sleeve(mark: Mark, figures: [Figure]) -> List<Shape> {
  cloth = mark.print.from
  giver =
    figures.first_where(figure => figure.has(cloth)) else panic("a mark's cloth isn't in its scene")
  prints = match mark.scene.deed {
    :antic(grudge) => {
      taker = figures[if giver.animal == grudge.actor { 0 } else { 1 }]
      touches = posed_arms(taker, grudge).touches(posed_arms(giver, grudge))
      taker.pressed_by(giver, place_of(cloth, giver), touches)
    }
    :put_on(garment) | :put_back(garment) | :blown_on(garment, _) => {
      at = place_of(:garment(garment), giver)
      sleeves = arms.within(giver.layers[at].cut.fabric)
      giver.rub(at, sleeves) + giver.rub(at + 1, sleeves)
    }
    :pulled_out(_) | :coat_shut => {
      pulled = mark.scene.pulled else return []
      giver.rub(pulled.seam, arms.within(pulled.layer.cut.fabric))
    }
  }

  prints
    .filter(print => print.from == cloth and print.onto.material() != :brass)
    .map(print => print.shape)
}

fn place_of(thing: Thing, figure: Figure) -> Int {
  figure.layers.find_where(layer => layer.thing == thing) else panic("a layer isn't in its figure")
}

// The arms are in front of all the rest, so they touch just as they do on the whole animal.
fn posed_arms(figure: Figure, grudge: Grudge) -> Cutout {
  whole = cutout(figure, grudge.pose(figure.animal))
  Cutout { ..whole, shape: whole.shape.within(arms) }
}

fn backfired_on_goat(mark: Mark) -> Bool {
  mark.scene.deed == :antic(:wedding_hat) and mark.scene.figures[0].has(mark.print.from)
}

fn has_three_dips(layer: Layer) -> Bool {
  var once = Shape.empty(), twice = Shape.empty()
  for stain in layer.stains {
    if stain.source != :dip { continue }
    blue = stain.blue()
    if not blue.within(twice).is_empty() { return true }
    twice = twice.plus(blue.within(once))
    once = once.plus(blue)
  }

  false
}

// What to try next. The first dare is taught a step at a time.
pub fn hint(family: Family, done: [Dare]) -> Text {
  next = Dare.all.first_where(dare => not done.has(dare))
    else return "That's all the mischief there is. Take the portrait!"
  if next != :smuggle { return next.hint }
  vest = family.layer(:garment(:vest))
  if vest.stains.is_empty() { return "Start with the vest: dunk it in the indigo vat." }
  if not vest.is_wet() {
    return "The vest has turned blue, and only green prints. Dunk it again."
  }

  outfit = family.outfit(:goat)
  depth =
    outfit.find(:vest) else return "Green cloth prints on all it touches. Put the vest on Gordon."
  if is_smuggling(family.figure(:goat), :garment(:vest)) {
    "Hidden cloth stays green. Now wait for a hug, or touch the goat."
  } else if outfit[depth..].any(garment => garment.shelf == :coats) {
    "Only a coat flies open. Take off whatever else is over the vest."
  } else {
    "Quick, put a coat over it before the air turns it blue!"
  }
}
