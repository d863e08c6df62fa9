// Things for a player to try, and how the family's record shows that each has been done.
import ../patterns/patterns
import ./cast { Animal, Garment, Thing }
import ./family { Family }
import ./figure { Figure }
import ./layer { Layer }
import ./mark { Mark }
import ./shape { Shape }
import ./stripes { is_striped }

pub table Dare | title: Str           | hint: Str {
  smuggle      | "Smuggler"           | "Hide something wet under a coat, and get it into a hug."
  stencil      | "Doily"              | "Lace is a stencil. Put some on bare fur, and something wet on top."
  stripes      | "Stripes"            | "Bracelets block dye. Put them on first, and then a long, wet sleeve."
  hat          | "Bless you"          | "Put a wet hat on Gordon, and quickly give someone the feather boa."
  midnight     | "Midnight"           | "Every dip is deeper. Dunk one thing three times, and let it air."
  revenge      | "Serves him right"   | "Dress Aunt Maud in something wet just before Gordon hugs her."
  everyone     | "Family resemblance" | "Get dye on the fur of all five."
}

// The marks before `first_mark` are left out.
pub fn Dare.is_done(self, family: Family, first_mark: Int = 0) -> Bool {
  marks = family.marks[first_mark..]
  match self {
    :smuggle => marks.any(was_smuggled)
    :stencil => marks.any(was_stenciled)
    :stripes => marks.any(is_striped)
    :hat => marks.any(mark => mark.scene.deed is :blown_on(_, _))
    :midnight => Garment.all.any(garment => has_three_dips(family.layer(:garment(garment))))
    :revenge => marks.any(backfired_on_goat)
    :everyone => Animal.all.all(animal => not family.layer(:fur(animal)).stains.is_empty())
  }
}

// This many cells can peep over a collar, and may be behind the chin.
const sliver = 20

// Some of the cloth's green is hidden, and shows when the coat flies open.
fn is_smuggling(wearer: Figure, cloth: Thing) -> Bool {
  at = wearer.layers.find_where(layer => layer.thing == cloth) else return false
  (open, shut) = (Figure { ..wearer, is_open: true }, Figure { ..wearer, is_open: false })
  bared = open.showing(at).minus(shut.showing(at))
  bared.within(wearer.layers[at].ink(:outside)).cells().size > sliver
}

fn was_smuggled(mark: Mark) -> Bool {
  mark.scene.figures is [target, actor]
    and actor.is_open
    and target.has(mark.print.onto)
    and is_smuggling(actor, mark.print.from)
}

fn was_stenciled(mark: Mark) -> Bool {
  mark.obstacles().any(thing => not patterns.holes(thing).within(mark.print.shape).is_empty())
}

fn backfired_on_goat(mark: Mark) -> Bool {
  mark.scene.deed == :antic(:wedding_hat) and mark.scene.figures[0].has(mark.print.from)
}

fn has_three_dips(layer: Layer) -> Bool {
  var once = Shape.empty(), twice = Shape.empty()
  for stain in layer.stains {
    if stain.source != :dip { continue }
    blue = stain.blue()
    if not blue.within(twice).is_empty() { return true }
    twice = twice.plus(blue.within(once))
    once = once.plus(blue)
  }

  false
}

// What to try next. The first dare is taught a step at a time.
pub fn hint(family: Family, done: [Dare]) -> Text {
  next = Dare.all.first_where(dare => not done.has(dare))
    else return "That's all the mischief there is. Take the portrait!"
  if next != :smuggle { return next.hint }
  vest = family.layer(:garment(:vest))
  if vest.stains.is_empty() { return "Start with the vest: dunk it in the indigo vat." }
  if not vest.is_wet() {
    return "The vest has turned blue, and only green prints. Dunk it again."
  }

  outfit = family.outfit(:goat)
  depth =
    outfit.find(:vest) else return "Green cloth prints on all it touches. Put the vest on Gordon."
  if is_smuggling(family.figure(:goat), :garment(:vest)) {
    "Hidden cloth stays green. Now wait for a hug, or touch the goat."
  } else if outfit[depth..].any(garment => garment.shelf == :coats) {
    "Only a coat flies open. Take off whatever else is over the vest."
  } else {
    "Quick, put a coat over it before the air turns it blue!"
  }
}
