// Whether a mark earns "Stripes", which is for having the bracelets block some dye.
import ../geometry/sheet { Part }
import ../patterns/clothes { bracelet_gaps }
import ./cast { Thing }
import ./figure { Figure, Print }
import ./grudges { Grudge }
import ./layer { Cut, Layer }
import ./mark { Mark }
import ./pose { Cutout, cutout }
import ./shape { Shape }

const bracelets = Thing.garment(:bracelets)
const arms = Part.left_arm.whole().plus(Part.right_arm.whole())

// Neither way covers the other. A relative's poncho can print between the bracelets, though it has
// no sleeve, and a sleeve that's tied or made of lace can miss the gaps between them.
pub fn is_striped(mark: Mark) -> Bool { lies_between_bracelets(mark) or is_held_off(mark) }

// Some cloth printed through the middle of a gap between two bracelets.
fn lies_between_bracelets(mark: Mark) -> Bool {
  mark.obstacles().has(bracelets) and [Part.left_arm, Part.right_arm].any(arm => {
    bracelet_gaps.any(gap => arm.cell_at(gap) is some(cell) and mark.print.shape.has(cell))
  })
}

// A sleeve printed on an arm, and would have printed more but for the bracelets on that arm.
fn is_held_off(mark: Mark) -> Bool {
  if not could_be_sleeve_on_bracelets(mark) { return false }
  printed = from_sleeves(mark, mark.scene.figures)
  unguarded = from_sleeves(mark, mark.scene.figures.map(without_bracelets))
  printed.any(shape => not shape.is_empty()) and unguarded != printed
}

// The mark is on an arm of whoever had the bracelets. Mittens reach the lowest bracelet, but the
// dare asks for a sleeve, and they're the only cloth on an arm that isn't one.
fn could_be_sleeve_on_bracelets(mark: Mark) -> Bool {
  mark.print.from != :garment(:mittens)
    and mark.print.shape.meets(arms)
    and mark.scene.figures.any(figure => figure.has(bracelets) and figure.has(mark.print.onto))
}

// They keep their place among the layers, but cover nothing.
fn without_bracelets(figure: Figure) -> Figure {
  Figure {
    ..figure,
    layers: figure.layers.map(layer => if layer.thing == bracelets {
      Layer(bracelets, Cut { fabric: Shape.empty(), front: Shape.empty() })
    } else {
      layer
    }),
  }
}

// What the sleeves of a mark's cloth would put on each layer of an arm, if these figures did its
// deed.
fn from_sleeves(mark: Mark, figures: [Figure]) -> List<Shape> {
  prints_on_arms(mark, figures)
    .filter(print => print.from == mark.print.from and print.onto != bracelets)
    .map(print => print.shape)
}

// Does a mark's deed again with these figures, but only on their arms.
fn prints_on_arms(mark: Mark, figures: [Figure]) -> List<Print> {
  cloth = mark.print.from
  giver =
    figures.first_where(figure => figure.has(cloth)) else panic("a mark's cloth isn't in its scene")
  match mark.scene.deed {
    :antic(grudge) => {
      taker = figures[if giver.animal == grudge.actor { 0 } else { 1 }]
      touches = posed_arms(taker, grudge).touches(posed_arms(giver, grudge))
      taker.pressed_by(giver, place_of(cloth, giver), touches)
    }
    :put_on(garment) | :put_back(garment) | :blown_on(garment, _) => {
      at = place_of(:garment(garment), giver)
      sleeves = arms.within(giver.layers[at].cut.fabric)
      giver.rub(at, sleeves) + giver.rub(at + 1, sleeves)
    }
    :pulled_out(_) => {
      pulled = mark.scene.pulled else panic("a garment that was pulled out isn't in its scene")
      giver.rub(pulled.seam, arms.within(pulled.layer.cut.fabric))
    }

    // Only a coat's front falls shut, and its sleeves stay where they were.
    :coat_shut => []
  }
}

fn place_of(thing: Thing, figure: Figure) -> Int {
  figure.layers.find_where(layer => layer.thing == thing) else panic("a layer isn't in its figure")
}

// The arms are in front of all the rest, so they touch just as they do on the whole animal.
fn posed_arms(figure: Figure, grudge: Grudge) -> Cutout {
  whole = cutout(figure, grudge.pose(figure.animal))
  Cutout { ..whole, shape: whole.shape.within(arms) }
}
