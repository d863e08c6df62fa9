// The record of one contact: what was printed, and the scene that accounts for it.
import ./cast { Animal, Garment, Thing }
import ./figure { Figure, Print, Touch }
import ./grudges { Grudge }
import ./layer { Layer }
import ./pose { cutout }

// The ways in which two things come to touch.
pub type Deed =
  | put_on(Garment)
  | pulled_out(Garment)
  | put_back(Garment)
  | blown_on(hat: Garment, sneezer: Animal)
  | antic(Grudge)
  | coat_shut

// The figures are those who took part, as they looked just before, from back to front. A garment
// that was pulled out has already left its figure, and is kept beside it.
pub data Scene { deed: Deed, figures: List<Figure>, pulled: Pulled? = none }

// It lay just under the layer that's now at `seam`.
pub data Pulled { layer: Layer, seam: Int }

pub type Mark {
  pub readonly key number: Int,
  pub readonly print: Print,
  pub readonly scene: Frozen<Scene>,
}
  // Only green cloth prints, and a mark has just the shape and place of its contact.
  claim @scene.explains(@print)

pub fn Mark.new(number: Int, take print: Print, take scene: Frozen<Scene>) -> Mark {
  proved require scene.explains(print)

  Mark { number, print, scene }
}

// The layers that lay between the wet cloth and what it marked.
pub fn Mark.obstacles(self) -> List<Thing> {
  @scene.figures.flat_map(figure => {
    things = figure.layers.map(layer => layer.thing)
    onto = things.find(@print.onto) else return List<Thing>()

    // A relative's cloth comes from outside them all.
    from = things.find(@print.from) else things.size
    things[min(from, onto) + 1..max(from, onto)].list()
  })
}

pub spec fn Scene.explains(self, print: Print) -> Bool {
  match @deed {
    :put_on(garment) | :blown_on(garment, _) => @figures is [wearer]
      and wearer.layers.last() is some(outermost)
      and outermost.thing == :garment(garment)
      and wearer.rubs_off(wearer.layers.size - 1, outermost.cut.fabric, print)
    :pulled_out(garment) => @figures is [wearer]
      and @pulled is some(pulled)
      and pulled.layer.thing == :garment(garment)
      and wearer.rubs_off(pulled.seam, pulled.layer.cut.fabric, print)
    :put_back(garment) => @figures is [wearer] and any at, layer in wearer.layers {
      layer.thing == :garment(garment)
        and (wearer.rubs_off(at, layer.cut.fabric, print)
          or wearer.rubs_off(at + 1, layer.cut.fabric, print))
    }
    :antic(grudge) => @figures is [target, actor]
      and (actor.animal, actor.is_open) == (grudge.actor, grudge.move == :hug)
      and (target.animal, target.is_open) == (grudge.target, false)
      and (is_pressed(grudge, actor, target, print)
        or is_pressed(grudge, target, actor, print)
        or actor.passes_coat(print))
    :coat_shut => @figures is [wearer] and not wearer.is_open and wearer.rubs_on_coat(print)
  }
}

pub spec fn is_pressed(grudge: Grudge, giver: Figure, taker: Figure, print: Print) -> Bool {
  giver.presses_on(taker, contact(grudge, giver, taker), print)
}

// The two stand as the grudge poses them. Which cells then touch is only tested.
pub spec fn contact(grudge: Grudge, giver: Figure, taker: Figure) -> [Touch] {
  cutout(taker, grudge.pose(taker.animal)).touches(cutout(giver, grudge.pose(giver.animal)))
}
