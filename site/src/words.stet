// The sentences that the page builds.
import ./rules/cast { Thing }
import ./rules/family { Mark }
import ./rules/layer { Layer }

pub fn title(thing: Thing) -> Str {
  match thing {
    :fur(animal) => animal.title
    :garment(garment) => garment.title
  }
}

pub fn condition(layer: Layer) -> Text {
  state = if layer.thing.material() == :brass {
    "dye slides right off"
  } else if layer.is_wet() {
    "green for {layer.seconds_left().with_noun("more second", "more seconds")}"
  } else if layer.stains.is_empty() {
    "not dyed yet"
  } else {
    "blue for good"
  }

  "The {title(layer.thing)}: {state}"
}

pub fn story(mark: Mark) -> Text {
  "{deed(mark)}, and the {title(mark.print.from)} printed on {spot(mark)}."
}

pub fn deed(mark: Mark) -> Text {
  victim = mark.scene.figures[0].animal.title
  match mark.scene.deed {
    :put_on(garment) => "You put the {garment.title} on {victim}"
    :pulled_out(garment) => "You pulled the {garment.title} off {victim}"
    :blown_on(hat, sneezer) => "{sneezer.title} sneezed the {hat.title} onto {victim}"
    :antic(antic) => "{antic.grudge.actor.title} {antic.grudge.move.did} {victim}"
  }
}

fn spot(mark: Mark) -> Text {
  match mark.print.onto {
    :fur(animal) if animal == mark.scene.figures[0].animal => "{animal.whose} fur"
    :fur(animal) => "{animal.title}'s own fur"
    :garment(garment) if mark.print.side == :lining => "the inside of the {garment.title}"
    :garment(garment) => "the {garment.title}"
  }
}
