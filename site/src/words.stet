// The sentences that the page builds.
import ./rules/cast { Thing }
import ./rules/layer { Layer }

pub fn title(thing: Thing) -> Str {
  match thing {
    :fur(animal) => animal.title
    :garment(garment) => garment.title
  }
}

pub fn condition(layer: Layer) -> Text {
  state = if layer.thing.material() == :brass {
    "dye slides right off"
  } else if layer.is_wet() {
    "green for {layer.seconds_left().with_noun("more second", "more seconds")}"
  } else if layer.stains.is_empty() {
    "not dyed yet"
  } else {
    "blue for good"
  }

  "The {title(layer.thing)}: {state}"
}
