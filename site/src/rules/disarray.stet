// How an animal is dressed in mid-act. The family's record always has coats shut and hats on.
import ./cast { Animal }
import ./director { Playing }
import ./figure { Figure }
import ./layer { Layer }

pub type Disarray { is_coat_open: Bool, are_hats_flying: Bool }

pub fn Disarray.new(playing: Playing?, animal: Animal) -> Disarray {
  Disarray {
    is_coat_open: playing?.opens_coat(animal) else false,
    are_hats_flying: playing?.is_blowing() else false,
  }
}

pub fn Disarray.applied_to(self, figure: Figure) -> Figure {
  layers = figure.layers.filter(layer => not (@are_hats_flying and is_hat(layer)))
  Figure { animal: figure.animal, layers, is_open: @is_coat_open }
}

fn is_hat(layer: Layer) -> Bool { layer.thing is :garment(garment) and garment.is_hat() }
