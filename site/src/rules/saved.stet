// The game as it's stored. The act that's under way is left out, so coming back drops it.
import json { Json }
import ./album { AlbumPage, Sitting }
import ./arrival { first_bundles }
import ./bundle { Bundle }
import ./cast { Garment }
import ./diary { Diary }

pub type SavedPhase = dressing | admiring(page: Int, Sitting) | undressed(page: Int, Sitting)
SavedPhase is Json

pub fn SavedPhase.sitting(self) -> Sitting? {
  match self {
    :dressing => none
    :admiring(_, sitting) | :undressed(_, sitting) => sitting
  }
}

pub data SavedGame {
  diary: Diary,
  tied: List<Bundle>,
  over_vat: Garment?,
  is_frozen: Bool,
  phase: SavedPhase,
}

SavedGame is Json { is_saved = true }

pub fn SavedGame.at_first() -> SavedGame {
  SavedGame {
    diary: Diary(),
    tied: first_bundles(),
    over_vat: :vest,
    is_frozen: false,
    phase: :dressing,
  }
}

// There's one for every garment, in order, though only those with ties need be stored.
pub fn SavedGame.bundles(self) -> List<Bundle> {
  Garment.all.map(garment => {
    @tied.first_where(bundle => bundle.garment == garment) else Bundle { garment }
  })
}

// What's stored under a page's number. One that's thrown out still holds on to its number.
pub type SavedPage = kept(AlbumPage) | thrown_out
SavedPage is Json { is_saved = true }
