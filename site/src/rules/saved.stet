// The game as it's stored. The act that's under way is left out, so coming back drops it.
import json { Json }
import ./arrival { first_bundles }
import ./bundle { Bundle }
import ./cast { Garment }
import ./diary { Diary }
import ./director { Playing }

// The moment of a portrait.
pub data Sitting is Json { diary: Diary, playing: Playing? }

pub type SavedPhase = dressing | admiring(Sitting) | undressed(Sitting)
SavedPhase is Json

pub data SavedGame {
  diary: Diary,
  tied: List<Bundle>,
  over_vat: Garment?,
  is_frozen: Bool,
  phase: SavedPhase,
}

SavedGame is Json { is_saved = true }

pub fn SavedGame.at_first() -> SavedGame {
  SavedGame {
    diary: Diary(),
    tied: first_bundles(),
    over_vat: :vest,
    is_frozen: false,
    phase: :dressing,
  }
}
