import ./arrival { half_dressed }

fn outfits(family: Family) -> List<List<Garment>> {
  Animal.all.map(animal => family.outfit(animal))
}

// Few garments and two animals, so that outfits are deep and layers are often pulled out.
const picks: List<Garment> = [:vest, :jumper, :overcoat, :bloomers, :top_hat, :scarf]

type Move = change(pick: u8, is_goat: Bool) | dunk(pick: u8) | hug | oops

// The model keeps a copy of everyone's outfits from before each change.
test "taking changes back retraces the last ten, whatever the dye does" (moves: [Move; 40]) {
  set_time_limit(120s)
  var family = half_dressed(), changes = Changes(), model = List<List<List<Garment>>>()
  for move in moves.list() + List.filled(11, Move.oops) {
    match move {
      :change(pick, is_goat) => {
        garment = picks[pick % picks.size]
        animal = family.wearer(garment) else (if is_goat { :goat } else { :pig })
        change = Change { garment, animal, worn: family.worn, held: none }
        model.push(outfits(family))
        if model.size > 10 { _ = model.remove(0) }
        changes.add(change)
        family = after(family, change.step())
      }
      :dunk(pick) => if family.wearer(picks[pick % picks.size]) is none {
        family = after(family, :dunk(picks[pick % picks.size], List.filled(40, u8(200))))
      }
      :hug => family = after(family, :collide(:tuba))
      :oops => if changes.all.last() is some(change) {
        family = after(family, change.step_back())
        changes.drop_latest()
        expect outfits(family) == model.pop()
      }
    }

    expect changes.all.size == model.size
  }
}
