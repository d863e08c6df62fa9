// A family together with its diary, from which it can be brought back.
import ./diary { Diary, Step }
import ./family { Family, keeps_history }
import ./runs { area_of }

// `arrived` is the family as it was before the diary began.
pub type Life { arrived: Frozen<Family>, pub readonly family: Family, pub readonly diary: Diary }
  // The diary always leads to just this family, with the same dye, marks, replays and clothes.
  claim identical(some(@family), lived(@arrived.value, @diary.steps()))
  // Nothing that's done to it takes any blue away, or changes the story of a mark.
  claim every method { keeps_history(old @family, @family) }

spec fn lived(arrived: Family, steps: [Step]) -> Family? {
  last = steps.last() else return arrived
  known_after(try lived(arrived, steps[..steps.size - 1]), last)
}

// To a proof, this is none if the step would panic.
fn known_after(was: Family, step: Step) -> Family? { after(was, step) }

pub fn after(take was: Family, step: Step) -> Family {
  claim keeps_history(old was, result)

  match step {
    :dunk(garment, runs) =>
      was.dunk(garment, area_of(runs, was.layer(:garment(garment)).cut.fabric))
    :put_on(garment, animal) => was.put_on(garment, animal)
    :take_off(garment) => was.take_off(garment)
    :put_back(garment, animal, next) => was.put_back(garment, animal, next)
    :collide(grudge) => was.collide(grudge)
    :sneeze(sneezer) => was.sneeze(sneezer)
    :air => was.air()
    :undress => was.undress()
  }

  was
}

pub fn Life.new(arrived: Family) -> Life {
  Life { arrived: Frozen.of(copy arrived), family: copy arrived, diary: Diary() }
}

// A step that changes nothing isn't written down, so the diary doesn't grow by the clock.
pub fn Life.go_through(edit self, step: Step) {
  claim some(@family) == known_after(old @family, step)

  next = after(@family, step)
  if next == @family { return }
  @family = next
  @diary.add(step)
}

// Coming back gives just the family that was left, if that began as `from` did.
pub spec fn comes_back_whole(from: Life, diary: Diary, returning: Life) -> Bool {
  every left: Life {
    if left.diary == diary and identical(left.arrived, from.arrived) {
      identical(returning.family, left.family)
    }
  }
}

// The life that a diary tells of. It's quicker if this one is an earlier part of it. A long one
// takes seconds, so the caller gets a turn after each step.
pub fn Life.relive(self, diary: Diary, after_each_step: fn() = carry_on) -> Life {
  claim result.diary == diary and comes_back_whole(self, diary, result)

  start = if diary.goes_on_from(@diary) { self } else { Life(@arrived.value) }
  steps = diary.steps()
  var now = copy start.family
  for at in start.diary.steps().size..steps.size {
    invariant identical(some(now), lived(@arrived.value, steps[..at]))

    now = after(now, steps[at])
    after_each_step()
  }

  Life { arrived: @arrived, family: now, diary }
}

// For a caller who has no use for a turn.
pub fn carry_on() {}
