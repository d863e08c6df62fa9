// What the family holds against each other, and the poses in which they settle it.
import json { Json }
import ./cast { Animal }
import ./pose { Pose, at_rest, build, stage_width }

pub table Move | did: Str       | noise: Str {
  hug          | "hugged"       | "SQUISH!"
  pat          | "patted"       | "PAT PAT!"
  pinch        | "pinched"      | "TWEAK!"
  bump         | "bumped"       | "BOMP!"
  butt         | "headbutted"   | "OOF!"
  nap          | "dozed off on" | "ZZZ"
}

pub table Grudge | actor: Animal | move: Move | target: Animal | reason: Str {
  wedding_hat    | :goat         | :hug       | :sheep         | "Sorry I ate your wedding hat!"
  tuba           | :goat         | :hug       | :pig           | "No hard feelings about the tuba?"
  taller         | :goat         | :pat       | :rabbit        | "Still not grown, then?"
  teapot         | :donkey       | :pinch     | :pig           | "You sold my good teapot."
  postcard       | :donkey       | :pat       | :sheep         | "Not one postcard since Easter."
  armchair       | :pig          | :nap       | :donkey        | "Well, you took my armchair."
  trifle         | :pig          | :bump      | :sheep         | "That was MY trifle, Maud."
  ballet         | :sheep        | :pinch     | :rabbit        | "Who told the vicar my age?"
  speech         | :sheep        | :bump      | :pig           | "That's for the wedding speech."
  cheeks         | :rabbit       | :butt      | :sheep         | "Stop pinching my cheeks!"
  birthday       | :rabbit       | :hug       | :donkey        | "Socks again? You shouldn't have."
}

// Nobody touches the goat. That doesn't stop the goat from touching them.
claim every grudge: Grudge { grudge.target != :goat and grudge.target != grudge.actor }

claim every animal: Animal {
  any grudge: Grudge { grudge.actor == animal }
}

// A grudge is always acted out in the same pose, so a second hug deepens the first one's stars.
pub type Act = antic(Grudge) | sneeze(Animal)
Act is Json

pub fn Act.actor(self) -> Animal {
  match self {
    :antic(grudge) => grudge.actor
    :sneeze(animal) => animal
  }
}

pub fn Act.involves(self, animal: Animal) -> Bool {
  @actor() == animal or (self is :antic(grudge) and grudge.target == animal)
}

// The poses at the moment of contact, for an actor who comes from the left to a target at 0.
table actor_pose(move: Move) -> Pose {
  :hug   => Pose { x: -6.0, lean: -6.0, nod: -28.0, left_arm: 105.0, right_arm: 88.0 }
  :pat   => Pose { x: -132.0, nod: -8.0, right_arm: 68.0 }
  :pinch => Pose { x: -150.0, lean: 3.0, nod: 6.0, right_arm: 122.0 }
  :bump  => Pose { x: -22.0, hop: 10.0, lean: -17.0, nod: -10.0, left_arm: 80.0, right_arm: 150.0 }
  :butt  => Pose { x: -180.0, hop: 34.0, lean: 56.0, nod: 10.0, left_arm: 50.0, right_arm: 10.0 }
  :nap   => Pose { x: -150.0, hop: 8.0, lean: 17.0, nod: 20.0, left_arm: 8.0, right_arm: 40.0 }
}

table target_pose(move: Move) -> Pose {
  :hug   => Pose { lean: 6.0, nod: 28.0, left_arm: 70.0, right_arm: 55.0 }
  :pat   => Pose { nod: -10.0, left_arm: 30.0, right_arm: 50.0 }
  :pinch => Pose { nod: -14.0, right_arm: 55.0 }
  :bump  => Pose { hop: 14.0, lean: 9.0, nod: 14.0, left_arm: 110.0, right_arm: 45.0 }
  :butt  => Pose { hop: 8.0, nod: -16.0, left_arm: 130.0, right_arm: 130.0 }
  :nap   => Pose { lean: 5.0, nod: 16.0, right_arm: 40.0 }
}

// How an animal stands at the height of an act, which is when anything is printed.
pub fn Act.pose(self, animal: Animal) -> Pose {
  match self {
    :antic(grudge) => grudge.pose(animal)
    :sneeze(sneezer) if sneezer == animal => Pose {
      ..at_rest(animal),
      nod: 14.0,
      right_arm: -125.0,
    }
    :sneeze(sneezer) => Pose { ..at_rest(animal), lean: 6.0 * F64(direction(sneezer, animal)) }
  }
}

// This is -1 if the second animal stands to the left of the first, and otherwise 1.
pub fn direction(from: Animal, to: Animal) -> Int {
  if Int(to) < Int(from) { -1 } else { 1 }
}

pub fn Grudge.pose(self, animal: Animal) -> Pose {
  (actor, target) = (@actor, @target)
  if animal != actor and animal != target { return @making_room(animal) }
  var pose = if animal == actor { actor_pose(@move) } else { target_pose(@move) }

  // The shorter one jumps or is lifted, except to butt a tummy.
  tallest = max(build(actor).1, build(target).1)
  if @move != :butt { pose.hop += 180.0 * (tallest - build(animal).1) }
  if direction(actor, target) < 0 { pose = pose.mirrored() }

  // Those at the ends of the row are pulled in a little, so that they stay in the picture.
  Pose { ..pose, x: pose.x + at_rest(target).x.clamp(160.0, stage_width - 160.0) }
}

// Those in the way shuffle along into the actor's place, and the target's other neighbor shrinks
// back.
fn Grudge.making_room(self, animal: Animal) -> Pose {
  heading = direction(@actor, @target)
  past_actor = (Int(animal) - Int(@actor)) * heading
  past_target = (Int(animal) - Int(@target)) * heading
  if past_actor > 0 and past_target < 0 {
    return Pose { ..at_rest(Animal.all[Int(animal) - heading]), left_arm: 8.0, right_arm: 8.0 }
  }

  if past_target < 0 { return at_rest(animal) }
  step = if past_target == 1 { 44.0 } else { 14.0 }
  Pose { x: at_rest(animal).x + step * F64(heading), left_arm: 6.0, right_arm: 6.0 }
}
