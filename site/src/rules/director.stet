// Decides who fidgets next, and keeps the time of each act.
import json { Json }
import random { Rng }
import ./cast { Animal }
import ./grudges { Act, Grudge }
import ./pose { Pose, at_rest }

// An act is an approach, a squeeze and a retreat. These are the seconds at which each ends.
pub const contact_time = 1.5
pub const release_time = 2.4
pub const end_time = 3.5

const rest_time = 3.5

pub data Playing { act: Act, seconds: F64 = 0.0 }
Playing is Json

// This rises from 0 to 1, stays there for the squeeze, and falls again.
pub fn closeness(seconds: F64) -> F64 {
  linear = min(seconds / contact_time, (end_time - seconds) / (end_time - release_time))
  t = linear.clamp(0.0, 1.0)
  t * t * (3.0 - 2.0 * t)
}

pub fn Playing.is_squeezing(self) -> Bool { contact_time <= @seconds < release_time }

pub fn Playing.is_blowing(self) -> Bool { @act is :sneeze(_) and @is_squeezing() }

// An antic prints as the squeeze begins, and a sneeze when the hats come down.
fn Playing.has_landed(self) -> Bool {
  @seconds >= (if @act is :sneeze(_) { release_time } else { contact_time })
}

pub fn Playing.pose(self, animal: Animal) -> Pose {
  (rest, peak) = (at_rest(animal), @act.pose(animal))
  progress = closeness(@seconds)

  // They trot over first, and strike the pose at the last moment.
  var pose = rest.toward(peak, progress.powi(4))
  pose.x = rest.toward(peak, progress).x
  strides = ((peak.x - rest.x).abs() / 70.0).floor()
  pose.hop += 12.0 * (180.0 * strides * progress).to_radians().sin().abs()
  pose
}

// A hugger's coat flies open.
pub fn Playing.opens_coat(self, animal: Animal) -> Bool {
  @act is :antic(grudge)
    and grudge.move == :hug
    and grudge.actor == animal
    and closeness(@seconds) > 0.5
}

pub type Director {
  pub readonly playing: Playing? = none,
  pub readonly poked: Animal? = none,
  boa_wearer: Animal? = none,
  tickled: Animal? = none,
  is_drowsy: Bool = false,
  rested: F64 = 0.0,
  turns: Int = 0,
  pokes: Map<Animal, Int> = Map(),
  rng: Rng,
}
  claim @tickled is none or @boa_wearer is not none
  // Poking someone or breaking up a squeeze can't start a sneeze, or stifle one.
  claim every pub method except [follow_boa, advance] {
    @tickled == old @tickled
      and @boa_wearer == old @boa_wearer
      and @playing?.act == (old @playing)?.act
  }

// Whoever has the boa on already isn't tickled by it.
pub fn Director.new(seed: Int, boa_wearer: Animal? = none) -> Director {
  claim result.playing is none and result.tickled is none and not result.is_drowsy
  claim result.boa_wearer == boa_wearer

  Director { boa_wearer, rng: random.new(seed) }
}

// A drowsy family still finishes the act that's under way, and any sneeze that's owed.
pub fn Director.is_asleep(self) -> Bool { @is_drowsy and @playing is none and @tickled is none }

pub fn Director.nod_off(edit self) {
  claim @is_drowsy

  @is_drowsy = true
}

// They take a whole rest to come round, so that the poke which woke them goes first.
pub fn Director.wake(edit self) {
  claim not @is_drowsy

  if @is_asleep() { @rested = 0.0 }
  @is_drowsy = false
}

// A poked animal goes next.
pub fn Director.poke(edit self, animal: Animal) { @poked = animal }

// Steps an animal out of its antic for a change of clothes, so that those are seen to touch just
// what they print on. A hugger who has yet to arrive only goes back far enough to shut their coat.
pub fn Director.break_it_up(edit self, animal: Animal) {
  now = @playing else return
  if now.act is :antic(_) and now.act.involves(animal) and now.has_landed() {
    @playing = Playing { ..now, seconds: end_time }
  } else if now.opens_coat(animal) {
    @playing = Playing { ..now, seconds: contact_time / 2.0 }
  }
}

// The boa tickles whoever has just been given it, and goes on doing so now and then.
pub fn Director.follow_boa(edit self, wearer: Animal?) {
  claim @boa_wearer == wearer
  claim @tickled == if wearer == old @boa_wearer { old @tickled } else { wearer }

  if wearer != @boa_wearer { @tickled = wearer }
  @boa_wearer = wearer
}

// It also tickles anyone whom an antic brings up against it.
fn Director.brush_feathers(edit self, grudge: Grudge) {
  if @boa_wearer == grudge.actor { @tickled = grudge.target }
  if @boa_wearer == grudge.target { @tickled = grudge.actor }
}

// Moves time on, and gives the act that has just made contact, if there is one.
pub fn Director.advance(edit self, seconds: F64) -> Act? {
  // Only the act that's on the stage makes contact.
  claim result is none or result == (old @playing)?.act

  // Whoever has been tickled sneezes next, and no sneeze starts unless the boa is being worn.
  claim if old @playing is none and old @tickled is some(animal) {
    @playing?.act == Act.sneeze(animal)
  }

  claim if @playing?.act is some(:sneeze(_)) and @playing?.act != (old @playing)?.act {
    old @boa_wearer is not none
  }

  claim if result is some(:antic(grudge)) and @boa_wearer == grudge.actor {
    @tickled == grudge.target
  }

  claim if result is some(:antic(grudge)) and @boa_wearer == grudge.target {
    @tickled == grudge.actor
  }

  // Otherwise a tickle waits until the act is over.
  claim (result is some(:antic(met)) and (@boa_wearer == met.actor or @boa_wearer == met.target))
    or old @playing is none
    or @tickled == old @tickled
  claim old @playing is none or @playing is none or @playing?.act == (old @playing)?.act
  claim @boa_wearer == old @boa_wearer and @is_drowsy == old @is_drowsy

  // A drowsy family begins nothing but the sneeze that's owed, and a sleeping one makes no contact.
  claim if @is_drowsy and old @playing is none and old @tickled is none { @playing is none }
  claim if (old self).is_asleep() { result is none and @is_asleep() }

  if @playing is some(was) {
    now = Playing { act: was.act, seconds: was.seconds + seconds }
    @playing = if now.seconds < end_time { now } else { none }
    if was.has_landed() or not now.has_landed() { return none }
    if now.act is :antic(grudge) { @brush_feathers(grudge) }
    return now.act
  }

  @rested += seconds
  if @next_act() is some(act) {
    @playing = Playing { act }
    @rested = 0.0
  }

  none
}

fn Director.next_act(edit self) -> Act? {
  if @tickled.take() is some(animal) { return Act.sneeze(animal) }
  if @is_drowsy { return none }
  if @poked.take() is some(animal) { return @retaliation(animal) }
  if @rested < rest_time { return none }
  @turns += 1

  // Whoever is waiting for the goat to hug his aunt never has to wait long.
  if @turns % 4 == 3 { return Act.antic(:wedding_hat) }
  if @turns % 4 == 0 and @boa_wearer is some(animal) { return Act.sneeze(animal) }
  grudge = try @rng.choice(Grudge.all.filter(other => other != :wedding_hat))
  Act.antic(grudge)
}

// Each poke brings out the animal's next grudge.
fn Director.retaliation(edit self, animal: Animal) -> Act {
  theirs = Grudge.all.filter(grudge => grudge.actor == animal)
  so_far = @pokes.get(animal) else 0
  @pokes[animal] = so_far + 1
  Act.antic(theirs[so_far % theirs.size])
}
