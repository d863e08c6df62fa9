// An animal who is playing its part in an act, and the words that go with it.
import ../rules/cast { Animal }
import ../rules/director { Playing, contact_time }
import ../rules/disarray { Disarray }
import ../rules/figure { Figure }
import ../rules/grudges { direction }
import ../rules/pose { Pose, at_rest, stage_width }
import ./cloth { Detail }
import ./doll { Doll }
import ./face { Mood }
import ./lettering { Lettering }

// Whoever is acting stands in front of the rest.
pub fn back_to_front(playing: Playing?) -> List<Animal> {
  Animal.all.sorted_by(animal => playing?.act.actor() == animal)
}

fn mood(playing: Playing, animal: Animal) -> Mood {
  has_met = playing.seconds >= contact_time
  match playing.act {
    :sneeze(sneezer) if sneezer == animal => :sneezy
    :sneeze(_) if has_met => :startled
    :antic(grudge) if grudge.actor == animal => if has_met or animal == :goat {
      :gleeful
    } else {
      :cross
    }
    :antic(grudge) if grudge.target == animal => if has_met and not playing.is_squeezing() {
      :cross
    } else {
      :startled
    }
    else => :calm
  }
}

// Everyone watches the actor, who watches the target.
fn gaze(playing: Playing, animal: Animal) -> F64 {
  watched = match playing.act {
    :antic(grudge) if grudge.actor == animal => grudge.target
    else => playing.act.actor()
  }

  F64(direction(animal, watched))
}

pub view Performer(
  figure: Figure,
  playing: Playing?,
  resting_mood: Mood = :calm,
  detail: Detail = :touchable,
) {
  live animal = figure.animal

  // An act changes with every frame, but this seldom does, so the figure isn't dressed each time.
  live disarray = Disarray(playing, @animal)
  live dressed = @disarray.applied_to(figure)

  <Doll
    figure={@dressed}
    pose={playing?.pose(@animal) else at_rest(@animal)}
    mood={playing.map(now => mood(now, @animal)) else resting_mood}
    gaze={playing.map(now => gaze(now, @animal)) else 0.0}
    detail={detail}
  />
}

fn is_marked(bare: Figure) -> Bool { not bare.layers[0].stains.is_empty() }

// An animal who has undressed throws up an arm if it finds anything.
pub fn stance(bare: Figure) -> Pose {
  rest = at_rest(bare.animal)
  if is_marked(bare) { Pose { ..rest, nod: -9.0, right_arm: 138.0 } } else { rest }
}

pub view Bare(figure: Figure) {
  live feeling: Mood = if not is_marked(figure) {
    :calm
  } else if figure.animal is :goat | :rabbit {
    :gleeful
  } else {
    :startled
  }

  <Doll figure={figure} pose={stance(figure)} mood={@feeling}/>
}

pub view Speech(playing: Playing) {
  (line, noise, scene) = match playing.act {
    :antic(grudge) => (grudge.reason, grudge.move.noise, grudge.target)
    :sneeze(sneezer) => ("Ah… aah… feathers…", "ACHOO!", sneezer)
  }

  across = (100.0 * playing.pose(playing.act.actor()).x / stage_width).clamp(19.0, 81.0)

  // The noise goes over everyone's heads, on whichever side of the speech has more room.
  if playing.is_squeezing() {
    <p class="noise" class.leftward={at_rest(scene).x > stage_width / 2.0} style.left="{across}%">
      <Lettering text={noise}/>
    </p>
  }
  <p class="speech" style.left="{across}%">{line}</p>
}
