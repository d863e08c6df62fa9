// Relives a diary a little at a time, so that the page can say who's on the way, and take a press.
import ./rules/diary { Diary }
import ./rules/family { Family }
import ./rules/life { Life, comes_back_whole }

const longest_stint = 100ms

// When the browser last had a turn.
pub type Pace { rested: MonotonicTime }

pub fn Pace.new() -> Pace { Pace { rested: Clock.monotonic() } }

fn Pace.rest_if_due(edit self) {
  if Clock.monotonic() - @rested < longest_stint { return }
  await sleep(1ms)
  @rested = Clock.monotonic()
}

// It's quicker if `from` is an earlier part of the same life.
pub fn Pace.relive(edit self, from: Life, diary: Diary) -> Life {
  claim result.diary == diary and comes_back_whole(from, diary, result)

  await from.relive(diary, after_each_step: () => @rest_if_due())
}

// With no more stains than this, a family is drawn in a moment.
const few_stains = 100

// Drawing can't be broken off, so the browser gets time to show what the page says first.
pub fn pause_before_drawing(family: Family) {
  if family.stain_count() > few_stains { await sleep(30ms) }
}
