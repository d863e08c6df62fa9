// The family that's on the page. Only a var's own file can change it, so this one has just the
// three ways to do that.
import ./rules/arrival { half_dressed }
import ./rules/diary { Step }
import ./rules/life { Life }
import ./rules/mischief { Dare }

pub live arrivals = Life(half_dressed())
pub var life = @arrivals

pub live family = @life.family

// The dares that this family has done. None is ever undone, so each mark is looked at only once.
pub var dares_done: List<Dare> = []
tested claim @dares_done == Dare.all.filter(dare => dare.is_done(@family))

// No proof can rule out a fourth way. So the three keep a tally, which a fourth would leave wrong,
// and every page test checks it after each event.
var stain_tally = @arrivals.family.stain_count()
tested claim @family.stain_count() == @stain_tally

// Each change that a handler or the clock makes is proved to keep all the blue, and the record of
// every mark.
pub fn change(step: Step) {
  (before, first_mark) = (@life.family.stain_count(), @life.family.marks.size)
  @life.go_through(step)
  @stain_tally += @life.family.stain_count() - before
  @dares_done = Dare.all.filter(dare => {
    @dares_done.has(dare) or dare.is_done(@life.family, first_mark: first_mark)
  })
}

pub fn fetch_fresh_family() {
  @life = @arrivals
  @stain_tally = @arrivals.family.stain_count()
  @dares_done = []
}

pub fn welcome_back(returning: Life) {
  @life = returning
  @stain_tally = returning.family.stain_count()
  @dares_done = Dare.all.filter(dare => dare.is_done(returning.family))
}
