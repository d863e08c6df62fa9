// The family that's on the page. Only a var's own file can change it, so this one has just the
// three ways to do that.
import ./rules/arrival { half_dressed }
import ./rules/diary { Step }
import ./rules/life { Life }

pub live arrivals = Life(half_dressed())
pub var life = @arrivals

pub live family = @life.family

// No proof can rule out a fourth way. So the three keep a tally, which a fourth would leave wrong,
// and every page test checks it after each event.
var stain_tally = @arrivals.family.stain_count()
tested claim @family.stain_count() == @stain_tally

// Each change that a handler or the clock makes is proved to keep all the blue, and the record of
// every mark.
pub fn change(step: Step) {
  before = @life.family.stain_count()
  @life.go_through(step)
  @stain_tally += @life.family.stain_count() - before
}

pub fn fetch_fresh_family() {
  @life = @arrivals
  @stain_tally = @arrivals.family.stain_count()
}

pub fn welcome_back(returning: Life) {
  @life = returning
  @stain_tally = returning.family.stain_count()
}
