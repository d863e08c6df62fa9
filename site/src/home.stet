// The family that's on the page. Only a var's own file can change it, so this one has just the two
// ways to do that.
import ./rules/arrival { half_dressed }
import ./rules/family { Family, keeps_history }

pub live arrivals = half_dressed()
pub var family = @arrivals

// No proof can rule out a third way. So the two keep a tally, which a third would leave wrong, and
// every page test checks it after each event.
var stain_tally = @arrivals.stain_count()
tested claim @family.stain_count() == @stain_tally

pub fn change(how: fn(edit Family)) {
  before = @family.stain_count()
  apply(edit @family, how)
  @stain_tally += @family.stain_count() - before
}

pub fn fetch_fresh_family() {
  @family = @arrivals
  @stain_tally = @arrivals.stain_count()
}

fn apply(edit changing: Family, how: fn(edit Family)) {
  // This is proved for each change that a handler or the clock passes in: it keeps all the blue,
  // and the record of every mark.
  claim keeps_history(old changing, changing)

  how(edit changing)
}
