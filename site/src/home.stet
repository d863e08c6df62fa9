// The family that's on the page. Only a var's own file can change it, so this one has just the two
// ways to do that.
import ./rules/arrival { half_dressed }
import ./rules/family { Family, keeps_history }

pub live arrivals = half_dressed()
pub var family = @arrivals

pub fn change(how: fn(edit Family)) { apply(edit @family, how) }
pub fn fetch_fresh_family() { @family = @arrivals }

fn apply(edit changing: Family, how: fn(edit Family)) {
  // This is proved for each change that a handler or the clock passes in: it keeps all the blue,
  // and the record of every mark.
  claim keeps_history(old changing, changing)

  how(edit changing)
}
