import ./bundle { Bundle, Tool }
import ./cast { Garment }
import ./family { Family }
import ./mischief { Dare }

fn on_arms(shape: Shape) -> Shape {
  shape.within(Part.left_arm.whole().plus(Part.right_arm.whole()))
}

// All the dye that a family's marks from this cloth have put on arms, and on what's worn there.
fn printed_on_arms(family: Family, cloth: Garment) -> Int {
  family.marks
    .filter(mark => mark.print.from == :garment(cloth))
    .sum(mark => { on_arms(mark.print.shape).cells().size })
}

const sleeved: List<Garment> = [
  :long_johns, :t_shirt, :jumper, :frock, :overcoat, :cardigan, :bathrobe, :lace_blouse,
]

// The same dressing is tried with the bracelets and without, to see if they kept any dye off.
test "Stripes counts just when the bracelets keep some of a sleeve's dye off an arm" (
  pick: u8,
  tool: Tool?,
  under: Garment,
  is_pulled_out: Bool,
) {
  set_time_limit(120s)
  wet = sleeved[pick % sleeved.size]
  if [wet, :bracelets, :poncho].has(under) { return }
  var bundle = Bundle { garment: wet }
  if tool is some(tie) { bundle.scatter(tie) }
  [guarded, bare] = [true, false].map(has_bracelets => {
    var family = Family()
    family.put_on(under, :pig)
    if has_bracelets { family.put_on(:bracelets, :pig) }
    family.dunk(wet, bundle.soaked(:whole))
    family.put_on(wet, :pig)
    if is_pulled_out { family.take_off(under) }
    family
  }) else panic("there are two families")

  printed = printed_on_arms(guarded, wet)
  expect Dare.stripes.is_done(guarded) == (0 < printed < printed_on_arms(bare, wet))
  expect not Dare.stripes.is_done(bare)
}

test "it counts for a relative's sleeve too, but not for bracelets that are worn over that sleeve" {
  set_time_limit(120s)
  grudge = Grudge.all[each(0..Grudge.all.size)]
  wearer = each(grudge.actor, grudge.target)
  [guarded, bare] = [true, false].map(has_bracelets => {
    var family = Family()
    family.dunk(:jumper, on_arms(family.layer(:garment(:jumper)).cut.fabric))
    family.put_on(:jumper, grudge.actor)
    if has_bracelets { family.put_on(:bracelets, wearer) }
    family.collide(grudge)
    family
  }) else panic("there are two families")

  [printed, unguarded] = [guarded, bare].map(family => {
    on_arms(family.layer(:fur(grudge.target)).stains.first()?.shape else Shape.empty())
  }) else panic("there are two families")

  is_held_off = not printed.is_empty() and not unguarded.is_inside(printed)
  expect Dare.stripes.is_done(guarded) == (is_held_off and wearer == grudge.target)
}

test "a relative's poncho has no sleeve, but counts by printing between the bracelets" {
  var family = Family()
  family.dunk(:poncho, family.layer(:garment(:poncho)).cut.fabric)
  family.put_on(:poncho, :sheep)
  family.put_on(:bracelets, :goat)
  family.collide(:wedding_hat)
  expect Dare.stripes.is_done(family) and not family.marks.any(is_held_off)
}

test "a lace sleeve can miss the gaps, but counts because the bracelets hold some of it off" {
  var family = Family()
  family.dunk(:lace_blouse, family.layer(:garment(:lace_blouse)).cut.fabric)
  for garment in [Garment.bracelets, :lace_blouse] { family.put_on(garment, :pig) }
  expect Dare.stripes.is_done(family) and not family.marks.any(lies_between_bracelets)
}
