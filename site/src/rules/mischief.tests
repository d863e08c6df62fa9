import ./bundle { Bundle, Tool }

fn done(family: Family) -> List<Dare> { Dare.all.filter(dare => dare.is_done(family)) }

// A family in which one animal has put on these clothes, and only `wet` has been dunked.
fn wearing(animal: Animal, clothes: [Garment], wet: Garment) -> Family {
  var family = Family()
  family.dunk(wet, family.layer(:garment(wet)).cut.fabric)
  for garment in clothes { family.put_on(garment, animal) }
  family
}

fn after_hug(take family: Family) -> Family {
  family.collide(:wedding_hat)
  family
}

expect done(after_hug(wearing(:goat, [:vest, :overcoat], :vest))) == [:smuggle]
expect done(after_hug(wearing(:goat, [:overcoat, :vest], :vest))) == []
expect done(after_hug(wearing(:goat, [:socks, :cardigan], :socks))) == []
expect done(after_hug(wearing(:sheep, [:vest], :vest))) == [:revenge]
expect done(wearing(:pig, [:lace_blouse, :vest], :vest)) == [:stencil]
expect done(wearing(:pig, [:vest, :lace_blouse], :vest)) == []
expect done(wearing(:pig, [:bracelets, :jumper], :jumper)) == [:bands]
expect done(wearing(:pig, [:bracelets, :vest], :vest)) == []

test "a wet hat that's sneezed along the row marks everyone" {
  var family = wearing(:donkey, [:top_hat], :top_hat)
  for _ in 0..3 { family.sneeze(:donkey) }
  expect done(family) == [:hat]
  family.sneeze(:donkey)
  expect done(family) == [:hat, :everyone]
}

test "a third dip counts once it has aired" {
  var family = Family()
  for _ in 0..3 {
    family.dunk(:socks, Part.trunk.whole())
    expect done(family) == []
    for _ in 0..12 { family.air() }
  }

  expect done(family) == [:midnight]
}

fn fabric(garment: Garment) -> Shape { patterns.cut_out(:garment(garment)).cut.fabric }

test "an antic with one wet garment does just the dares that describe it" (
  wet: Garment,
  grudge: Grudge,
  is_on_actor: Bool,
  pick: u8,
) {
  set_time_limit(120s)
  over = [Garment.cardigan, :lace_blouse, :bracelets][pick % 3]
  if wet == over { return }
  var family = wearing(if is_on_actor { grudge.actor } else { grudge.target }, [wet, over], wet)
  before = family.marks.size
  family.collide(grudge)
  has_printed = family.marks[before..].any(mark => mark.print.onto is :fur(_))

  // A coat under a coat flies open too, so what's hidden of it never shows.
  is_hidden =
    over == :cardigan and wet.shelf != :coats and not fabric(wet).within(fabric(over)).is_empty()
  expect done(family) == Dare.all.filter(
    dare => has_printed and match dare {
      :smuggle => is_hidden and is_on_actor and grudge.move == :hug
      :revenge => not is_on_actor and grudge == :wedding_hat
      else => false
    }
  )
}

expect not hint(wearing(:goat, [:vest, :jumper, :overcoat], :vest), []).contains("wait for a hug")

test "the hint says to wait for a hug just when that would smuggle the vest" {
  set_time_limit(120s)
  var clothes: List<Garment> = [:vest, :overcoat]
  extra = Garment.all[each(0..Garment.all.size)]
  if not clothes.has(extra) { clothes.insert(each(0..3), extra) }
  family = wearing(:goat, clothes, :vest)
  expect hint(family, []).contains("wait for a hug") == Dare.smuggle.is_done(after_hug(family))
}

fn on_arms(shape: Shape) -> Shape {
  shape.within(Part.left_arm.whole().plus(Part.right_arm.whole()))
}

// All the dye that a family's marks from this cloth have put on arms, and on what's worn there.
fn printed_on_arms(family: Family, cloth: Garment) -> Int {
  family.marks
    .filter(mark => mark.print.from == :garment(cloth))
    .sum(mark => { on_arms(mark.print.shape).cells().size })
}

const sleeved: List<Garment> = [
  :long_johns, :t_shirt, :jumper, :frock, :overcoat, :cardigan, :bathrobe, :lace_blouse,
]

// The same dressing is tried with the bracelets and without, to see if they kept any dye off.
test "Stripes counts just when the bracelets keep some of a sleeve's dye off an arm" (
  pick: u8,
  tool: Tool?,
  under: Garment,
  is_pulled_out: Bool,
) {
  set_time_limit(120s)
  wet = sleeved[pick % sleeved.size]
  if [wet, :bracelets, :poncho].has(under) { return }
  var bundle = Bundle { garment: wet }
  if tool is some(tie) { bundle.scatter(tie) }
  [guarded, bare] = [true, false].map(has_bracelets => {
    var family = Family()
    family.put_on(under, :pig)
    if has_bracelets { family.put_on(:bracelets, :pig) }
    family.dunk(wet, bundle.soaked(:whole))
    family.put_on(wet, :pig)
    if is_pulled_out { family.take_off(under) }
    family
  }) else panic("there are two families")

  printed = printed_on_arms(guarded, wet)
  expect Dare.bands.is_done(guarded) == (0 < printed < printed_on_arms(bare, wet))
  expect not Dare.bands.is_done(bare)
}

test "it counts for a relative's sleeve too, but not for bracelets that are worn over that sleeve" {
  set_time_limit(120s)
  grudge = Grudge.all[each(0..Grudge.all.size)]
  wearer = each(grudge.actor, grudge.target)
  [guarded, bare] = [true, false].map(has_bracelets => {
    var family = Family()
    family.dunk(:jumper, on_arms(fabric(:jumper)))
    family.put_on(:jumper, grudge.actor)
    if has_bracelets { family.put_on(:bracelets, wearer) }
    family.collide(grudge)
    family
  }) else panic("there are two families")

  [printed, unguarded] = [guarded, bare].map(family => {
    on_arms(family.layer(:fur(grudge.target)).stains.first()?.shape else Shape.empty())
  }) else panic("there are two families")

  is_held_off = not printed.is_empty() and not unguarded.is_inside(printed)
  expect Dare.bands.is_done(guarded) == (is_held_off and wearer == grudge.target)
}

// Mittens aren't sleeves, though they reach the lowest bracelet.
expect done(wearing(:pig, [:bracelets, :mittens], :mittens)) == []
