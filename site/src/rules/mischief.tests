import ../geometry/sheet { Part }
import ./grudges { Grudge }

fn done(family: Family) -> List<Dare> { Dare.all.filter(dare => dare.is_done(family)) }

// A family in which one animal has put on these clothes, and only `wet` has been dunked.
fn wearing(animal: Animal, clothes: [Garment], wet: Garment) -> Family {
  var family = Family()
  family.dunk(wet, family.layer(:garment(wet)).cut.fabric)
  for garment in clothes { family.put_on(garment, animal) }
  family
}

fn after_hug(take family: Family) -> Family {
  family.collide(:wedding_hat)
  family
}

expect done(after_hug(wearing(:goat, [:vest, :overcoat], :vest))) == [:smuggle]
expect done(after_hug(wearing(:goat, [:overcoat, :vest], :vest))) == []
expect done(after_hug(wearing(:goat, [:socks, :cardigan], :socks))) == []
expect done(after_hug(wearing(:sheep, [:vest], :vest))) == [:revenge]
expect done(wearing(:pig, [:lace_blouse, :vest], :vest)) == [:stencil]
expect done(wearing(:pig, [:vest, :lace_blouse], :vest)) == []
expect done(wearing(:pig, [:bracelets, :jumper], :jumper)) == [:stripes]
expect done(wearing(:pig, [:bracelets, :vest], :vest)) == []

// Mittens aren't sleeves, though they reach the lowest bracelet.
expect done(wearing(:pig, [:bracelets, :mittens], :mittens)) == []

test "a wet hat that's sneezed along the row marks everyone" {
  var family = wearing(:donkey, [:top_hat], :top_hat)
  for _ in 0..3 { family.sneeze(:donkey) }
  expect done(family) == [:hat]
  family.sneeze(:donkey)
  expect done(family) == [:hat, :everyone]
}

test "a third dip counts once it has aired" {
  var family = Family()
  for _ in 0..3 {
    family.dunk(:socks, Part.trunk.whole())
    expect done(family) == []
    for _ in 0..12 { family.air() }
  }

  expect done(family) == [:midnight]
}

fn fabric(garment: Garment) -> Shape { patterns.cut_out(:garment(garment)).cut.fabric }

test "an antic with one wet garment does just the dares that describe it" (
  wet: Garment,
  grudge: Grudge,
  is_on_actor: Bool,
  pick: u8,
) {
  set_time_limit(120s)
  over = [Garment.cardigan, :lace_blouse, :bracelets][pick % 3]
  if wet == over { return }
  var family = wearing(if is_on_actor { grudge.actor } else { grudge.target }, [wet, over], wet)
  before = family.marks.size
  family.collide(grudge)
  has_printed = family.marks[before..].any(mark => mark.print.onto is :fur(_))

  // A coat under a coat flies open too, so what's hidden of it never shows.
  is_hidden =
    over == :cardigan and wet.shelf != :coats and not fabric(wet).within(fabric(over)).is_empty()
  expect done(family) == Dare.all.filter(
    dare => has_printed and match dare {
      :smuggle => is_hidden and is_on_actor and grudge.move == :hug
      :revenge => not is_on_actor and grudge == :wedding_hat
      else => false
    }
  )
}

expect not hint(wearing(:goat, [:vest, :jumper, :overcoat], :vest), []).contains("wait for a hug")

test "the hint says to wait for a hug just when that would smuggle the vest" {
  set_time_limit(120s)
  var clothes: List<Garment> = [:vest, :overcoat]
  extra = Garment.all[each(0..Garment.all.size)]
  if not clothes.has(extra) { clothes.insert(each(0..3), extra) }
  family = wearing(:goat, clothes, :vest)
  expect hint(family, []).contains("wait for a hug") == Dare.smuggle.is_done(after_hug(family))
}
