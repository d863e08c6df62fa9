fn done(family: Family) -> List<Dare> { Dare.all.filter(dare => dare.is_done(family)) }

// A family in which one animal has put on these clothes, and only `wet` has been dunked.
fn wearing(animal: Animal, clothes: [Garment], wet: Garment) -> Family {
  var family = Family()
  family.dunk(wet, family.layer(:garment(wet)).cut.fabric)
  for garment in clothes { family.put_on(garment, animal) }
  family
}

fn after_hug(take family: Family) -> Family {
  family.collide(:wedding_hat)
  family
}

expect done(after_hug(wearing(:goat, [:vest, :overcoat], :vest))) == [:smuggle]
expect done(after_hug(wearing(:goat, [:overcoat, :vest], :vest))) == []
expect done(after_hug(wearing(:goat, [:socks, :cardigan], :socks))) == []
expect done(after_hug(wearing(:sheep, [:vest], :vest))) == [:revenge]
expect done(wearing(:pig, [:lace_blouse, :vest], :vest)) == [:stencil]
expect done(wearing(:pig, [:vest, :lace_blouse], :vest)) == []
expect done(wearing(:pig, [:bracelets, :jumper], :jumper)) == [:bands]
expect done(wearing(:pig, [:bracelets, :vest], :vest)) == []

test "a wet hat that's sneezed along the row marks everyone" {
  var family = wearing(:donkey, [:top_hat], :top_hat)
  for _ in 0..3 { family.sneeze(:donkey) }
  expect done(family) == [:hat]
  family.sneeze(:donkey)
  expect done(family) == [:hat, :everyone]
}

test "a third dip counts once it has aired" {
  var family = Family()
  for _ in 0..3 {
    family.dunk(:socks, Part.trunk.whole())
    expect done(family) == []
    for _ in 0..12 { family.air() }
  }

  expect done(family) == [:midnight]
}
