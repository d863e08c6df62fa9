import ../geometry/plane { Point }
import ./grudges { Grudge }
import ./shape { Cell }

fn spot(part: Part, x: F64, y: F64) -> Cell {
  part.cell_at(Point(x, y)) else panic("that's off the sheet")
}

const tummy = spot(:trunk, 0.0, -124.0)

fn wear_wet(edit family: Family, garment: Garment, animal: Animal) {
  family.dunk(garment, family.layer(:garment(garment)).cut.fabric)
  family.put_on(garment, animal)
}

fn let_dry(edit family: Family) {
  for _ in 0..12 { family.air() }
}

fn shade(family: Family, thing: Thing, cell: Cell) -> Int {
  family.layer(thing).shade(:outside, cell)
}

test "a vest that's smuggled under a coat still prints on the aunt a minute later" {
  var family = Family()
  wear_wet(edit family, :vest, :goat)
  family.put_on(:overcoat, :goat)
  for _ in 0..60 { family.air() }
  family.collide(Antic { grudge: :wedding_hat })
  let_dry(edit family)
  expect shade(family, :fur(:sheep), tummy) == 1

  // The coat gives nothing away, except on its lining.
  expect shade(family, :garment(:overcoat), tummy) == 0
  expect family.layer(:garment(:overcoat)).shade(:lining, tummy) == 1
}

test "a vest that was left in the air prints on nobody" {
  var family = Family()
  wear_wet(edit family, :vest, :goat)
  let_dry(edit family)
  family.collide(Antic { grudge: :wedding_hat })
  family.put_on(:vest, :pig)
  expect family.marks.map(mark => mark.print.onto) == [:fur(:goat)]
}

test "a wet relative prints back on the hugger, and a fresh mark can be passed on" {
  var family = Family()
  wear_wet(edit family, :frock, :sheep)
  family.put_on(:jumper, :goat)
  family.collide(Antic { grudge: :wedding_hat })
  family.collide(Antic { grudge: :tuba })
  trail = family.marks.map(mark => (mark.print.from.name(), mark.print.onto.name()))
  expect trail.has(("frock", "jumper")) and trail.has(("jumper", "pig"))
}

test "lace is a stencil, and bracelets leave bare bands" {
  var family = Family()
  family.put_on(:lace_blouse, :pig)
  family.put_on(:bracelets, :donkey)
  wear_wet(edit family, :vest, :pig)
  wear_wet(edit family, :jumper, :donkey)
  family.undress()
  let_dry(edit family)
  expect shade(family, :fur(:pig), tummy) == 1
  expect shade(family, :fur(:pig), spot(:trunk, 12.0, -124.0)) == 0
  expect shade(family, :fur(:donkey), spot(:left_arm, 0.0, 37.0)) == 1
  expect shade(family, :fur(:donkey), spot(:left_arm, 0.0, 48.0)) == 0
  expect family.layer(:garment(:bracelets)).stains.is_empty()
}

test "pulling out a dry layer lets a wet one reach the fur" {
  var family = Family()
  family.put_on(:overcoat, :pig)
  wear_wet(edit family, :vest, :pig)
  expect family.layer(:fur(:pig)).stains.is_empty()
  family.take_off(:overcoat)
  expect family.layer(:fur(:pig)).stains[0].is_green(tummy)
  expect family.marks[1].scene.deed == :pulled_out(:overcoat)
}

test "a sneeze blues one whole sleeve, even under a coat" {
  var family = Family()
  wear_wet(edit family, :jumper, :goat)
  family.put_on(:overcoat, :goat)
  family.sneeze(:goat)
  jumper = family.layer(:garment(:jumper))
  expect jumper.ink(:outside) == jumper.cut.fabric.minus(Part.right_arm.whole())
}

test "a sneeze blows each hat one head along, where a wet one prints" {
  var family = Family()
  family.put_on(:sun_hat, :donkey)
  family.put_on(:nightcap, :pig)
  wear_wet(edit family, :top_hat, :goat)
  family.sneeze(:goat)
  expect Animal.all.map(animal => family.outfit(animal)) == [[:nightcap], [], [], [:top_hat], []]
  expect family.marks.map(mark => mark.print.onto) == [:fur(:goat), :fur(:sheep)]
  expect family.marks[1].scene.deed == :blown_on(:top_hat, :goat)
}
