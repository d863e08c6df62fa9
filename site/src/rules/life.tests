import ./arrival { first_bundles, half_dressed }
import ./cast { Animal, Garment }
import ./runs { runs_of }

fn dunk(life: Life, garment: Garment) -> Step {
  fabric = life.family.layer(:garment(garment)).cut.fabric
  :dunk(garment, runs_of(first_bundles()[Int(garment)].soaked(:whole), fabric))
}

test "each step does what the family's own method does, and its diary does it again" {
  var life = Life(half_dressed()), plain = half_dressed()
  life.go_through(dunk(life, :vest))
  plain.dunk(:vest, first_bundles()[0].soaked(:whole))
  halfway = life
  steps: List<Step> = [
    :put_on(:vest, :goat),
    :put_on(:overcoat, :goat),
    :air,
    :collide(:wedding_hat),
    :sneeze(:sheep),
    :take_off(:overcoat),
    :air,
  ]
  for step in steps { life.go_through(step) }
  plain.put_on(:vest, :goat)
  plain.put_on(:overcoat, :goat)
  plain.air()
  plain.collide(:wedding_hat)
  plain.sneeze(:sheep)
  plain.take_off(:overcoat)
  plain.air()
  expect life.family == plain and plain.marks.size == 4
  expect Life(half_dressed()).relive(life.diary) == life and halfway.relive(life.diary) == life
  expect life.relive(halfway.diary) == halfway
}

test "the diary doesn't grow while nothing changes" {
  var life = Life(half_dressed())
  life.go_through(dunk(life, :socks))
  for _ in 0..30 {
    life.go_through(:air)
    life.go_through(:collide(:tuba))
    life.go_through(:take_off(:vest))
  }

  expect life.diary.steps().size == 13
}
