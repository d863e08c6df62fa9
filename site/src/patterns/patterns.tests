import ../rules/cast { Animal, Garment }

fn fabric(garment: Garment) -> Shape { cut_out(:garment(garment)).cut.fabric }

test "every garment lies on some of every animal" {
  furs = Animal.all.map(animal => cut_out(:fur(animal)).cut.fabric)
  for garment in Garment.all {
    expect furs.all(fur => not fur.within(fabric(garment)).is_empty())
  }
}

test "any coat hides the whole of a vest, a T-shirt or a jumper, and opens on most of it" {
  coat = cut_out(:garment(each(Garment.overcoat, Garment.cardigan, Garment.bathrobe))).cut
  top = fabric(each(Garment.vest, Garment.t_shirt, Garment.jumper))
  expect top.minus(coat.fabric).cells() == []
  expect top.within(coat.front).cells().size * 2 > top.cells().size
}

test "lace has holes" {
  blouse = fabric(:lace_blouse)
  expect Part.trunk.cell_at(Point(0.0, -124.0)) is some(hole) and not blouse.has(hole)
  expect Part.trunk.cell_at(Point(12.0, -124.0)) is some(thread) and blouse.has(thread)
}

// A sneeze lifts all the hats at once, without asking whether they kept any other layers apart.
test "the hats are just the garments that go on the head, and they go nowhere else" {
  head = Part.head.whole()
  for garment in Garment.all {
    cloth = fabric(garment)
    expect cloth.within(head) == if garment.is_hat() { cloth } else { Shape.empty() }
  }
}
