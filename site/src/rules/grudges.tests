import ../patterns/patterns
import ./cast { Garment }
import ./figure { Figure, Touch }
import ./pose { Cutout, cutout }

fn posed(grudge: Grudge, animal: Animal) -> Cutout {
  cutout(Figure { animal, layers: [patterns.cut_out(:fur(animal))] }, grudge.pose(animal))
}

test "every antic reaches its target, and neither of them touches anyone else" {
  grudge = Grudge.all[each(0..Grudge.all.size)]
  (actor, target) = (posed(grudge, grudge.actor), posed(grudge, grudge.target))
  expect actor.touches(target).size > 200
  for animal in Animal.all {
    if animal == grudge.actor or animal == grudge.target { continue }
    bystander = posed(grudge, animal)
    expect (bystander.touches(actor).size, bystander.touches(target).size) == (0, 0)
  }
}

// This tries every cell against every part, with no boxes to rule any out.
fn plain_touches(one: Cutout, other: Cutout) -> List<Touch> {
  one.places.flat_map(((part, place)) => {
    one.shape.cells().filter(cell => part.has(cell)).filter_map(here => {
      point = place.apply(part.middle_of(here))
      there = try other.cell_at(point)
      if part.has(try one.cell_at(point)) { some(Touch { here, there }) } else { none }
    })
  })
}

fn posed_in(garment: Garment, grudge: Grudge, animal: Animal) -> Cutout {
  layers = [patterns.cut_out(:fur(animal)), patterns.cut_out(:garment(garment))]
  cutout(Figure { animal, layers }, grudge.pose(animal))
}

test "an antic's touches are those that a plain search finds" (
  grudge: Grudge,
  clothes: (Garment, Garment),
) {
  set_time_limit(120s)
  actor = posed_in(clothes.0, grudge, grudge.actor)
  target = posed_in(clothes.1, grudge, grudge.target)
  expect actor.touches(target) == plain_touches(actor, target)
  expect target.touches(actor) == plain_touches(target, actor)
}
