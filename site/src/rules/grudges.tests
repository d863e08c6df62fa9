import ../patterns/patterns
import ./figure { Figure }
import ./pose { Cutout, cutout }

fn posed(antic: Antic, animal: Animal) -> Cutout {
  cutout(Figure { animal, layers: [patterns.cut_out(:fur(animal))] }, antic.pose(animal))
}

test "every antic reaches its target, and neither of them touches anyone else" {
  antic = Antic { grudge: Grudge.all[each(0..Grudge.all.size)], sway: each(-2, 2) }
  (actor, target) = (posed(antic, antic.grudge.actor), posed(antic, antic.grudge.target))
  expect actor.touches(target).size > 200
  for animal in Animal.all {
    if animal == antic.grudge.actor or animal == antic.grudge.target { continue }
    bystander = posed(antic, animal)
    expect (bystander.touches(actor).size, bystander.touches(target).size) == (0, 0)
  }
}
