import ../patterns/patterns
import ./figure { Figure }
import ./pose { Cutout, cutout }

fn posed(grudge: Grudge, animal: Animal) -> Cutout {
  cutout(Figure { animal, layers: [patterns.cut_out(:fur(animal))] }, grudge.pose(animal))
}

test "every antic reaches its target, and neither of them touches anyone else" {
  grudge = Grudge.all[each(0..Grudge.all.size)]
  (actor, target) = (posed(grudge, grudge.actor), posed(grudge, grudge.target))
  expect actor.touches(target).size > 200
  for animal in Animal.all {
    if animal == grudge.actor or animal == grudge.target { continue }
    bystander = posed(grudge, animal)
    expect (bystander.touches(actor).size, bystander.touches(target).size) == (0, 0)
  }
}
