import ../geometry/plane { Point }
import ../geometry/sheet

fn run(edit director: Director, seconds: Int, frames_a_second: Int = 10) -> List<Act> {
  var contacts = List<Act>()
  for _ in 0..seconds * frames_a_second {
    if director.advance(1.0 / F64(frames_a_second)) is some(act) { contacts.push(act) }
  }

  contacts
}

test "at any frame rate, each act makes contact once, and the goat soon hugs his aunt" (seed: u8) {
  var director = Director(seed)
  contacts = run(edit director, 29, frames_a_second: each(2, 60, 144))
  expect contacts.size == 4
  expect contacts[2] is :antic(:wedding_hat)
}

test "a poked animal goes next, and only once" {
  var director = Director(1)
  director.poke(:rabbit)
  director.poke(:rabbit)
  expect run(edit director, 7).map(act => act.actor()) == [:rabbit]
}

test "a squeeze is drawn in just the poses that are printed from" (grudge: Grudge, animal: Animal) {
  drawn = Playing { act: :antic(grudge), seconds: each(contact_time, release_time) }.pose(animal)
  printed = grudge.pose(animal)
  for part in sheet.Part.all {
    corner = Point(50.0, 50.0)
    gap = drawn.place(animal, part).apply(corner) - printed.place(animal, part).apply(corner)
    expect gap.length() < 0.001
  }
}

test "the boa makes its wearer sneeze, and then whoever they hug" {
  var director = Director(1)
  director.follow_boa(:goat)
  director.poke(:goat)
  expect run(edit director, 12) is [:sneeze(:goat), :antic(_), :sneeze(:sheep)]
}

test "nobody sneezes once the boa is off" {
  var director = Director(1)
  director.follow_boa(:goat)
  director.follow_boa(none)
  expect run(edit director, 120).all(act => act is :antic(_))
}

test "the boa's wearer sneezes again now and then" (seed: u8) {
  var director = Director(seed)
  director.follow_boa(:goat)
  expect run(edit director, 60).count(act => act is :sneeze(:goat)) >= 2
}
