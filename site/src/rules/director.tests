import ../geometry/plane { Point }
import ../geometry/sheet
import ../patterns/patterns
import ./figure { Figure }
import ./pose { Cutout, cutout }

fn run(edit director: Director, seconds: Int, frames_a_second: Int = 10) -> List<Act> {
  var contacts = List<Act>()
  for _ in 0..seconds * frames_a_second {
    if director.advance(1.0 / F64(frames_a_second)) is some(act) { contacts.push(act) }
  }

  contacts
}

test "at any frame rate, each act makes contact once, and the goat soon hugs his aunt" (seed: u8) {
  var director = Director(seed)
  contacts = run(edit director, 29, frames_a_second: each(2, 60, 144))
  expect contacts.size == 4
  expect contacts[2] is :antic(:wedding_hat)
}

test "a poked animal goes next, and only once" {
  var director = Director(1)
  director.poke(:rabbit)
  director.poke(:rabbit)
  expect run(edit director, 7).map(act => act.actor()) == [:rabbit]
}

test "a squeeze is drawn in just the poses that are printed from" (grudge: Grudge, animal: Animal) {
  drawn = Playing { act: :antic(grudge), seconds: each(contact_time, release_time) }.pose(animal)
  printed = grudge.pose(animal)
  for part in sheet.Part.all {
    corner = Point(50.0, 50.0)
    gap = drawn.place(animal, part).apply(corner) - printed.place(animal, part).apply(corner)
    expect gap.length() < 0.001
  }
}

test "the boa makes its wearer sneeze, and then whoever they hug" {
  var director = Director(1)
  director.follow_boa(:goat)
  director.poke(:goat)
  expect run(edit director, 12) is [:sneeze(:goat), :antic(_), :sneeze(:sheep)]
}

test "nobody sneezes once the boa is off" {
  var director = Director(1)
  director.follow_boa(:goat)
  director.follow_boa(none)
  expect run(edit director, 120).all(act => act is :antic(_))
}

test "the boa's wearer sneezes again now and then" (seed: u8) {
  var director = Director(seed)
  director.follow_boa(:goat)
  expect run(edit director, 60).count(act => act is :sneeze(:goat)) >= 2
}

fn drawn_in(playing: Playing, animal: Animal) -> Cutout {
  cutout(Figure { animal, layers: [patterns.cut_out(:fur(animal))] }, playing.pose(animal))
}

test "clothes change on a shut coat, and clear of anyone whom they won't print on" {
  set_time_limit(3m)
  grudge = Grudge.all[each(0..Grudge.all.size)]
  animal = each(grudge.actor, grudge.target)
  for tenths in 0..35 {
    var director = Director { playing: Playing { act: :antic(grudge) }, rng: random.new(1) }
    has_printed = director.advance(F64(tenths) / 10.0) is not none
    director.break_it_up(animal)
    if director.playing is some(now) {
      expect not now.opens_coat(animal)
      if has_printed {
        expect drawn_in(now, grudge.actor).touches(drawn_in(now, grudge.target)).size == 0
      }
    }

    // Either way, the antic prints just once.
    expect run(edit director, 3).size == if has_printed { 0 } else { 1 }
  }
}

test "a drowsy family finishes its act and the sneeze that's owed, and then sleeps until it's woken" {
  var director = Director(1)
  director.follow_boa(:goat)
  expect run(edit director, 4) == [:sneeze(:goat)]
  director.poke(:goat)
  expect run(edit director, 1) == []
  director.nod_off()
  expect not director.is_asleep()
  expect run(edit director, 600) == [:antic(:wedding_hat), :sneeze(:sheep)]
  expect director.is_asleep()
  director.wake()
  expect run(edit director, 3) == [] and run(edit director, 3).size == 1
}
