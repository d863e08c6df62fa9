// A stored diary is relived by today's rules and patterns. So a change to those would change every
// family and album that people have kept. If that fails a test here, keep the old ones for old
// diaries.
import crc
import random
import ../geometry/pen
import ../geometry/sheet { Part }
import ../geometry/tracing
import ./arrival { half_dressed }
import ./cast { Animal, Thing, thing_count }
import ./family { Family }
import ./grudges { Grudge }
import ./indigo
import ./life { Life }

// Where all the dye is, and how green.
fn fingerprint(family: Family) -> u32 {
  var sum: u32 = 0
  for index in 0..thing_count {
    for stain in family.layer(Thing.at(index)).stains {
      for patch in stain.patches() {
        cells = patch.shape.cells()
        sum = crc.crc32(
          sum,
          "{index} {patch.seconds_left} {cells.size} {cells.sum(cell => Int(cell))}",
        )
      }
    }
  }

  sum
}

test "a diary with every garment, antic and sneeze leads where it did when diaries were first kept" {
  set_time_limit(120s)
  var diary = Diary()
  for i, garment in Garment.all {
    diary.add(:dunk(garment, List.filled(250, u8(90))))
    diary.add(:put_on(garment, Animal.all[i % 5]))
    diary.add(:collide(Grudge.all[i % 11]))
    diary.add(:air)
    if i % 5 == 4 { diary.add(:sneeze(Animal.all[i / 5])) }
    if i % 7 == 6 { diary.add(:take_off(Garment.all[i - 5])) }
  }

  family = Life(half_dressed()).relive(diary).family
  expect family.marks.size == 310 and fingerprint(family) == 193948704
}

// Any steps at all, but with most of the clothes on Gordon, so that his hugs have many layers.
fn drawn_diary(seed: Int) -> Diary {
  var rng = random.new(seed), diary = Diary()
  for _ in 0..40 {
    (garment, other) = (Garment.all[rng.below(26)], Garment.all[rng.below(26)])
    animal = if rng.below(2) == 0 { Animal.goat } else { Animal.all[rng.below(5)] }
    if rng.below(4) > 0 {
      diary.add(:dunk(garment, List.filled_by(300, _ => u8(rng.below(90)))))
    }

    diary.add(
      if rng.below(5) == 0 { :put_back(garment, animal, other) } else { :put_on(garment, animal) }
    )
    for _ in 0..rng.below(8) { diary.add(:air) }
    diary.add(match rng.below(8) {
      0 => :sneeze(animal)
      1 => :take_off(other)
      2 | 3 => :collide(:wedding_hat)
      else => :collide(Grudge.all[rng.below(11)])
    })
  }

  diary
}

// Each mark in order, with what its replay has in it, and every outline that the dye is drawn with.
fn marks_and_outlines(family: Family) -> u32 {
  var sum: u32 = 0
  for mark in family.marks {
    cast = mark.scene.figures.flat_map(figure => figure.layers)
    sum = crc.crc32(sum, "{mark.print.from.name()} {mark.print.onto.name()} {mark.print.side.name}")
    sum = crc.crc32(sum, cast.map(layer => "{layer.thing.name()} {layer.seconds_left()}").join(" "))
  }

  for index in 0..thing_count {
    layer = family.layer(Thing.at(index))
    for part in Part.all {
      depths = indigo.depths(layer.blue_coats(:outside), part)
      sum = crc.crc32(sum, depths.map(depth => "{depth.coats}").join(" "))
      for shape in layer.stains.map(stain => stain.shape) + depths.map(depth => depth.shape) {
        sum = crc.crc32(sum, pen.loops_svg(tracing.outline(shape, part)))
      }
    }
  }

  sum
}

test "diaries of any steps lead to the dye, marks and outlines that they always have" {
  set_time_limit(120s)
  (seed, pinned) = each(
    (1, (292, u32(905294042), u32(3299203659))),
    (2, (328, 1883262609, 1628619750)),
    (3, (624, 219753011, 2325234213)),
  )
  family = Life(half_dressed()).relive(drawn_diary(seed)).family
  expect (family.marks.size, fingerprint(family), marks_and_outlines(family)) == pinned
}

const first_diary =
  `{"kinds":[{"dunk":["socks","AP8="]},"air",{"put_on":["socks","goat"]}],"order":[0,1,1,2]}`

test "a game and a page that were stored by the first version still read" {
  sitting = `{"diary":` + first_diary + `,"playing":{"act":{"antic":"tuba"},"seconds":1.5}}`
  game = json.decode<SavedGame>(
    `{"diary":`
      + first_diary
      + `,"tied":[{"garment":"vest","ties":[{"tool":"moon","at":{"x":120.5,"y":99}}]}]`
      + `,"over_vat":"vest","is_frozen":true,"phase":{"admiring":[7,`
      + sitting
      + `]}}`
  )
  family = Life(half_dressed()).relive(game.diary).family
  expect family.outfit(:goat) == [:socks] and family.layer(:garment(:socks)).seconds_left() == 10
  expect family.layer(:garment(:socks)).ink(:outside).cells().size == 255 and family.marks.size == 1
  expect game.tied[0].ties[0].at.x == 120.5 and game.phase is :admiring(7, _)
  page = `{"kept":{"date":"2027-01-08","sitting":` + sitting + `,"has_markings":true}}`
  expect json.decode<SavedPage>(page) is :kept(kept) and kept.sitting.diary == game.diary
  expect json.decode<SavedPage>(`"thrown_out"`) == :thrown_out
}

test "a stored diary puts garments back where they were" {
  diary = json.decode<Diary>(
    `{"kinds":[{"put_back":["vest","pig","bloomers"]},{"put_back":["scarf","pig",null]}],`
      + `"order":[0,1]}`
  )
  expect Life(half_dressed()).relive(diary).family.outfit(:pig)
    == [:vest, :bloomers, :top_hat, :scarf]
}
