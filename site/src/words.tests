import ./rules/cast { Garment }
import ./rules/family { Family }
import ./rules/grudges { Grudge }

fn wear_wet(edit family: Family, garment: Garment, animal: Animal) {
  family.dunk(garment, family.layer(:garment(garment)).cut.fabric)
  family.put_on(garment, animal)
}

test "putting on and pulling off are told apart, and so are the two sides of the cloth" {
  var family = Family()
  family.put_on(:overcoat, :pig)
  wear_wet(edit family, :vest, :pig)
  family.take_off(:overcoat)
  family.put_on(:cardigan, :pig)
  expect family.marks.map(story) == [
    "You put the vest on Uncle Boris, and the vest printed on the overcoat.",
    "You pulled the overcoat off Uncle Boris, and the vest printed on his fur.",
    "You put the cardigan on Uncle Boris, and the vest printed on the inside of the cardigan.",
  ]
  expect family.marks.map(summary) == [
    "The vest, on the overcoat",
    "From wearing the vest",
    "The vest, on the inside of the cardigan",
  ]
}

test "a garment that was put back is told apart too" {
  var family = Family()
  family.put_on(:overcoat, :pig)
  family.dunk(:vest, family.layer(:garment(:vest)).cut.fabric)
  family.put_back(:vest, :pig, :overcoat)
  expect family.marks.map(story) == [
    "You put the vest back on Uncle Boris, and the vest printed on his fur.",
    "You put the vest back on Uncle Boris, and the vest printed on the inside of the overcoat.",
  ]
  expect family.marks.map(summary)
    == ["From wearing the vest", "The vest, on the inside of the overcoat"]
}

test "a blown hat is blamed on the sneezer, and not on who lost it or who got it" {
  var family = Family()
  wear_wet(edit family, :top_hat, :goat)
  family.sneeze(:pig)
  expect story(family.marks[1])
    == "Uncle Boris sneezed the top hat onto Aunt Maud, and the top hat printed on her fur."
  expect summary(family.marks[1])
    == "From the top hat, when Uncle Boris sneezed the top hat onto Aunt Maud"
}

test "an antic that backfires is still the actor's doing" {
  var family = Family()
  wear_wet(edit family, :vest, :sheep)
  family.collide(:wedding_hat)
  expect story(family.marks[1])
    == "Gordon hugged Aunt Maud, and the vest printed on Gordon's own fur."
}

fn who_did(grudge: Grudge) -> Text {
  var family = Family()
  for garment in [Garment.long_johns, :mittens, :sun_hat] {
    wear_wet(edit family, garment, grudge.actor)
  }

  first_new = family.marks.size
  family.collide(grudge)
  story(family.marks[first_new]).cut(',').0
}

test who_did {
  :wedding_hat => "Gordon hugged Aunt Maud"
  :tuba        => "Gordon hugged Uncle Boris"
  :taller      => "Gordon patted Little Pip"
  :teapot      => "Granny Bray pinched Uncle Boris"
  :postcard    => "Granny Bray patted Aunt Maud"
  :armchair    => "Uncle Boris dozed off on Granny Bray"
  :trifle      => "Uncle Boris bumped Aunt Maud"
  :ballet      => "Aunt Maud pinched Little Pip"
  :speech      => "Aunt Maud bumped Uncle Boris"
  :cheeks      => "Little Pip headbutted Aunt Maud"
  :birthday    => "Little Pip hugged Granny Bray"
}
