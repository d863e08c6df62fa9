const everywhere = Shape.of([1, 2, 3, 4])

fn dry(thing: Thing, fabric: [Cell], front: [Cell] = []) -> Layer {
  Layer(thing, layer.Cut { fabric: Shape.of(fabric), front: Shape.of(front) })
}

fn wet_vest() -> Layer {
  var vest = dry(:garment(:vest), [1, 2, 3])
  vest.dye(everywhere, :dip)
  vest
}

fn dressed(animal: Animal, clothes: List<Layer>) -> Figure {
  Figure { animal, layers: [dry(:fur(animal), [1, 2, 3, 4])] + clothes }
}

fn landed(prints: [Print]) -> List<(Thing, List<Cell>)> {
  prints.filter(print => not print.shape.is_empty()).map(print => (print.onto, print.shape.cells()))
}

test "a wet vest prints through the holes of lace that's under it" {
  goat = dressed(:goat, [dry(:garment(:lace_blouse), [2, 4]), wet_vest()])
  expect landed(goat.rub(2, everywhere)) == [(:fur(:goat), [1, 3]), (:garment(:lace_blouse), [2])]
}

test "a coat hides a wet vest until it flies open" {
  goat = dressed(:goat, [wet_vest(), dry(:garment(:overcoat), [1, 2, 3], front: [1])])
  aunt = dressed(:sheep, [])
  touches = [Touch { here: 3, there: 1 }, Touch { here: 4, there: 2 }]
  expect goat.showing(1).is_empty()
  expect landed(aunt.pressed_by(goat, 1, touches)) == []
  expect landed(aunt.pressed_by(Figure { ..goat, is_open: true }, 1, touches))
    == [(:fur(:sheep), [3])]
}
