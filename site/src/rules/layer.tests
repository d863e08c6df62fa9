import ./indigo { depths }

fn swatch(thing: Thing) -> Layer {
  Layer(thing, Cut { fabric: Shape.of([1, 2, 3]), front: Shape.empty() })
}

test "each dip adds a coat where it reached, and none off the fabric" {
  everywhere = Shape.of([1, 2, 3, 4])
  var vest = dipped_and_aired(swatch(:garment(:vest)), Shape.of([1, 2, 4]), everywhere)
  for _ in 0..20 { vest = dipped_and_aired(vest, Shape.of([1]), everywhere) }
  expect everywhere.cells().map(cell => vest.shade(:outside, cell)) == [21, 1, 0, 0]
}

test "cloth prints while it's green, and not once it's blue" {
  var vest = swatch(:garment(:vest))
  vest.dye(Shape.of([1, 2]), :dip)
  expect vest.ink(:outside).cells() == [1, 2] and vest.ink(:lining).cells() == [1, 2]
  vest.air_fully(Shape.of([1]))
  expect vest.ink(:outside).cells() == [2]
}

test "a mark prints only from the side that it's on" {
  var coat = swatch(:garment(:overcoat))
  coat.dye(Shape.of([1]), :mark(0, :lining))
  expect coat.ink(:lining).cells() == [1] and coat.ink(:outside).is_empty()
}

test "fur takes dye but doesn't print, and bracelets take none" {
  var fur = swatch(:fur(:goat)), bracelets = swatch(:garment(:bracelets))
  fur.dye(Shape.of([1]), :mark(0, :outside))
  bracelets.dye(Shape.of([1]), :dip)
  expect fur.stains.size == 1 and fur.ink(:outside).is_empty()
  expect bracelets.stains.is_empty()
}

test "dye that overlaps counts once toward the percentage" {
  var fur = swatch(:fur(:goat))
  expect fur.percent_dyed() == 0
  fur.dye(Shape.of([1]), :mark(0, :outside))
  fur.dye(Shape.of([1, 2]), :mark(1, :outside))
  expect fur.percent_dyed() == 67
}

// A coat goes on some of a swatch's three cells, perhaps many times over, and may be left green.
data Coating { reaches: (Bool, Bool, Bool), side: Side?, times: Times, is_aired: Bool }
type Times = Int where 1 <= it <= 20

test "each cell is drawn as deep as it has coats of blue" (coatings: List<Coating>, side: Side) {
  set_time_limit(120s)
  var vest = swatch(:garment(:vest)), counts = [0, 0, 0]
  var wet = List<(Shape, Source)>()
  for coating in coatings[..min(coatings.size, 5)] {
    (a, b, c) = coating.reaches
    cells = vest.cut.fabric.cells().filter(cell => [a, b, c][cell - 1])
    source: Source = if coating.side is some(marked) { :mark(0, marked) } else { :dip }
    for _ in 0..coating.times {
      if not coating.is_aired {
        wet.push((Shape.of(cells), source))
        continue
      }

      vest.dye(Shape.of(cells), source)
      if (coating.side else side) == side {
        for cell in cells { counts[cell - 1] += 1 }
      }
    }
  }

  vest.air_fully(vest.cut.fabric)
  for (shape, source) in wet { vest.dye(shape, source) }
  for cell in 1..=3 {
    on_top = depths(vest.blue_coats(side), :head).last_where(depth => depth.shape.has(cell))
    expect (on_top?.coats else 1) == counts[cell - 1].clamp(1, 40)
  }

  expect depths(vest.blue_coats(side), :trunk).is_empty()
}
