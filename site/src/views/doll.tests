// Reads a hug back from the picture alone, without asking the rules where anything is.
import test_tabs { BrowserTab, css, wait }
import ../geometry/plane { Point }
import ../helpers { open_game, smuggle_vest }

with test_tabs

fn numbers(text: Str) -> List<F64> {
  text.replace(",", " ")
    .words()
    .list()
    .map(word => word.to_float() else panic("that isn't a number"))
}

// The loops of a path on an animal's trunk, in the stage's coordinates.
fn drawn(tab: BrowserTab, animal: Str, path: Str) -> List<pen.Line> {
  doll = "#stage [data-animal={animal}]"
  matrix = tab.attribute(css("{doll} > g:first-child"), "transform") else panic("there's no trunk")
  m = numbers(matrix.replace("matrix(", "").replace(")", ""))
  data = tab.attribute(css("{doll} [data-part=trunk] {path}"), "d") else panic("there's no path")
  data.replace("M", "").split('Z').list().map(part => {
    n = numbers(part)
    List.filled_by(n.size / 2, i => {
      (x, y) = (n[2 * i], n[2 * i + 1])
      Point(m[0] * x + m[2] * y + m[4], m[1] * x + m[3] * y + m[5])
    })
  })
}

fn encloses(loops: [pen.Line], point: Point) -> Bool {
  var is_inside = false
  for points in loops {
    for i, a in points {
      b = points[(i + 1) % points.size]
      if (a.y > point.y) == (b.y > point.y) { continue }
      if point.x < a.x + (b.x - a.x) * (point.y - a.y) / (b.y - a.y) { is_inside = not is_inside }
    }
  }

  is_inside
}

// This is none within two cells of an edge.
fn clearly_encloses(loops: [pen.Line], point: Point) -> Bool? {
  around = List.filled_by(8, i => encloses(loops, point + plane.polar(3.0, 45.0 * F64(i))))
  answer = encloses(loops, point)
  if around.all(other => other == answer) { answer } else { none }
}

test "the aunt's mark is drawn just where the vest's green was, stars and all" {
  set_time_limit(120s)
  tab = open_game()
  smuggle_vest(tab)
  tab.click("Poke Gordon")
  wait(2s)
  green = drawn(tab, "goat", "[data-thing=vest] .green")
  vest = drawn(tab, "goat", "[data-thing=vest] > path[fill-rule]")
  mark = drawn(tab, "sheep", "[data-thing=sheep] .green")
  var dyed = 0, starry = 0

  // This box is on her tummy, inside the open coat and clear of all four arms.
  for x in 730..790 by 5 {
    for y in 305..385 by 5 {
      point = Point(F64(x), F64(y))
      is_green = clearly_encloses(green, point) else continue
      expect encloses(mark, point) == is_green
      if is_green { dyed += 1 } else if encloses(vest, point) { starry += 1 }
    }
  }

  expect dyed > 20 and starry > 5
}
