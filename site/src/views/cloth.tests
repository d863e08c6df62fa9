// Checks, from the picture alone, which mark a touch belongs to.
import test_tabs { BrowserTab, css }
import ../drawing_helpers { Drawing, grid_over, read_drawing }
import ../geometry/plane { Point, polar }
import ../helpers { open_game, press }

with test_tabs

type Reason = shows(mark: Int) | surrounds(mark: Int) | bare

fn reason_at(drawing: Drawing, point: Point) -> Reason? {
  seen = try drawing.seen_at(point)
  for splash in reverse drawing.scraps[seen].dye {
    if splash.mark is some(mark) and splash.area.has(point) { return Reason.shows(mark) }
  }

  // Cloth covers the marks behind it, but one in front may surround a hole in lace.
  for scrap in reverse drawing.scraps[seen..] {
    for splash in reverse scrap.dye {
      if splash.mark is some(mark) and splash.area.surrounds(point) {
        return Reason.surrounds(mark)
      }
    }
  }

  Reason.bare
}

fn is_clear_of_edges(drawing: Drawing, point: Point) -> Bool {
  reason = reason_at(drawing, point)
  around = List.filled_by(8, i => point + polar(2.5, 45.0 * F64(i)))
  around.all(near => reason_at(drawing, near) == reason)
}

// The mark that a touch replays.
fn touch_at(tab: BrowserTab, point: Point) -> Int? {
  tab.point_at(css("#stage"), point.x, point.y)
  tab.pointer_down()
  tab.pointer_up()
  if tab.count(css(".story")) == 0 { return none }
  mark = tab.attribute(css(".evidence > :last-child [data-part=trunk] [data-mark]"), "data-mark")
  tab.press("escape")
  mark?.to_int()
}

const wear: List<Text> = ["Put it on Gordon"]

const print_vest: List<Text> =
  ["vest", "Dunk it!"] + wear + ["Take off the vest", "Put it on Granny Bray"]

const print_half: List<Text> = ["T-shirt", "Dip half"] + wear + ["T-shirt", "Put it on Uncle Boris"]

// The ways in which Gordon comes by marks that have holes in them.
const histories: List<List<Text>> = [
  print_half + print_vest,
  print_vest + print_half,
  ["Knot", "All over"] + print_vest + ["lace blouse"] + wear + ["scarf"] + wear,
  print_half + ["lace blouse"] + wear + print_vest,
  ["jumper"] + wear + print_vest + ["jumper", "Dunk it!"] + wear,
]

test "a touch replays the mark that shows there, or else the one that surrounds it, or else none" {
  set_time_limit(5m)
  tab = open_game()
  tab.set_reduced_motion(true)
  tab.click("Freeze!")
  press(tab, histories[each(0..histories.size)])
  drawing = read_drawing(tab, "#stage", "goat")

  // The points are sorted by what's seen there and why, and each kind is touched at both its ends.
  var kinds = Map<(Int?, Reason), List<Point>>()
  for point in grid_over(drawing.scrap("trunk", "goat").pieces) {
    reason = reason_at(drawing, point) else continue
    kinds.get_or_insert((drawing.seen_at(point), reason), []).push(point)
  }

  var holes_touched = 0
  for kind, points in kinds {
    expected: Int? = match kind.1 {
      :shows(mark) | :surrounds(mark) => mark
      :bare => none
    }

    for ordered in [points, points.reversed()] {
      point = ordered.first_where(at => is_clear_of_edges(drawing, at)) else continue
      expect touch_at(tab, point) == expected
      if kind.1 is :surrounds(_) { holes_touched += 1 }
    }
  }

  expect holes_touched > 0
}
