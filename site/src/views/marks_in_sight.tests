import test_tabs { BrowserTab, becomes_true, css, wait }
import ../drawing_helpers { grid_over, read_drawing }
import ../geometry/plane { polar }
import ../helpers { open_game, press, put_on, undressing }

with test_tabs

fn marks_listed(tab: BrowserTab) -> List<Text> {
  tab.click("Marks")
  lines = tab.texts(css(".in-sight li"))
  expect tab.is_visible("None are showing.") == lines.is_empty()
  tab.click("Back to the vat")
  lines
}

// The garment leaves a mark on Gordon, and then both of them dry.
fn marked_by(garment: Str) -> BrowserTab {
  tab = open_game()
  put_on(tab, garment, "Gordon", is_dunked: true)
  tab.click("Take off the {garment}")
  wait(13s)
  tab
}

test "Marks lists the stars that an open coat bares, for as long as it's open" {
  set_time_limit(3m)
  story = "You put the vest on Gordon, and the vest printed on his fur."
  tab = marked_by("vest")
  put_on(tab, "overcoat", "Gordon")
  tab.click("Freeze!")
  expect marks_listed(tab) == []
  press(tab, ["Freeze!", "Poke Gordon"])
  expect becomes_true(10s, () => tab.texts(css(".noise")) == ["SQUISH!"])
  tab.click("Freeze!")
  expect marks_listed(tab) == [story]
  tab.click("Marks")
  tab.press_in(story, "enter")
  expect tab.texts(css(".story")) == [story]
  press(tab, ["I knew it", "Back to the vat", "Freeze!", "Marks"])
  wait(2500ms)
  expect tab.is_visible("None are showing.")
}

test "Marks lists a mark that a flying hat bares" {
  set_time_limit(3m)
  tab = marked_by("bobble hat")
  tab.click("Put it on Gordon")
  expect marks_listed(tab) == []
  put_on(tab, "feather boa", "Little Pip")
  expect becomes_true(10s, () => tab.count(css(".flying")) > 0)
  tab.click("Freeze!")
  expect marks_listed(tab)
    == ["You put the bobble hat on Gordon, and the bobble hat printed on his fur."]
}

// The marks that can be seen on Gordon, going by the picture alone.
fn marks_drawn(tab: BrowserTab) -> List<Int> {
  drawing = read_drawing(tab, "#stage", "goat")
  var seen = Set<Int>()
  for at, scrap in drawing.scraps {
    for splash in scrap.dye {
      mark = splash.mark else continue
      points = grid_over([splash.area]).filter(point => splash.area.has(point))

      // The pen's line round a garment hides whatever only just pokes out from under it.
      around = List.filled_by(4, i => polar(2.0, 90.0 * F64(i)))
      if points.any(point => around.all(step => drawing.seen_at(point + step) == at)) {
        _ = seen.add(mark)
      }
    }
  }

  seen.keys().sorted()
}

test "at any moment of an act, Marks lists just the marks that are drawn in view" {
  set_time_limit(5m)
  tab = open_game()
  tab.click("Freeze!")
  for garment in ["vest", "nightcap"] { put_on(tab, garment, "Gordon", is_dunked: true) }
  tab.click("Take off the vest")
  put_on(tab, "cardigan", "Gordon")
  press(tab, ["bow tie", "Dip half", "Put it on Gordon", "Take off the bow tie"])

  press(tab, undressing)
  wait(13s)
  tab.click("Dress them again")
  for garment in ["cardigan", "nightcap"] { put_on(tab, garment, "Gordon") }

  // They're on his tummy, on his head and on the front of his cardigan.
  lines = [
    "You put the vest on Gordon, and the vest printed on his fur.",
    "You put the nightcap on Gordon, and the nightcap printed on his fur.",
    "You put the bow tie on Gordon, and the bow tie printed on the cardigan.",
  ]
  is_hug = each(true, false)
  if is_hug { tab.click("Poke Gordon") } else { put_on(tab, "feather boa", "Little Pip") }
  var seen = Set<List<Int>>()
  for _ in 0..4 {
    wait(1s)
    tab.click("Freeze!")
    drawn = marks_drawn(tab)
    expect marks_listed(tab) == drawn.map(mark => Text(lines[mark]))
    _ = seen.add(drawn)
    tab.click("Freeze!")
  }

  expect seen.has([2]) and seen.has(if is_hug { [0] } else { [1, 2] })
}
