import test_tabs { BrowserTab, css, role, wait }
import ../helpers { dye_in, open_game, outfit, put_on, smuggle_vest }

with test_tabs

fn touch_stage(tab: BrowserTab, x: F64, y: F64) {
  tab.point_at(css("#stage"), x, y)
  tab.pointer_down()
  tab.pointer_up()
}

test "touching the aunt's mark replays the hug, in the clothes of the time" {
  set_time_limit(120s)
  tab = open_game()
  tab.click("Untie")
  smuggle_vest(tab)
  tab.click("Poke Gordon")
  wait(5s)
  tab.click("Take off the overcoat")
  touch_stage(tab, 745.0, 320.0)
  expect tab.texts(css(".story")) == ["Gordon hugged Aunt Maud, and the vest printed on her fur."]
  expect tab.count(css("#replay [data-part=trunk] [data-thing=overcoat]")) == 1
  mark = "[data-part=trunk] [data-thing=sheep]"
  expect dye_in(tab, "#replay {mark}") == (0, 0)
  wait(20s)
  expect tab.attribute(css("#replay {mark} .green"), "d")
    == tab.attribute(css("#stage {mark} .green"), "d")
  tab.click("Again!")
  expect dye_in(tab, "#replay {mark}") == (0, 0)
  wait(2s)
  expect dye_in(tab, "#replay {mark}") == (1, 0)

  // Watching changed nothing: the mark hasn't dried or doubled, and she wasn't given the coat.
  tab.press("escape")
  expect not tab.is_visible(role(:dialog))
  expect dye_in(tab, "#stage {mark}") == (1, 0) and outfit(tab, "Aunt Maud") == ["sun hat"]
}

test "a mark can be touched through a hole in lace, but not through a jumper" {
  set_time_limit(120s)
  tab = open_game()
  tab.click("Freeze!")
  tab.click("Untie")
  put_on(tab, "vest", "Gordon", is_dunked: true)
  tab.click("Take off the vest")
  put_on(tab, "lace blouse", "Gordon")
  touch_stage(tab, 550.0, 312.0)
  expect tab.texts(css(".story"))
    == ["You put the vest on Gordon, and the vest printed on his fur."]
  tab.click("I knew it")
  put_on(tab, "jumper", "Gordon")
  touch_stage(tab, 550.0, 312.0)
  expect not tab.is_visible(role(:dialog))
}
