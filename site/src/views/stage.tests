import test_tabs { css, wait }
import ../helpers { dye_in, on_stage, open_game, outfit, put_on, smuggle_vest }

with test_tabs

test "a vest stays green under a coat, and turns blue once that's off" {
  tab = open_game()
  smuggle_vest(tab)
  expect outfit(tab, "Gordon") == ["vest", "overcoat"]
  expect dye_in(tab, on_stage("goat")) == (1, 0)
  wait(30s)
  expect dye_in(tab, on_stage("vest")) == (1, 0)
  tab.click("Take off the overcoat")
  wait(13s)
  expect dye_in(tab, on_stage("vest") + " .dye:not([data-mark])") == (0, 1)
}

test "a garment is only ever in one place" {
  tab = open_game()
  put_on(tab, "top hat", "Little Pip")
  expect outfit(tab, "Uncle Boris") == ["bloomers"]
  expect outfit(tab, "Little Pip") == ["tutu", "top hat"]
  expect tab.is_disabled("Put it on Gordon") and tab.is_disabled("Dunk it!")
}

test "clothes go on by touching an animal, or by dragging them there" {
  tab = open_game()
  tab.click("Freeze!")
  tab.click(css("#stage [data-animal=sheep]"))
  tab.drag("scarf", css("#stage [data-animal=sheep]"))
  expect outfit(tab, "Aunt Maud") == ["sun hat", "vest", "scarf"]
}

test "nothing dries during a freeze" {
  tab = open_game()
  tab.click("Freeze!")
  tab.click("Dunk it!")
  wait(1m)
  expect tab.is_visible("The vest: green for 12 more seconds")
  tab.click("Freeze!")
  wait(13s)
  expect tab.is_visible("The vest: blue for good")
}
