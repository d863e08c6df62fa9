import test_tabs { BrowserTab, becomes_true, css, wait }
import ./helpers { dye_in, on_stage, open_game, smuggle_vest }

with test_tabs

const how_to_wake = "They've nodded off. Touch, click or press a key to wake them."

fn is_asleep(tab: BrowserTab) -> Bool {
  tab.texts(css(".hint")) == [how_to_wake] and tab.count(css("#stage .eye")) == 0
}

fn is_fidgeting(tab: BrowserTab) -> Bool {
  not tab.is_visible(how_to_wake) and becomes_true(8s, () => tab.count(css(".speech")) == 1)
}

test "left alone, the family nods off and makes no more marks, until a poke wakes them" {
  set_time_limit(5m)
  tab = open_game()
  tab.set_frame_rate(2)
  smuggle_vest(tab)
  wait(150s)
  expect is_fidgeting(tab)
  wait(82s)
  expect is_asleep(tab)
  marks = tab.count(css("[data-mark]"))
  wait(26m)
  expect is_asleep(tab) and tab.count(css("[data-mark]")) == marks
  tummy = "#stage [data-part=trunk] [data-thing=sheep]"
  (_, blue) = dye_in(tab, tummy)
  expect blue > 0 and dye_in(tab, "#stage [data-animal=sheep]").0 == 0
  expect dye_in(tab, on_stage("vest")) == (1, 0)
  tab.click("Poke Gordon")
  wait(2500ms)
  expect tab.is_visible("Sorry I ate your wedding hat!") and not tab.is_visible(how_to_wake)
  expect dye_in(tab, tummy) == (1, blue)
}
