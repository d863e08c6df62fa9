import test_tabs { css, wait }
import ../helpers { open_game, overlaps, smuggle_vest }

with test_tabs

test "the noise of a hug hides neither Gordon nor Aunt Maud" {
  set_time_limit(120s)
  tab = open_game()
  tab.resize(each(1280, 390), 800)
  smuggle_vest(tab)
  tab.click("Poke Gordon")
  wait(2s)
  expect tab.texts(css(".noise")) == ["SQUISH!"]
  expect not overlaps(tab, ".noise", "#stage [data-animal=goat], #stage [data-animal=sheep]")
}
