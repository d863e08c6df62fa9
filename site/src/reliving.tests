// The wait while a long diary is relived.
import test_tabs { BrowserTab, css, wait }
import ./helpers { dye_heavily, open_game, outfit, put_on, reload }
import ./keeping_helpers { bring_them, family_key, has_stopped }

with test_tabs

const on_its_way = "The family is on its way…"

// The family is heavily dyed, and has yet to arrive.
fn in_mid_reload() -> BrowserTab {
  tab = open_game()
  dye_heavily(tab)
  tab.click("Put it on Gordon")
  reload(tab)
  expect tab.is_visible(on_its_way) and tab.count(css("#stage")) == 0
  tab
}

test "the page says that a heavily dyed family is on its way, until it has come" {
  set_time_limit(3m)
  tab = in_mid_reload()
  wait(100ms)
  expect not tab.is_visible(on_its_way) and outfit(tab, "Gordon") == ["vest"]
  expect tab.attribute("Freeze!", "aria-pressed") == "true"
}

test "a family that's on its way can be taken by another tab, and then doesn't arrive" {
  set_time_limit(3m)
  first = in_mid_reload()
  second = open_game()
  wait(1s)
  expect has_stopped(first) and outfit(second, "Gordon") == ["vest"]
  put_on(second, "scarf", "Gordon")
  bring_them(first)
  expect has_stopped(second) and outfit(first, "Gordon") == ["vest", "scarf"]
}

test "a game that's stored while the family is on its way is the one that comes" {
  set_time_limit(3m)
  ahead = open_game(browser: "other")
  put_on(ahead, "scarf", "Gordon")
  tab = in_mid_reload()
  tab.store(:unsent, family_key, ahead.stored(:unsent, family_key), is_heard: each(true, false))
  wait(100ms)
  expect outfit(tab, "Gordon") == ["scarf"]
}
