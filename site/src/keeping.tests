// Storage that's full, wiped, or written by someone else.
import test_tabs { becomes_true }
import ./helpers { open_game, outfit, press, put_on, reload, smuggle_vest }
import ./keeping_helpers { cant_read, family_key, not_kept }

with test_tabs

test "while storage is refused, the page says so, and it catches up once there's room" {
  set_time_limit(3m)
  tab = open_game()
  tab.click("Freeze!")
  smuggle_vest(tab)
  tab.set_storage_full(true)
  put_on(tab, "jumper", "Little Pip")
  expect tab.is_visible(not_kept)
  reload(tab)
  expect tab.browser_messages() == ["Leave site?"]
  expect outfit(tab, "Gordon") == ["vest", "overcoat"] and outfit(tab, "Little Pip") == ["tutu"]

  put_on(tab, "jumper", "Little Pip")
  expect tab.is_visible(not_kept)
  tab.set_storage_full(false)
  expect becomes_true(5s, () => not tab.is_visible(not_kept))
  reload(tab)
  expect tab.browser_messages().size == 1 and outfit(tab, "Little Pip") == ["tutu", "jumper"]
}

test "a newer game that turns up in storage is taken in, and never written over" {
  set_time_limit(3m)
  ahead = open_game(browser: "other")
  ahead.click("Freeze!")
  smuggle_vest(ahead)
  tab = open_game()
  tab.click("Freeze!")
  is_heard = each(true, false)
  tab.store(:unsent, family_key, ahead.stored(:unsent, family_key), is_heard: is_heard)
  if not is_heard { tab.click("socks") }
  expect outfit(tab, "Gordon") == ["vest", "overcoat"] and not tab.is_visible(not_kept)
  reload(tab)
  expect outfit(tab, "Gordon") == ["vest", "overcoat"]
}

test "if storage is wiped during play, or spoiled and then given up, the family is kept again" {
  set_time_limit(3m)
  tab = open_game()
  tab.click("Freeze!")
  smuggle_vest(tab)
  (is_spoiled, is_wiped) = each((false, true), (true, false), (true, true))
  if is_spoiled { tab.store(:unsent, family_key, "rubbish") }
  expect tab.is_visible(cant_read) == is_spoiled
  if is_wiped { tab.store(:unsent, family_key, none) }
  put_on(tab, "jumper", "Little Pip")
  if not is_wiped { press(tab, ["Keep this one instead", "Yes, replace it"]) }
  expect not tab.is_visible(not_kept)
  reload(tab)
  expect outfit(tab, "Gordon") == ["vest", "overcoat"] and not tab.is_visible(cant_read)
}

test "if storage can't even be read for a while, what it held doesn't undo the play since" {
  set_time_limit(3m)
  tab = open_game()
  tab.click("Freeze!")
  before = tab.stored(:unsent, family_key)
  tab.store(:unsent, family_key, none, is_heard: false)
  tab.set_storage_full(true)
  smuggle_vest(tab)
  expect tab.is_visible(not_kept)
  tab.set_storage_full(false)
  tab.store(:unsent, family_key, before, is_heard: false)
  expect becomes_true(5s, () => not tab.is_visible(not_kept))
  reload(tab)
  expect outfit(tab, "Gordon") == ["vest", "overcoat"]
}
