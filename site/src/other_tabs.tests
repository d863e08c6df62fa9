// The family goes from tab to tab, and only one plays.
import test_tabs { becomes_true, css, wait }
import ./helpers { dye_in, on_stage, open_game, outfit, press, put_on, reload, smuggle_vest }
import ./keeping_helpers { bring_them, has_stopped, not_kept, tummy, was_asked }

with test_tabs

test "only one tab plays, and each goes on from the newest state" {
  set_time_limit(3m)
  first = open_game()
  first.click("Freeze!")
  smuggle_vest(first)
  second = open_game()
  expect has_stopped(first) and outfit(second, "Gordon") == ["vest", "overcoat"]
  press(second, ["Freeze!", "Poke Gordon"])
  wait(4s)
  second.click("Freeze!")
  bring_them(first)
  expect has_stopped(second) and dye_in(first, tummy) == (1, 0)
  expect not becomes_true(2s, () => first.count(css(".toast")) > 0)
  second.close()
  reload(first)
  expect dye_in(first, on_stage("sheep") + " [data-mark='2']").0 > 0
    and dye_in(first, tummy) == (1, 0)
}

test "no time passes in a tab that has stopped" {
  set_time_limit(3m)
  first = open_game()
  first.click("Dunk it!")
  second = open_game()
  second.click("Freeze!")
  wait(20s)
  bring_them(first)
  expect first.is_visible("The vest: green for 12 more seconds")
}

test "a question that was open in a tab that has stopped can't be answered" {
  set_time_limit(3m)
  first = open_game()
  smuggle_vest(first)
  press(first, ["Take the portrait", "Everybody undress!", "Start afresh"])
  _ = open_game()
  expect has_stopped(first)
  bring_them(first)
  expect first.count(css("dialog")) == 0 and first.is_visible("28% indigo")
  press(first, ["Start afresh", "Cancel"])
  expect first.count(css("dialog")) == 0 and first.is_visible("28% indigo")
}

test "what storage refuses goes from tab to tab with the family" {
  set_time_limit(3m)
  first = open_game()
  first.click("Freeze!")
  first.set_storage_full(true)
  smuggle_vest(first)
  second = open_game()
  second.set_storage_full(true)
  expect has_stopped(first) and outfit(second, "Gordon") == ["vest", "overcoat"]
  put_on(second, "jumper", "Little Pip")
  expect second.is_visible(not_kept)
  first.set_storage_full(false)
  bring_them(first)
  expect has_stopped(second) and outfit(first, "Little Pip") == ["tutu", "jumper"]
  for tab in [second, first] { reload(tab) }
  expect not was_asked(first) and not was_asked(second)
  expect outfit(first, "Little Pip") == ["tutu", "jumper"]
}
