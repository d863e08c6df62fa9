// What can't be read in storage is left there, until the player gives it up.
import test_tabs { css, wait }
import ./helpers { dye_in, on_stage, open_game, outfit, press, put_on, reload, smuggle_vest }
import ./keeping_helpers {
  bring_them, cant_read, family_key, has_stopped, kept_text, not_kept, was_asked,
}

with test_tabs

type Spoiling = before_a_reload | heard | unheard | while_stopped | while_refused

// Some of it is rubbish, and some is JSON that no game could have written.
fn spoiled(text: Str) -> List<Text> {
  [
    "rubbish",
    "",
    "null",
    text.first_bytes(text.size - 9),
    text.replace(`"order":[`, `"order":[99,`),
  ]
}

// As a newer version might have kept it.
fn with_unknown_step(text: Str) -> Text { text.replace(`],"order":`, `,"tango"],"order":`) }

test "if the family can't be read, the page says so, and a new one can be kept instead" {
  set_time_limit(3m)
  tab = open_game()
  tab.click("Freeze!")
  smuggle_vest(tab)
  expect not tab.is_visible(cant_read)
  way = each(0..5)
  for key in tab.stored_keys(:unsent) {
    tab.store(:unsent, key, spoiled(tab.stored(:unsent, key) else "")[way], is_heard: false)
  }

  reload(tab)
  expect tab.is_visible(cant_read) and outfit(tab, "Gordon") == []
  put_on(tab, "jumper", "Gordon")
  press(tab, ["Keep this one instead", "Yes, replace it"])
  expect not tab.is_visible(cant_read)
  reload(tab)
  expect not tab.is_visible(cant_read) and outfit(tab, "Gordon") == ["jumper"]
}

test "a family with an unknown step outlasts play and a fresh start, and comes back once it's mended" {
  set_time_limit(3m)
  tab = open_game()
  press(tab, ["Freeze!", "Dunk it!", "Put it on Gordon"])
  whole = kept_text(tab)
  tab.store(:unsent, family_key, with_unknown_step(whole), is_heard: false)
  reload(tab)
  put_on(tab, "jumper", "Little Pip")
  expect kept_text(tab) == with_unknown_step(whole) and tab.is_visible(cant_read)
  press(tab, ["Take the portrait", "Everybody undress!", "Start afresh", "Fetch them"])
  reload(tab)
  expect kept_text(tab) == with_unknown_step(whole) and tab.is_visible(cant_read)
  tab.click("Album")
  expect tab.texts(css(".album [role=tab]")) == ["Page 1"]
  tab.store(:unsent, family_key, whole, is_heard: false)
  reload(tab)
  expect outfit(tab, "Gordon") == ["vest"] and not tab.is_visible(cant_read)
  expect dye_in(tab, on_stage("goat")) == (1, 0)
}

test "an old tab leaves a family that it can't read, until a yes to keeping its own instead" {
  set_time_limit(3m)
  first = open_game()
  second = open_game()
  press(second, ["Dunk it!", "Put it on Gordon", "Freeze!"])
  newer = with_unknown_step(kept_text(second))
  second.close()
  first.store(:unsent, family_key, newer, is_heard: false)
  bring_them(first)
  expect kept_text(first) == newer and first.is_visible(cant_read)
  put_on(first, "scarf", "Granny Bray")
  press(first, ["Keep this one instead", "No, leave it", "Keep this one instead"])
  first.press("escape")
  expect kept_text(first) == newer and first.is_visible(cant_read)
  press(first, ["Keep this one instead", "Yes, replace it"])
  expect not first.is_visible(cant_read)
  reload(first)
  expect outfit(first, "Granny Bray") == ["frock", "scarf"] and not first.is_visible(cant_read)
}

// The first two keys are in use, and the third is the one that the next portrait would take.
test "whatever can't be read is left as it is, however it turns up and whatever is played next" {
  set_time_limit(5m)
  (at, key) = each((0, family_key), (1, "page/1"), (2, "page/2"))
  spoiling = Spoiling.all[each(0..Spoiling.all.size)]
  tab = open_game()
  press(tab, ["Freeze!", "Dunk it!", "Put it on Gordon", "Take the portrait"])
  whole = kept_text(tab, key: if at == 0 { key } else { "page/1" })
  ways = spoiled(whole) + [with_unknown_step(whole)]
  text = ways[(at + Int(spoiling)) % ways.size]
  if spoiling == :while_stopped { open_game().close() }
  tab.set_storage_full(spoiling == :while_refused)
  if spoiling == :while_refused { press(tab, ["Keep dressing", "socks"]) }
  tab.set_storage_full(false)
  tab.store(:unsent, key, text, is_heard: spoiling == :heard)
  if spoiling == :before_a_reload { reload(tab) }
  if spoiling == :while_stopped { bring_them(tab) }

  if not tab.is_visible("Everybody undress!") { tab.click("Take the portrait") }
  press(tab, ["Everybody undress!", "Dress them again", "Take the portrait", "Everybody undress!"])
  press(tab, ["Start afresh", "Fetch them"])
  wait(2s)
  expect kept_text(tab, key: key) == text and not tab.is_visible(not_kept)
  expect tab.is_visible(cant_read) == (key == family_key)
  tab.click("Album")
  newest = tab.texts(css(".album [role=tab]"))[0]
  second = open_game()
  second.click("Album")
  expect kept_text(second, key: key) == text and second.is_visible(newest)
  expect second.count(css("#album-markings")) == 1
}

test "a family that isn't being kept goes from tab to tab, and yields once the kept one can be read" {
  set_time_limit(3m)
  first = open_game()
  press(first, ["Freeze!", "Dunk it!", "Put it on Gordon"])
  whole = kept_text(first)
  first.store(:unsent, family_key, with_unknown_step(whole))
  put_on(first, "scarf", "Gordon")
  second = open_game()
  expect has_stopped(first) and outfit(second, "Gordon") == ["vest", "scarf"]
  second.click("Keep this one instead")
  is_heard = each(true, false)
  second.store(:unsent, family_key, whole, is_heard: is_heard)
  if not is_heard { second.click("Yes, replace it") }
  expect outfit(second, "Gordon") == ["vest"] and kept_text(second) == whole
  expect second.count(css("dialog")) == 0 and not second.is_visible(cant_read)
}

test "a reload loses a family that isn't being kept, without asking, and the kept one can still return" {
  set_time_limit(3m)
  first = open_game()
  press(first, ["Freeze!", "Dunk it!", "Put it on Gordon"])
  whole = kept_text(first)
  first.store(:unsent, family_key, "rubbish")
  put_on(first, "scarf", "Gordon")
  second = open_game()
  expect outfit(second, "Gordon") == ["vest", "scarf"] and second.is_visible(cant_read)
  reload(second)
  expect not was_asked(second) and outfit(second, "Gordon") == []
  expect second.is_visible(cant_read) and kept_text(second) == "rubbish"
  second.store(:unsent, family_key, whole)
  expect outfit(second, "Gordon") == ["vest"] and not second.is_visible(cant_read)
}

test "pages that can't be read keep their numbers, and the page tells of each until it's excused" {
  set_time_limit(3m)
  warnings = css("[role=alert] p")
  tab = open_game()
  tab.click("Freeze!")
  for _ in 0..3 { press(tab, ["Take the portrait", "Keep dressing"]) }
  for key in ["page/1", "page/3"] { tab.store(:unsent, key, "rubbish", is_heard: false) }
  reload(tab)
  expect tab.texts(warnings) == ["Pages 1, 3 of the album couldn't be read."]
  tab.click("Oh well")
  reload(tab)
  expect tab.texts(warnings).is_empty()
  press(tab, ["Take the portrait", "Keep dressing", "Album"])
  expect tab.texts(css(".album [role=tab]")) == ["Page 4", "Page 2"]
  tab.store(:unsent, "page/2", "rubbish", is_heard: false)
  reload(tab)
  expect tab.texts(warnings) == ["Page 2 of the album couldn't be read."]
  for number in 1..=3 { expect kept_text(tab, key: "page/{number}") == "rubbish" }
}

test "a family goes to another tab and back, even if storage refused it after a yes" {
  set_time_limit(3m)
  first = open_game()
  first.click("Freeze!")
  first.store(:unsent, family_key, "rubbish")
  put_on(first, "scarf", "Gordon")
  first.set_storage_full(true)
  press(first, ["Keep this one instead", "Yes, replace it"])
  second = open_game()
  expect has_stopped(first) and outfit(second, "Gordon") == ["scarf"]
  bring_them(first)
  expect outfit(first, "Gordon") == ["scarf"]
  expect first.is_visible(cant_read) and kept_text(first) == "rubbish"
}
