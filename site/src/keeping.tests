import test_tabs { BrowserTab, becomes_true, css, wait }
import ./helpers {
  dye_heavily, dye_in, on_stage, open_game, outfit, press, put_on, reload, smuggle_vest,
}

with test_tabs

const tummy = "#stage [data-part=trunk] [data-thing=sheep]"
const not_kept = "The game isn't being kept, as this browser's storage is full or switched off."
const cant_read = "The kept family can't be read, so this one isn't being kept."

fn was_asked(tab: BrowserTab) -> Bool { tab.browser_messages().has("Leave site?") }

fn begins_an_act(tab: BrowserTab) -> Bool {
  becomes_true(3s, () => tab.count(css(".speech, .flying")) > 0)
}

test "a reload keeps the freeze, the clothes, the marks, the mischief and the undressing" {
  set_time_limit(3m)
  tab = open_game()
  smuggle_vest(tab)
  tab.click("Poke Gordon")
  wait(4s)
  tab.click("Freeze!")
  reload(tab)
  expect not was_asked(tab) and tab.attribute("Freeze!", "aria-pressed") == "true"
  expect outfit(tab, "Gordon") == ["vest", "overcoat"] and dye_in(tab, tummy) == (1, 0)
  expect tab.is_visible("Mischief: 1 of 7")
  expect not becomes_true(6s, () => tab.count(css(".toast")) > 0)
  tab.click(css("{tummy} [data-mark]"))
  expect tab.texts(css(".story")) == ["Gordon hugged Aunt Maud, and the vest printed on her fur."]
  press(tab, ["I knew it", "Take the portrait", "Everybody undress!"])
  reload(tab)
  expect tab.texts(css("article strong"))
    == ["Spotless", "Spotless", "28% indigo", "18% indigo", "Spotless"]
  expect tab.texts(css(".keepsake li")) == [
    "The vest, on the inside of the overcoat",
    "The vest, on the inside of the overcoat as it fell shut",
  ]

  // The second line reuses the first one's picture, and nobody's clothes fly off again.
  expect dye_in(tab, ".keepsake li #laundry-1 [data-part=trunk] [data-thing=overcoat]") == (2, 0)
  expect tab.attribute(css(".keepsake li:nth-child(2) use"), "href") == "#laundry-1"
  expect tab.count(css("#stage [data-thing=overcoat]")) == 0
  tab.click("Album")
  expect tab.texts(css(".album [role=tab]")) == ["Page 1"]
}

test "no time passes while the page is shut" {
  set_time_limit(3m)
  first = open_game()
  pegs = first.count(css(".tie"))
  first.click("Dunk it!")
  expect becomes_true(6s, () => first.is_visible("The vest: green for 7 more seconds"))
  first.close()
  wait(1h)
  tab = open_game()
  expect tab.is_visible("The vest: green for 7 more seconds")
  expect pegs > 0 and tab.count(css(".tie")) == pegs
  wait(6s)
  expect tab.has_text(css(".condition"), "green")
  wait(2s)
  expect tab.is_visible("The vest: blue for good")
}

test "a hug that's under way is dropped, but what it has printed stays" {
  set_time_limit(3m)
  (delay, marks) = each((1s, 0), (2s, 1))
  tab = open_game()
  place = css("#stage [data-animal=goat] > :first-child")
  at_rest = tab.attribute(place, "transform")
  smuggle_vest(tab)
  tab.click("Poke Gordon")
  wait(delay)
  expect tab.attribute(place, "transform") != at_rest
  reload(tab)
  expect tab.attribute(place, "transform") == at_rest and not begins_an_act(tab)
  expect tab.count(css("#stage [clip-path*=open-coat]")) == 0 and dye_in(tab, tummy) == (marks, 0)
  tab.click("Marks")
  expect tab.texts(css(".in-sight li"))
    == List.filled(marks, Text("Gordon hugged Aunt Maud, and the vest printed on her fur."))
}

test "flying hats go back to the heads that they left, and the boa tickles nobody" {
  set_time_limit(3m)
  (delay, flying, top_hat, sun_hat) =
    each((2s, 2, "Uncle Boris", "Aunt Maud"), (4s, 0, "Granny Bray", "Gordon"))
  tab = open_game()
  put_on(tab, "feather boa", "Little Pip")
  wait(delay)
  expect tab.count(css(".flying")) == flying
  reload(tab)
  expect not begins_an_act(tab)
  expect outfit(tab, top_hat).has("top hat") and outfit(tab, sun_hat).has("sun hat")
}

test "a portrait comes back just as it was, and a list or a replay comes back closed" {
  set_time_limit(3m)
  tab = open_game()
  smuggle_vest(tab)
  tab.click("Poke Gordon")
  wait(2s)
  press(tab, ["Take the portrait", "Save the picture"])
  before = tab.downloads().last()?.text()
  reload(tab)
  tab.click("Save the picture")
  expect tab.downloads().last()?.text() == before and before is not none
  press(tab, ["Keep dressing", "Marks"])
  tab.click(css(".in-sight li button"))
  expect tab.count(css("dialog")) == 2
  reload(tab)
  expect tab.count(css("dialog")) == 0
}

test "while storage is refused, the page says so, and it catches up once there's room" {
  set_time_limit(3m)
  tab = open_game()
  tab.click("Freeze!")
  smuggle_vest(tab)
  tab.set_storage_full(true)
  put_on(tab, "jumper", "Little Pip")
  expect tab.is_visible(not_kept)
  reload(tab)
  expect tab.browser_messages() == ["Leave site?"]
  expect outfit(tab, "Gordon") == ["vest", "overcoat"] and outfit(tab, "Little Pip") == ["tutu"]

  put_on(tab, "jumper", "Little Pip")
  expect tab.is_visible(not_kept)
  tab.set_storage_full(false)
  expect becomes_true(5s, () => not tab.is_visible(not_kept))
  reload(tab)
  expect tab.browser_messages().size == 1 and outfit(tab, "Little Pip") == ["tutu", "jumper"]
}

// Some of it is rubbish, and some is JSON that no game could have written.
fn spoiled(text: Str) -> List<Text> {
  [
    "rubbish",
    "",
    "null",
    text.first_bytes(text.size - 9),
    text.replace(`"order":[`, `"order":[99,`),
  ]
}

test "if the family can't be read, the page says so, and a new one can be kept instead" {
  set_time_limit(3m)
  tab = open_game()
  tab.click("Freeze!")
  smuggle_vest(tab)
  expect not tab.is_visible(cant_read)
  way = each(0..5)
  for key in tab.stored_keys(:unsent) {
    tab.store(:unsent, key, spoiled(tab.stored(:unsent, key) else "")[way], is_heard: false)
  }

  reload(tab)
  expect tab.is_visible(cant_read) and outfit(tab, "Gordon") == []
  put_on(tab, "jumper", "Gordon")
  press(tab, ["Keep this one instead", "Yes, replace it"])
  expect not tab.is_visible(cant_read)
  reload(tab)
  expect not tab.is_visible(cant_read) and outfit(tab, "Gordon") == ["jumper"]
}

fn has_stopped(tab: BrowserTab) -> Bool {
  becomes_true(1s, () => tab.is_visible("The family is in another tab"))
    and tab.texts(css("button:not(.toast button)")) == ["Bring them here"]
}

fn bring_them(tab: BrowserTab) {
  tab.click("Bring them here")
  expect becomes_true(1s, () => tab.count(css("#stage")) == 1)
}

test "only one tab plays, and each goes on from the newest state" {
  set_time_limit(3m)
  first = open_game()
  first.click("Freeze!")
  smuggle_vest(first)
  second = open_game()
  expect has_stopped(first) and outfit(second, "Gordon") == ["vest", "overcoat"]
  press(second, ["Freeze!", "Poke Gordon"])
  wait(4s)
  second.click("Freeze!")
  bring_them(first)
  expect has_stopped(second) and dye_in(first, tummy) == (1, 0)
  expect not becomes_true(2s, () => first.count(css(".toast")) > 0)
  second.close()
  reload(first)
  expect dye_in(first, on_stage("sheep") + " [data-mark='2']").0 > 0
    and dye_in(first, tummy) == (1, 0)
}

test "no time passes in a tab that has stopped" {
  set_time_limit(3m)
  first = open_game()
  first.click("Dunk it!")
  second = open_game()
  second.click("Freeze!")
  wait(20s)
  bring_them(first)
  expect first.is_visible("The vest: green for 12 more seconds")
}

test "a question that was open in a tab that has stopped can't be answered" {
  set_time_limit(3m)
  first = open_game()
  smuggle_vest(first)
  press(first, ["Take the portrait", "Everybody undress!", "Start afresh"])
  _ = open_game()
  expect has_stopped(first)
  bring_them(first)
  expect first.count(css("dialog")) == 0 and first.is_visible("28% indigo")
  press(first, ["Start afresh", "Cancel"])
  expect first.count(css("dialog")) == 0 and first.is_visible("28% indigo")
}

test "what storage refuses goes from tab to tab with the family" {
  set_time_limit(3m)
  first = open_game()
  first.click("Freeze!")
  first.set_storage_full(true)
  smuggle_vest(first)
  second = open_game()
  second.set_storage_full(true)
  expect has_stopped(first) and outfit(second, "Gordon") == ["vest", "overcoat"]
  put_on(second, "jumper", "Little Pip")
  expect second.is_visible(not_kept)
  first.set_storage_full(false)
  bring_them(first)
  expect has_stopped(second) and outfit(first, "Little Pip") == ["tutu", "jumper"]
  for tab in [second, first] { reload(tab) }
  expect not was_asked(first) and not was_asked(second)
  expect outfit(first, "Little Pip") == ["tutu", "jumper"]
}

test "a newer game that turns up in storage is taken in, and never written over" {
  set_time_limit(3m)
  ahead = open_game(browser: "other")
  ahead.click("Freeze!")
  smuggle_vest(ahead)
  tab = open_game()
  tab.click("Freeze!")
  is_heard = each(true, false)
  tab.store(:unsent, family_key, ahead.stored(:unsent, family_key), is_heard: is_heard)
  if not is_heard { tab.click("socks") }
  expect outfit(tab, "Gordon") == ["vest", "overcoat"] and not tab.is_visible(not_kept)
  reload(tab)
  expect outfit(tab, "Gordon") == ["vest", "overcoat"]
}

test "if storage is wiped during play, or spoiled and then given up, the family is kept again" {
  set_time_limit(3m)
  tab = open_game()
  tab.click("Freeze!")
  smuggle_vest(tab)
  (is_spoiled, is_wiped) = each((false, true), (true, false), (true, true))
  if is_spoiled { tab.store(:unsent, family_key, "rubbish") }
  expect tab.is_visible(cant_read) == is_spoiled
  if is_wiped { tab.store(:unsent, family_key, none) }
  put_on(tab, "jumper", "Little Pip")
  if not is_wiped { press(tab, ["Keep this one instead", "Yes, replace it"]) }
  expect not tab.is_visible(not_kept)
  reload(tab)
  expect outfit(tab, "Gordon") == ["vest", "overcoat"] and not tab.is_visible(cant_read)
}

test "if storage can't even be read for a while, what it held doesn't undo the play since" {
  set_time_limit(3m)
  tab = open_game()
  tab.click("Freeze!")
  before = tab.stored(:unsent, family_key)
  tab.store(:unsent, family_key, none, is_heard: false)
  tab.set_storage_full(true)
  smuggle_vest(tab)
  expect tab.is_visible(not_kept)
  tab.set_storage_full(false)
  tab.store(:unsent, family_key, before, is_heard: false)
  expect becomes_true(5s, () => not tab.is_visible(not_kept))
  reload(tab)
  expect outfit(tab, "Gordon") == ["vest", "overcoat"]
}

const on_its_way = "The family is on its way…"

// The family is heavily dyed, and has yet to arrive.
fn in_mid_reload() -> BrowserTab {
  tab = open_game()
  dye_heavily(tab)
  tab.click("Put it on Gordon")
  reload(tab)
  expect tab.is_visible(on_its_way) and tab.count(css("#stage")) == 0
  tab
}

test "the page says that a heavily dyed family is on its way, until it has come" {
  set_time_limit(3m)
  tab = in_mid_reload()
  wait(100ms)
  expect not tab.is_visible(on_its_way) and outfit(tab, "Gordon") == ["vest"]
  expect tab.attribute("Freeze!", "aria-pressed") == "true"
}

test "a family that's on its way can be taken by another tab, and then doesn't arrive" {
  set_time_limit(3m)
  first = in_mid_reload()
  second = open_game()
  wait(1s)
  expect has_stopped(first) and outfit(second, "Gordon") == ["vest"]
  put_on(second, "scarf", "Gordon")
  bring_them(first)
  expect has_stopped(second) and outfit(first, "Gordon") == ["vest", "scarf"]
}

test "a game that's stored while the family is on its way is the one that comes" {
  set_time_limit(3m)
  ahead = open_game(browser: "other")
  put_on(ahead, "scarf", "Gordon")
  tab = in_mid_reload()
  tab.store(:unsent, family_key, ahead.stored(:unsent, family_key), is_heard: each(true, false))
  wait(100ms)
  expect outfit(tab, "Gordon") == ["scarf"]
}

fn kept_text(tab: BrowserTab, key: Str = family_key) -> Text {
  tab.stored(:unsent, key) else panic("nothing is stored there")
}

// As a newer version might have kept it.
fn with_unknown_step(text: Str) -> Text { text.replace(`],"order":`, `,"tango"],"order":`) }

test "a family with an unknown step outlasts play and a fresh start, and comes back once it's mended" {
  set_time_limit(3m)
  tab = open_game()
  press(tab, ["Freeze!", "Dunk it!", "Put it on Gordon"])
  whole = kept_text(tab)
  tab.store(:unsent, family_key, with_unknown_step(whole), is_heard: false)
  reload(tab)
  put_on(tab, "jumper", "Little Pip")
  expect kept_text(tab) == with_unknown_step(whole) and tab.is_visible(cant_read)
  press(tab, ["Take the portrait", "Everybody undress!", "Start afresh", "Fetch them"])
  reload(tab)
  expect kept_text(tab) == with_unknown_step(whole) and tab.is_visible(cant_read)
  tab.click("Album")
  expect tab.texts(css(".album [role=tab]")) == ["Page 1"]
  tab.store(:unsent, family_key, whole, is_heard: false)
  reload(tab)
  expect outfit(tab, "Gordon") == ["vest"] and not tab.is_visible(cant_read)
  expect dye_in(tab, on_stage("goat")) == (1, 0)
}

test "an old tab leaves a family that it can't read, until a yes to keeping its own instead" {
  set_time_limit(3m)
  first = open_game()
  second = open_game()
  press(second, ["Dunk it!", "Put it on Gordon", "Freeze!"])
  newer = with_unknown_step(kept_text(second))
  second.close()
  first.store(:unsent, family_key, newer, is_heard: false)
  bring_them(first)
  expect kept_text(first) == newer and first.is_visible(cant_read)
  put_on(first, "scarf", "Granny Bray")
  press(first, ["Keep this one instead", "No, leave it", "Keep this one instead"])
  first.press("escape")
  expect kept_text(first) == newer and first.is_visible(cant_read)
  press(first, ["Keep this one instead", "Yes, replace it"])
  expect not first.is_visible(cant_read)
  reload(first)
  expect outfit(first, "Granny Bray") == ["frock", "scarf"] and not first.is_visible(cant_read)
}

type Spoiling = before_a_reload | heard | unheard | while_stopped | while_refused

// The first two keys are in use, and the third is the one that the next portrait would take.
test "whatever can't be read is left as it is, however it turns up and whatever is played next" {
  set_time_limit(5m)
  (at, key) = each((0, family_key), (1, "page/1"), (2, "page/2"))
  spoiling = Spoiling.all[each(0..Spoiling.all.size)]
  tab = open_game()
  press(tab, ["Freeze!", "Dunk it!", "Put it on Gordon", "Take the portrait"])
  whole = kept_text(tab, key: if at == 0 { key } else { "page/1" })
  ways = spoiled(whole) + [with_unknown_step(whole)]
  text = ways[(at + Int(spoiling)) % ways.size]
  if spoiling == :while_stopped { open_game().close() }
  tab.set_storage_full(spoiling == :while_refused)
  if spoiling == :while_refused { press(tab, ["Keep dressing", "socks"]) }
  tab.set_storage_full(false)
  tab.store(:unsent, key, text, is_heard: spoiling == :heard)
  if spoiling == :before_a_reload { reload(tab) }
  if spoiling == :while_stopped { bring_them(tab) }

  if not tab.is_visible("Everybody undress!") { tab.click("Take the portrait") }
  press(tab, ["Everybody undress!", "Dress them again", "Take the portrait", "Everybody undress!"])
  press(tab, ["Start afresh", "Fetch them"])
  wait(2s)
  expect kept_text(tab, key: key) == text and not tab.is_visible(not_kept)
  expect tab.is_visible(cant_read) == (key == family_key)
  tab.click("Album")
  newest = tab.texts(css(".album [role=tab]"))[0]
  second = open_game()
  second.click("Album")
  expect kept_text(second, key: key) == text and second.is_visible(newest)
  expect second.count(css("#album-markings")) == 1
}

test "a family that isn't being kept goes from tab to tab, and yields once the kept one can be read" {
  set_time_limit(3m)
  first = open_game()
  press(first, ["Freeze!", "Dunk it!", "Put it on Gordon"])
  whole = kept_text(first)
  first.store(:unsent, family_key, with_unknown_step(whole))
  put_on(first, "scarf", "Gordon")
  second = open_game()
  expect has_stopped(first) and outfit(second, "Gordon") == ["vest", "scarf"]
  second.click("Keep this one instead")
  is_heard = each(true, false)
  second.store(:unsent, family_key, whole, is_heard: is_heard)
  if not is_heard { second.click("Yes, replace it") }
  expect outfit(second, "Gordon") == ["vest"] and kept_text(second) == whole
  expect second.count(css("dialog")) == 0 and not second.is_visible(cant_read)
}
