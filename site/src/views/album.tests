import test_tabs { BrowserTab, css, wait }
import ../helpers { dye_in, open_game, put_on, reload, smuggle_vest }

with test_tabs

const hug = "Gordon hugged Aunt Maud, and the vest printed on her fur."

fn press(tab: BrowserTab, buttons: [Str]) {
  for button in buttons { tab.click(button) }
}

fn pages(tab: BrowserTab) -> List<Text> { tab.texts(css(".album [role=tab]")) }

fn on_maud(picture: Str) -> Text { "#album-{picture} [data-part=trunk] [data-thing=sheep]" }

// The name and the drawing of the file that a button saves.
fn saved_by(tab: BrowserTab, button: Str) -> (Text, Text) {
  tab.click(button)
  file = tab.downloads().last() else panic("nothing was saved")
  (file.name, file.text().replace(`id="album-`, `id="`))
}

test "an empty album says how to fill it, and time stops while it's open" {
  set_time_limit(120s)
  tab = open_game()
  press(tab, ["Dunk it!", "Poke Gordon", "Album"])
  expect tab.has_text(css(".album"), "Take the portrait to add one")
  place = css("#stage [data-animal=goat] > :first-child")
  paused = tab.attribute(place, "transform")
  wait(20s)
  expect tab.attribute(place, "transform") == paused
  tab.click("Close the album")
  expect tab.is_visible("The vest: green for 12 more seconds")
  wait(2300ms)
  expect tab.is_visible("The vest: green for 10 more seconds")
    and tab.attribute(place, "transform") != paused
}

test "a page shows its moment for good, with poses, flying hats and green as green" {
  set_time_limit(3m)
  tab = open_game()
  smuggle_vest(tab)
  is_hug = each(true, false)
  if is_hug { tab.click("Poke Gordon") } else { put_on(tab, "feather boa", "Little Pip") }
  wait(2s)
  tab.click("Take the portrait")
  taken = saved_by(tab, "Save the picture")
  expect taken.0 == "family-portrait-1.svg" and taken.1.contains(`class="green"`)
  expect taken.1.contains(if is_hug { "url(#open-coat)" } else { "flying" })
  press(tab, ["Keep dressing", "Take off the overcoat"])
  wait(14s)
  tab.click("Album")
  expect saved_by(tab, "Save the portrait") == taken
  reload(tab)
  expect tab.count(css("dialog")) == 0
  tab.click("Album")
  expect saved_by(tab, "Save the portrait") == taken
}

test "each page has its date, and the newest comes first" {
  set_time_limit(3m)
  first = open_game()
  press(first, ["Take the portrait", "Keep dressing"])
  first.close()
  wait(24h)
  tab = open_game()
  press(tab, ["Take the portrait", "Everybody undress!", "Album"])
  expect pages(tab) == ["Page 2", "Page 1"] and tab.is_visible("Page 2, March 2, 2027")
  tab.press_in("Page 2", "right")
  expect tab.is_visible("Page 1, March 1, 2027")
}

test "a fresh start leaves the album and its replays" {
  set_time_limit(3m)
  tab = open_game()
  smuggle_vest(tab)
  tab.click("Poke Gordon")
  wait(4s)
  press(tab, ["Take the portrait", "Everybody undress!", "Start afresh"])
  expect tab.has_text(css("dialog"), "The album and its replays stay.")
  press(tab, ["Fetch them", "Album"])
  tab.click(css("{on_maud("portrait")} [data-mark]"))
  expect tab.texts(css(".story")) == [hug]
  tab.press("escape")
  expect pages(tab) == ["Page 1"] and dye_in(tab, on_maud("portrait")) == (1, 0)
}
