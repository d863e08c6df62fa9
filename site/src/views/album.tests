import test_tabs { BrowserTab, css, wait }
import ../helpers { dye_in, open_game, put_on, reload, smuggle_vest }
import ../rules/cast { Animal, Garment }

with test_tabs

const hug = "Gordon hugged Aunt Maud, and the vest printed on her fur."

fn press(tab: BrowserTab, buttons: [Str]) {
  for button in buttons { tab.click(button) }
}

fn pages(tab: BrowserTab) -> List<Text> { tab.texts(css(".album [role=tab]")) }

fn on_maud(picture: Str) -> Text { "#album-{picture} [data-part=trunk] [data-thing=sheep]" }

// The name and the drawing of the file that a button saves.
fn saved_by(tab: BrowserTab, button: Str) -> (Text, Text) {
  tab.click(button)
  file = tab.downloads().last() else panic("nothing was saved")
  (file.name, file.text().replace(`id="album-`, `id="`))
}

test "an empty album says how to fill it, and time stops while it's open" {
  set_time_limit(120s)
  tab = open_game()
  press(tab, ["Dunk it!", "Poke Gordon", "Album"])
  expect tab.has_text(css(".album"), "Take the portrait to add one")
  place = css("#stage [data-animal=goat] > :first-child")
  paused = tab.attribute(place, "transform")
  wait(20s)
  expect tab.attribute(place, "transform") == paused
  tab.click("Close the album")
  expect tab.is_visible("The vest: green for 12 more seconds")
  wait(2300ms)
  expect tab.is_visible("The vest: green for 10 more seconds")
    and tab.attribute(place, "transform") != paused
}

test "a page shows its moment for good, with poses, flying hats and green as green" {
  set_time_limit(3m)
  tab = open_game()
  smuggle_vest(tab)
  is_hug = each(true, false)
  if is_hug { tab.click("Poke Gordon") } else { put_on(tab, "feather boa", "Little Pip") }
  wait(2s)
  tab.click("Take the portrait")
  taken = saved_by(tab, "Save the picture")
  expect taken.0 == "family-portrait-1.svg" and taken.1.contains(`class="green"`)
  expect taken.1.contains(if is_hug { "url(#open-coat)" } else { "flying" })
  press(tab, ["Keep dressing", "Take off the overcoat"])
  wait(14s)
  tab.click("Album")
  expect saved_by(tab, "Save the portrait") == taken
  reload(tab)
  expect tab.count(css("dialog")) == 0
  tab.click("Album")
  expect saved_by(tab, "Save the portrait") == taken
}

test "each page has its date, and the newest comes first" {
  set_time_limit(3m)
  first = open_game()
  press(first, ["Take the portrait", "Keep dressing"])
  first.close()
  wait(24h)
  tab = open_game()
  press(tab, ["Take the portrait", "Everybody undress!", "Album"])
  expect pages(tab) == ["Page 2", "Page 1"] and tab.is_visible("Page 2, March 2, 2027")
  tab.press_in("Page 2", "right")
  expect tab.is_visible("Page 1, March 1, 2027")
}

test "a fresh start leaves the album and its replays" {
  set_time_limit(3m)
  tab = open_game()
  smuggle_vest(tab)
  tab.click("Poke Gordon")
  wait(4s)
  press(tab, ["Take the portrait", "Everybody undress!", "Start afresh"])
  expect tab.has_text(css("dialog"), "The album and its replays stay.")
  press(tab, ["Fetch them", "Album"])
  tab.click(css("{on_maud("portrait")} [data-mark]"))
  expect tab.texts(css(".story")) == [hug]
  tab.press("escape")
  expect pages(tab) == ["Page 1"] and dye_in(tab, on_maud("portrait")) == (1, 0)
}

fn findings(tab: BrowserTab) -> List<Text> { tab.texts(css("#album-markings .finding")) }

const after_the_hug: List<Text> = ["Spotless", "Spotless", "28% indigo", "18% indigo", "Spotless"]
const after_pip: List<Text> = ["Spotless", "Spotless", "28% indigo", "18% indigo", "36% indigo"]

fn hug_and_undress() -> BrowserTab {
  tab = open_game()
  smuggle_vest(tab)
  tab.click("Poke Gordon")
  wait(4s)
  press(tab, ["Take the portrait", "Everybody undress!"])
  tab
}

fn with_two_pages() -> BrowserTab {
  tab = hug_and_undress()
  wait(14s)
  press(tab, ["Dress them again", "vest", "Untie", "Dunk it!", "Put it on Little Pip"])
  press(tab, ["Take the portrait", "Everybody undress!"])
  tab
}

test "a page's markings are those that their fur had then, all blue, and can be saved" {
  set_time_limit(3m)
  tab = with_two_pages()
  tab.click("Album")
  expect pages(tab) == ["Page 2", "Page 1"] and findings(tab) == after_pip
  expect tab.count(css("#album-markings .green")) == 0
  tab.click("Page 1")
  expect findings(tab) == after_the_hug
  expect dye_in(tab, on_maud("portrait")) == (1, 0) and dye_in(tab, on_maud("markings")) == (0, 1)
  (name, drawing) = saved_by(tab, "Save the markings")
  stars = css("#album-markings [data-part=trunk] [data-thing=goat] .blue")
  outline = tab.attribute(stars, "d") else panic("Gordon has no mark")
  expect name == "family-markings-1.svg" and drawing.contains(outline)
  expect outline.split('M').list().size > 5 and drawing.contains("28% indigo")
  expect Animal.all.all(animal => drawing.contains("data-thing=\"{animal.name}\""))
  expect Garment.all.all(garment => not drawing.contains("data-thing=\"{garment.name}\""))
}

test "the undressed screen saves the same markings as the album, even while they're green" {
  set_time_limit(3m)
  tab = hug_and_undress()
  first = saved_by(tab, "Save the markings")
  expect dye_in(tab, "#stage [data-part=trunk] [data-thing=sheep]") == (1, 0)
  expect saved_by(tab, "Save the markings") == first and tab.downloads().size == 2
  reload(tab)
  tab.click("Album")
  expect pages(tab) == ["Page 1"] and saved_by(tab, "Save the markings") == first
}

fn lines_under(tab: BrowserTab, picture: Str) -> List<Text> {
  tab.texts(css("[role=group][aria-label='The {picture}'] li"))
}

test "a touch or a keyboard replays the marks in either picture, from that page's own family" {
  set_time_limit(3m)
  tab = hug_and_undress()
  press(tab, ["Start afresh", "Fetch them"])
  put_on(tab, "socks", "Little Pip", is_dunked: true)
  press(tab, ["Take the portrait", "Keep dressing", "Album"])
  socks = "You put the socks on Little Pip, and the socks printed on her fur."
  expect not tab.has_text(css(".album"), "Gordon")
  tab.press_in("Page 2", "right")
  worn = "You put the vest on Gordon, and the vest printed on his fur."
  expect lines_under(tab, "portrait") == [hug] and lines_under(tab, "markings") == [worn, hug]
  tab.press_in(worn, "enter")
  expect tab.texts(css(".story")) == [worn]
  tab.press("escape")
  expect tab.is_focused(worn)
  tab.click(css("{on_maud("markings")} [data-mark]"))
  expect tab.texts(css(".story")) == [hug]
  press(tab, ["I knew it", "Close the album", "Take off the socks", "Marks"])
  tab.click(socks)
  expect tab.texts(css(".story")) == [socks]
}

test "a portrait's list has the marks that an open coat or a flying hat lays bare" {
  set_time_limit(3m)
  tab = open_game()
  is_hug = each(true, false)
  put_on(tab, if is_hug { "vest" } else { "nightcap" }, "Gordon", is_dunked: true)
  if is_hug { press(tab, ["vest", "overcoat", "Put it on Gordon"]) }
  press(tab, ["Take the portrait", "Keep dressing"])
  if is_hug { tab.click("Poke Gordon") } else { put_on(tab, "feather boa", "Little Pip") }
  wait(2s)
  press(tab, ["Take the portrait", "Keep dressing", "Album"])
  expect lines_under(tab, "portrait").size == 1
  tab.click("Page 1")
  expect lines_under(tab, "portrait").is_empty()
}
