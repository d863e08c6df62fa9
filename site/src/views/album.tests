import test_tabs { BrowserTab, becomes_true, css, wait }
import ../helpers {
  dye_heavily, dye_in, hug_and_undress, open_game, outfit, overlaps, press, put_on, reload,
  smuggle_vest, undressing, window_widths,
}
import ../rules/cast { Animal, Garment }

with test_tabs

const hug = "Gordon hugged Aunt Maud, and the vest printed on her fur."

fn pages(tab: BrowserTab) -> List<Text> { tab.texts(css(".album [role=tab]")) }

fn on_maud(picture: Str) -> Text { "#album-{picture} [data-part=trunk] [data-thing=sheep]" }

// The name and the drawing of the file that a button saves.
fn saved_by(tab: BrowserTab, button: Str) -> (Text, Text) {
  tab.click(button)
  file = tab.downloads().last() else panic("nothing was saved")
  (file.name, file.text().replace(`id="album-`, `id="`))
}

test "an empty album says how to fill it, and time stops while it's open" {
  set_time_limit(120s)
  tab = open_game()
  press(tab, ["Dunk it!", "Poke Gordon", "Album"])
  expect tab.has_text(css(".album"), "Take the portrait to add one")
  place = css("#stage [data-animal=goat] > :first-child")
  paused = tab.attribute(place, "transform")
  wait(20s)
  expect tab.attribute(place, "transform") == paused
  tab.click("Close the album")
  expect tab.is_visible("The vest: green for 12 more seconds")
  wait(2300ms)
  expect tab.is_visible("The vest: green for 10 more seconds")
    and tab.attribute(place, "transform") != paused
}

test "a page shows its moment for good, with poses, flying hats and green as green" {
  set_time_limit(3m)
  tab = open_game()
  smuggle_vest(tab)
  is_hug = each(true, false)
  if is_hug { tab.click("Poke Gordon") } else { put_on(tab, "feather boa", "Little Pip") }
  wait(2s)
  tab.click("Take the portrait")
  taken = saved_by(tab, "Save the picture")
  expect taken.0 == "family-portrait-1.svg" and taken.1.contains(`class="green"`)
  expect taken.1.contains(if is_hug { "url(#open-coat)" } else { "flying" })
  press(tab, ["Keep dressing", "Take off the overcoat"])
  wait(14s)
  tab.click("Album")
  expect saved_by(tab, "Save the portrait") == taken
  reload(tab)
  expect tab.count(css("dialog")) == 0
  tab.click("Album")
  expect saved_by(tab, "Save the portrait") == taken
}

test "each page has its date, and the newest comes first" {
  set_time_limit(3m)
  first = open_game()
  press(first, ["Take the portrait", "Keep dressing"])
  first.close()
  wait(24h)
  tab = open_game()
  press(tab, ["Take the portrait", "Everybody undress!", "Album"])
  expect pages(tab) == ["Page 2", "Page 1"] and tab.is_visible("Page 2, March 2, 2027")
  tab.press_in("Page 2", "right")
  expect tab.is_visible("Page 1, March 1, 2027")
}

test "a fresh start leaves the album and its replays" {
  set_time_limit(3m)
  tab = open_game()
  smuggle_vest(tab)
  tab.click("Poke Gordon")
  wait(4s)
  press(tab, ["Take the portrait", "Everybody undress!", "Start afresh"])
  expect tab.has_text(css("dialog"), "The album and its replays stay.")
  press(tab, ["Fetch them", "Album"])
  tab.click(css("{on_maud("portrait")} [data-mark]"))
  expect tab.texts(css(".story")) == [hug]
  tab.press("escape")
  expect pages(tab) == ["Page 1"] and dye_in(tab, on_maud("portrait")) == (1, 0)
}

fn findings(tab: BrowserTab) -> List<Text> { tab.texts(css("#album-markings .finding")) }

const after_the_hug: List<Text> = ["Spotless", "Spotless", "28% indigo", "18% indigo", "Spotless"]
const after_pip: List<Text> = ["Spotless", "Spotless", "28% indigo", "18% indigo", "36% indigo"]

fn with_two_pages() -> BrowserTab {
  tab = hug_and_undress()
  wait(14s)
  press(tab, ["Dress them again", "vest", "Untie", "Dunk it!", "Put it on Little Pip"])
  press(tab, undressing)
  tab
}

test "a page's markings are those that their fur had then, all blue, and can be saved" {
  set_time_limit(3m)
  tab = with_two_pages()
  tab.click("Album")
  expect pages(tab) == ["Page 2", "Page 1"] and findings(tab) == after_pip
  expect tab.count(css("#album-markings .green")) == 0
  tab.click("Page 1")
  expect findings(tab) == after_the_hug
  expect dye_in(tab, on_maud("portrait")) == (1, 0) and dye_in(tab, on_maud("markings")) == (0, 1)
  (name, drawing) = saved_by(tab, "Save the markings")
  stars = css("#album-markings [data-part=trunk] [data-thing=goat] .blue")
  outline = tab.attribute(stars, "d") else panic("Gordon has no mark")
  expect name == "family-markings-1.svg" and drawing.contains(outline)
  expect outline.split('M').list().size > 5 and drawing.contains("28% indigo")
  expect Animal.all.all(animal => drawing.contains("data-thing=\"{animal.name}\""))
  expect Garment.all.all(garment => not drawing.contains("data-thing=\"{garment.name}\""))
}

test "the undressed screen saves the same markings as the album, even while they're green" {
  set_time_limit(3m)
  tab = hug_and_undress()
  first = saved_by(tab, "Save the markings")
  expect dye_in(tab, "#stage [data-part=trunk] [data-thing=sheep]") == (1, 0)
  expect saved_by(tab, "Save the markings") == first and tab.downloads().size == 2
  reload(tab)
  tab.click("Album")
  expect pages(tab) == ["Page 1"] and saved_by(tab, "Save the markings") == first
}

fn lines_under(tab: BrowserTab, picture: Str) -> List<Text> {
  tab.texts(css("[role=group][aria-label='The {picture}'] li"))
}

test "a touch or a keyboard replays the marks in either picture, from that page's own family" {
  set_time_limit(3m)
  tab = hug_and_undress()
  press(tab, ["Start afresh", "Fetch them"])
  put_on(tab, "socks", "Little Pip", is_dunked: true)
  press(tab, ["Take the portrait", "Keep dressing", "Album"])
  socks = "You put the socks on Little Pip, and the socks printed on her fur."
  expect not tab.has_text(css(".album"), "Gordon")
  tab.press_in("Page 2", "right")
  worn = "You put the vest on Gordon, and the vest printed on his fur."
  expect lines_under(tab, "portrait") == [hug] and lines_under(tab, "markings") == [worn, hug]
  tab.press_in(worn, "enter")
  expect tab.texts(css(".story")) == [worn]
  tab.press("escape")
  expect tab.is_focused(worn)
  tab.click(css("{on_maud("markings")} [data-mark]"))
  expect tab.texts(css(".story")) == [hug]
  press(tab, ["I knew it", "Close the album", "Take off the socks", "Marks"])
  tab.click(socks)
  expect tab.texts(css(".story")) == [socks]
}

test "a portrait's list has the marks that an open coat or a flying hat lays bare" {
  set_time_limit(3m)
  tab = open_game()
  is_hug = each(true, false)
  put_on(tab, if is_hug { "vest" } else { "nightcap" }, "Gordon", is_dunked: true)
  if is_hug { press(tab, ["vest", "overcoat", "Put it on Gordon"]) }
  press(tab, ["Take the portrait", "Keep dressing"])
  if is_hug { tab.click("Poke Gordon") } else { put_on(tab, "feather boa", "Little Pip") }
  wait(2s)
  press(tab, ["Take the portrait", "Keep dressing", "Album"])
  expect lines_under(tab, "portrait").size == 1
  tab.click("Page 1")
  expect lines_under(tab, "portrait").is_empty()
}

test "a page that caught the hats in the air still lists what they bared, after a reload" {
  set_time_limit(3m)
  tab = open_game()
  put_on(tab, "bobble hat", "Gordon", is_dunked: true)
  tab.click("Take off the bobble hat")
  wait(13s)
  press(tab, ["Put it on Gordon", "Take the portrait", "Keep dressing"])
  put_on(tab, "feather boa", "Little Pip")
  expect becomes_true(10s, () => tab.count(css(".flying")) > 0)
  press(tab, ["Take the portrait", "Keep dressing"])
  reload(tab)
  tab.click("Album")
  expect tab.count(css("#album-portrait .flying")) == 3
  expect lines_under(tab, "portrait")
    == ["You put the bobble hat on Gordon, and the bobble hat printed on his fur."]
  tab.click("Page 1")
  expect tab.count(css("#album-portrait .flying")) == 0 and lines_under(tab, "portrait").is_empty()
}

test "each page shows its own family, in whatever order the pages of two families are turned" {
  set_time_limit(3m)
  tab = open_game()
  press(tab, ["Freeze!", "Dunk it!", "Put it on Gordon"])
  press(tab, undressing + ["Start afresh", "Fetch them"])
  press(tab, ["Freeze!", "Untie", "Dunk it!", "Put it on Little Pip"])
  press(tab, undressing + ["Dress them again"])
  press(tab, ["Freeze!", "top hat", "Dunk it!", "Put it on Gordon"])
  press(tab, undressing)
  reload(tab)
  tab.click("Album")
  for (number, gordon, pip) in [
    (3, "8% indigo", "22% indigo"),
    (1, "28% indigo", "Spotless"),
    (2, "Spotless", "22% indigo"),
    (3, "8% indigo", "22% indigo"),
  ] {
    tab.click("Page {number}")
    expect findings(tab) == ["Spotless", "Spotless", gordon, "Spotless", pip]
  }
}

test "a page goes only after a yes, which changes nothing else and doesn't free its number" {
  set_time_limit(5m)
  tab = with_two_pages()
  tab.click("Album")
  second = [saved_by(tab, "Save the portrait"), saved_by(tab, "Save the markings")]
  tab.click("Page 1")
  first = [saved_by(tab, "Save the portrait"), saved_by(tab, "Save the markings")]
  press(tab, ["Close the album", "Start afresh", "Fetch them"])
  reload(tab)
  expect tab.is_visible("Mischief: 0 of 7") and tab.count(css("[data-mark]")) == 0
  expect tab.is_visible("The vest: not dyed yet") and tab.count(css(".tie")) > 0
  expect Animal.all.map(animal => outfit(tab, animal.title))
    == [["frock"], ["bloomers", "top hat"], [], ["sun hat"], ["tutu"]]

  press(tab, ["Album", "Throw it out", "No, keep it", "Throw it out"])
  tab.press("escape")
  expect [saved_by(tab, "Save the portrait"), saved_by(tab, "Save the markings")] == second
  press(tab, ["Throw it out", "Yes, throw it out"])
  expect pages(tab) == ["Page 1"] and tab.is_focused("Page 1")
  expect [saved_by(tab, "Save the portrait"), saved_by(tab, "Save the markings")] == first
  tab.click(css("{on_maud("portrait")} [data-mark]"))
  expect tab.texts(css(".story")) == [hug]

  reload(tab)
  press(tab, ["Take the portrait", "Keep dressing", "Album"])
  expect pages(tab) == ["Page 3", "Page 1"] and findings(tab).is_empty()
  tab.click("Page 1")
  expect findings(tab) == after_the_hug
}

test "throwing out the last page leaves the undressed family and their keepsake" {
  set_time_limit(3m)
  tab = hug_and_undress()
  press(tab, ["Album", "Throw it out", "Yes, throw it out"])
  expect tab.has_text(css(".album"), "no pages yet")
  reload(tab)
  expect tab.texts(css("article strong")) == after_the_hug
  expect saved_by(tab, "Save the markings").0 == "family-markings-1.svg"
  tab.click("Album")
  expect tab.has_text(css(".album"), "no pages yet")
}

test "the album fits a phone, and a notice covers none of it" {
  set_time_limit(3m)
  tab = hug_and_undress()
  tab.click("Dress them again")
  for _ in 0..6 { press(tab, ["Take the portrait", "Keep dressing"]) }
  press(tab, ["Album", "Page 1"])
  for width in window_widths {
    tab.resize(width, 640)
    box = tab.bounding_box(css(".album"))
    expect box.x >= 0.0 and box.x + box.width <= F64(width) and box.y + box.height <= 640.0
    expect not tab.overflows_horizontally(css("html, .album"))
      and not overlaps(tab, ".toast", ".album")
  }
}

test "at 1280 by 800, both pictures show whole without scrolling, and the captions can be read" {
  set_time_limit(3m)
  tab = if each(true, false) { with_two_pages() } else { undressed_at_once() }
  tab.resize(1280, 800)
  tab.click("Album")
  wait(1s)
  album = tab.bounding_box(css(".album"))
  frames = tab.bounding_boxes(css(".album .framed"))
  expect album.y >= 0.0 and album.y + album.height <= 800.0
  expect frames is [portrait, markings] and not portrait.overlaps(markings)
  for frame in frames {
    expect album.x < frame.x and frame.x + frame.width < album.x + album.width
    expect album.y < frame.y and frame.y + frame.height < album.y + album.height
  }

  captions = tab.bounding_boxes(css("#album-markings text"))
  expect captions.size == 10 and captions.all(caption => caption.height >= 15.0)
}

fn undressed_at_once() -> BrowserTab {
  tab = open_game()
  press(tab, undressing)
  tab
}

test "a page that can't be read is left out, and neither it nor the family takes the other along" {
  set_time_limit(3m)
  tab = with_two_pages()
  tab.store(:unsent, "page/2", "rubbish", is_heard: false)
  reload(tab)
  notice = "Page 2 of the album couldn't be read."
  expect tab.texts(css("[role=alert] p")) == [notice]
  expect tab.texts(css("article strong")) == after_pip
  tab.click("Oh well")
  tab.store(:unsent, "family", "rubbish", is_heard: false)
  reload(tab)
  expect tab.texts(css("[role=alert] p"))
    == ["The kept family can't be read, so this one isn't being kept."]
  press(tab, ["Take the portrait", "Keep dressing", "Album"])
  expect pages(tab) == ["Page 3", "Page 1"]
  tab.click("Page 1")
  expect findings(tab) == after_the_hug
}

test "pages that storage refuses are kept later, and go with the family to another tab" {
  set_time_limit(3m)
  first = hug_and_undress()
  first.set_storage_full(true)
  press(first, ["Dress them again", "Take the portrait"])
  expect first.has_text(css("dialog"), "isn't being kept")
  press(first, ["Everybody undress!", "Album", "Page 1", "Throw it out", "Yes, throw it out"])
  expect first.has_text(css(".album"), "isn't being kept")
  second = open_game()
  first.set_storage_full(false)
  wait(5s)
  reload(second)
  second.click("Album")
  expect pages(second) == ["Page 2"] and findings(second) == after_the_hug
  expect second.browser_messages().is_empty()
}

test "a tab that has stopped neither loses a page nor brings one back" {
  set_time_limit(3m)
  first = hug_and_undress()
  first.click("Album")
  second = open_game()
  press(second, ["Album", "Throw it out", "Yes, throw it out", "Close the album"])
  press(second, ["Dress them again", "Take the portrait", "Keep dressing"])
  first.click("Bring them here")
  expect first.count(css("dialog")) == 0
  press(first, ["Take the portrait", "Keep dressing", "Album"])
  expect pages(first) == ["Page 3", "Page 2"]
}

test "while a picture is on its way, the album can be turned or closed, and the page thrown out" {
  set_time_limit(3m)
  on_its_way = "The picture is on its way…"
  tab = open_game()
  press(tab, ["Take the portrait", "Keep dressing"])
  dye_heavily(tab)
  press(tab, ["Put it on Gordon", "Take the portrait", "Keep dressing"])
  if each(true, false) { reload(tab) }
  wait(100ms)
  vest = css("#album-portrait [data-part=trunk] [data-thing=vest]")
  press(tab, ["Album", "Page 1"])
  wait(100ms)
  expect tab.count(css("#album-portrait")) == 1 and tab.count(vest) == 0
  press(tab, ["Page 2", "Close the album"])
  wait(100ms)
  expect tab.count(css("dialog")) == 0
  tab.click("Album")
  expect tab.is_visible(on_its_way) and tab.count(css("#album-portrait")) == 0
  wait(100ms)
  expect not tab.is_visible(on_its_way) and tab.count(vest) == 1
  press(tab, ["Page 1", "Page 2", "Throw it out"])
  expect tab.is_visible(on_its_way)
  tab.click("Yes, throw it out")
  wait(100ms)
  expect pages(tab) == ["Page 1"]
    and tab.count(css("#album-portrait")) == 1
    and tab.count(vest) == 0
}
