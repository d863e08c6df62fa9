// What a reload keeps, and what it drops.
import test_tabs { BrowserTab, becomes_true, css, wait }
import ./helpers { dye_in, open_game, outfit, press, put_on, reload, smuggle_vest }
import ./keeping_helpers { tummy, was_asked }

with test_tabs

fn begins_an_act(tab: BrowserTab) -> Bool {
  becomes_true(3s, () => tab.count(css(".speech, .flying")) > 0)
}

test "a reload keeps the freeze, the clothes, the marks, the mischief and the undressing" {
  set_time_limit(3m)
  tab = open_game()
  smuggle_vest(tab)
  tab.click("Poke Gordon")
  wait(4s)
  tab.click("Freeze!")
  reload(tab)
  expect not was_asked(tab) and tab.attribute("Freeze!", "aria-pressed") == "true"
  expect outfit(tab, "Gordon") == ["vest", "overcoat"] and dye_in(tab, tummy) == (1, 0)
  expect tab.is_visible("Mischief: 1 of 7")
  expect not becomes_true(6s, () => tab.count(css(".toast")) > 0)
  tab.click(css("{tummy} [data-mark]"))
  expect tab.texts(css(".story")) == ["Gordon hugged Aunt Maud, and the vest printed on her fur."]
  press(tab, ["I knew it", "Take the portrait", "Everybody undress!"])
  reload(tab)
  expect tab.texts(css("article strong"))
    == ["Spotless", "Spotless", "28% indigo", "18% indigo", "Spotless"]
  expect tab.texts(css(".keepsake li")) == [
    "The vest, on the inside of the overcoat",
    "The vest, on the inside of the overcoat as it fell shut",
  ]

  // The second line reuses the first one's picture, and nobody's clothes fly off again.
  expect dye_in(tab, ".keepsake li #laundry-1 [data-part=trunk] [data-thing=overcoat]") == (2, 0)
  expect tab.attribute(css(".keepsake li:nth-child(2) use"), "href") == "#laundry-1"
  expect tab.count(css("#stage [data-thing=overcoat]")) == 0
  tab.click("Album")
  expect tab.texts(css(".album [role=tab]")) == ["Page 1"]
}

test "no time passes while the page is shut" {
  set_time_limit(3m)
  first = open_game()
  pegs = first.count(css(".tie"))
  first.click("Dunk it!")
  expect becomes_true(6s, () => first.is_visible("The vest: green for 7 more seconds"))
  first.close()
  wait(1h)
  tab = open_game()
  expect tab.is_visible("The vest: green for 7 more seconds")
  expect pegs > 0 and tab.count(css(".tie")) == pegs
  wait(6s)
  expect tab.has_text(css(".condition"), "green")
  wait(2s)
  expect tab.is_visible("The vest: blue for good")
}

test "a hug that's under way is dropped, but what it has printed stays" {
  set_time_limit(3m)
  (delay, marks) = each((1s, 0), (2s, 1))
  tab = open_game()
  place = css("#stage [data-animal=goat] > :first-child")
  at_rest = tab.attribute(place, "transform")
  smuggle_vest(tab)
  tab.click("Poke Gordon")
  wait(delay)
  expect tab.attribute(place, "transform") != at_rest
  reload(tab)
  expect tab.attribute(place, "transform") == at_rest and not begins_an_act(tab)
  expect tab.count(css("#stage [clip-path*=open-coat]")) == 0 and dye_in(tab, tummy) == (marks, 0)
  tab.click("Marks")
  expect tab.texts(css(".in-sight li"))
    == List.filled(marks, Text("Gordon hugged Aunt Maud, and the vest printed on her fur."))
}

test "flying hats go back to the heads that they left, and the boa tickles nobody" {
  set_time_limit(3m)
  (delay, flying, top_hat, sun_hat) =
    each((2s, 2, "Uncle Boris", "Aunt Maud"), (4s, 0, "Granny Bray", "Gordon"))
  tab = open_game()
  put_on(tab, "feather boa", "Little Pip")
  wait(delay)
  expect tab.count(css(".flying")) == flying
  reload(tab)
  expect not begins_an_act(tab)
  expect outfit(tab, top_hat).has("top hat") and outfit(tab, sun_hat).has("sun hat")
}

test "a portrait comes back just as it was, and a list or a replay comes back closed" {
  set_time_limit(3m)
  tab = open_game()
  smuggle_vest(tab)
  tab.click("Poke Gordon")
  wait(2s)
  press(tab, ["Take the portrait", "Save the picture"])
  before = tab.downloads().last()?.text()
  reload(tab)
  tab.click("Save the picture")
  expect tab.downloads().last()?.text() == before and before is not none
  press(tab, ["Keep dressing", "Marks"])
  tab.click(css(".in-sight li button"))
  expect tab.count(css("dialog")) == 2
  reload(tab)
  expect tab.count(css("dialog")) == 0
}
