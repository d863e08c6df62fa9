import test_tabs { BrowserTab, css, open_tab, wait }
import ./helpers { dye_in, open_game, press, put_on, reload, smuggle_vest, undressing }

test "the whole family and the whole wardrobe are there" with test_tabs {
  set_time_limit(120s)
  tab = open_tab("/")
  expect tab.count(css(".doll")) == 5 and tab.count(css(".hanger")) == 26
}

test "on a phone, the family and the vat's buttons are on one screen" with test_tabs {
  set_time_limit(120s)
  tab = open_tab("/")
  tab.resize(390, 800)
  expect not tab.overflows_horizontally(css("html"))
  button = tab.bounding_box("Put it on Gordon")
  expect button.y + button.height <= 800.0
  press(tab, undressing)
  expect not tab.overflows_horizontally(css("html"))
}

test "random play breaks nothing" with test_tabs {
  set_time_limit(3m)
  tab = open_game()
  smuggle_vest(tab)
  tab.run_random_steps(60)
}

test "a mark takes little memory, however much green is hidden on whoever made it" with test_tabs {
  set_time_limit(5m)

  // The coat hides all of the vest, and only a part of the long johns.
  (garment, is_hug) = each(("vest", true), ("long johns", true), ("long johns", false))
  tab = open_game()
  tab.click(garment)
  for _ in 0..10 { tab.click("Dunk it!") }
  tab.click("Put it on Gordon")
  put_on(tab, "overcoat", "Gordon")
  wait(14s)
  before = tab.memory()
  for _ in 0..6 {
    if is_hug { tab.click("Poke Gordon") } else { put_on(tab, "overcoat", "Gordon") }
    wait(4s)
  }

  expect tab.memory() - before < 1_500_000
}

// Some buttons to press before a reload.
const visits: List<List<Text>> = [
  ["Poke Gordon", "socks", "Knot"],
  ["Dunk it!"],
  ["Knot", "All over", "socks"],
  ["Put it on Gordon"],
  ["Take off the frock"],
  ["Take the portrait"],
  ["Dunk it!", "Put it on Gordon"] + undressing + ["Dress them again"],
  ["Untie", "Dunk it!"] + undressing + ["Start afresh", "Fetch them"],
]

// The tool that's chosen isn't kept, and nor is an act or its speech.
fn kept_part(tab: BrowserTab) -> (List<Text>, List<Int>) {
  (
    tab.texts(css(".condition, .hint, .hanger[aria-pressed=true], dialog h2")),
    [".tie", ".outfit button", ".green", ".blue"].map(part => tab.count(css(part))),
  )
}

test "a reload loses nothing, so the browser doesn't ask" with test_tabs {
  set_time_limit(3m)
  tab = open_game()
  press(tab, visits[each(0..visits.size)])
  wait(3s)
  before = kept_part(tab)
  tab.reload()
  expect kept_part(tab) == before and tab.browser_messages().is_empty()
}

// A newcomer may be slow to freeze them, and has a few seconds in which to take the portrait.
test "the README's first game plays just as it's shown" with test_tabs {
  set_time_limit(3m)
  (dawdling, until_portrait) = each((0s, 4s), (5s, 7s), (15s, 5s))
  tab = open_game()
  expect tab.count(css(".tie")) == 9
  wait(dawdling)
  tab.click("Freeze!")
  if tab.count(css(".speech")) > 0 { reload(tab) }
  tab.click("Dunk it!")
  wait(30s)
  expect tab.is_visible("The vest: green for 12 more seconds")
  tab.click("Put it on Gordon")
  expect tab.texts(css(".hint")) == ["Quick, put a coat over it before the air turns it blue!"]
  press(tab, ["overcoat", "Put it on Gordon"])
  expect tab.texts(css(".hint"))
    == ["Hidden cloth stays green. Now wait for a hug, or touch the goat."]

  press(tab, ["Poke Gordon", "Freeze!"])
  wait(2s)
  expect tab.is_visible("Sorry I ate your wedding hat!")
  expect tab.is_visible("Mischief done: Smuggler!")
  wait(until_portrait - 2s)
  tab.click("Take the portrait")
  expect dye_in(tab, "#portrait [data-part=trunk] [data-thing=sheep]") == (1, 0)
  tab.click("Everybody undress!")
  expect tab.texts(css("article strong"))
    == ["Spotless", "Spotless", "28% indigo", "18% indigo", "Spotless"]
  wait(12500ms)
  expect tab.count(css("#stage .sitter .green")) == 0

  tab.click("From the vest, when Gordon hugged Aunt Maud")
  expect tab.texts(css(".story")) == ["Gordon hugged Aunt Maud, and the vest printed on her fur."]
  press(tab, ["I knew it", "Album"])
  expect tab.texts(css(".album [role=tab]")) == ["Page 1"]
  expect tab.is_visible("Save the portrait") and tab.count(css("#album-markings")) == 1
  press(tab, ["Close the album", "Dress them again"])
  expect dye_in(tab, "#stage [data-part=trunk] [data-thing=sheep]") == (0, 1)
  expect tab.texts(css(".hint"))
    == ["Lace is a stencil. Put some on bare fur, and something wet on top."]
}
