import test_tabs { BrowserTab, css, open_tab, wait }
import ./helpers { open_game, press, put_on, smuggle_vest, undressing }

test "the whole family and the whole wardrobe are there" with test_tabs {
  set_time_limit(120s)
  tab = open_tab("/")
  expect tab.count(css(".doll")) == 5 and tab.count(css(".hanger")) == 26
}

test "on a phone, the family and the vat's buttons are on one screen" with test_tabs {
  set_time_limit(120s)
  tab = open_tab("/")
  tab.resize(390, 800)
  expect not tab.overflows_horizontally(css("html"))
  button = tab.bounding_box("Put it on Gordon")
  expect button.y + button.height <= 800.0
  press(tab, undressing)
  expect not tab.overflows_horizontally(css("html"))
}

test "random play breaks nothing" with test_tabs {
  set_time_limit(3m)
  tab = open_game()
  smuggle_vest(tab)
  tab.run_random_steps(60)
}

test "a mark takes little memory, however much green is hidden on whoever made it" with test_tabs {
  set_time_limit(5m)

  // The coat hides all of the vest, and only a part of the long johns.
  (garment, is_hug) = each(("vest", true), ("long johns", true), ("long johns", false))
  tab = open_game()
  tab.click(garment)
  for _ in 0..10 { tab.click("Dunk it!") }
  tab.click("Put it on Gordon")
  put_on(tab, "overcoat", "Gordon")
  wait(14s)
  before = tab.memory()
  for _ in 0..6 {
    if is_hug { tab.click("Poke Gordon") } else { put_on(tab, "overcoat", "Gordon") }
    wait(4s)
  }

  expect tab.memory() - before < 1_500_000
}

// Some buttons to press before a reload.
const visits: List<List<Text>> = [
  ["Poke Gordon", "socks", "Knot"],
  ["Dunk it!"],
  ["Knot", "All over", "socks"],
  ["Put it on Gordon"],
  ["Take off the frock"],
  ["Take the portrait"],
  ["Dunk it!", "Put it on Gordon"] + undressing + ["Dress them again"],
  ["Untie", "Dunk it!"] + undressing + ["Start afresh", "Fetch them"],
]

// The tool that's chosen isn't kept, and nor is an act or its speech.
fn kept_part(tab: BrowserTab) -> (List<Text>, List<Int>) {
  (
    tab.texts(css(".condition, .hint, .hanger[aria-pressed=true], dialog h2")),
    [".tie", ".outfit button", ".green", ".blue"].map(part => tab.count(css(part))),
  )
}

test "a reload loses nothing, so the browser doesn't ask" with test_tabs {
  set_time_limit(3m)
  tab = open_game()
  press(tab, visits[each(0..visits.size)])
  wait(3s)
  before = kept_part(tab)
  tab.reload()
  expect kept_part(tab) == before and tab.browser_messages().is_empty()
}
