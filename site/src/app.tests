import test_tabs { css, open_tab, wait }
import ./helpers { open_game, put_on, smuggle_vest }

test "the whole family and the whole wardrobe are there" with test_tabs {
  set_time_limit(120s)
  tab = open_tab("/")
  expect tab.count(css(".doll")) == 5 and tab.count(css(".hanger")) == 26
}

test "on a phone, the family and the vat's buttons are on one screen" with test_tabs {
  set_time_limit(120s)
  tab = open_tab("/")
  tab.resize(390, 800)
  expect not tab.overflows_horizontally(css("html"))
  button = tab.bounding_box("Put it on Gordon")
  expect button.y + button.height <= 800.0
  tab.click("Take the portrait")
  tab.click("Everybody undress!")
  expect not tab.overflows_horizontally(css("html"))
}

test "random play breaks nothing" with test_tabs {
  set_time_limit(3m)
  tab = open_game()
  smuggle_vest(tab)
  tab.run_random_steps(60)
}

test "a mark takes little memory, however much green is hidden on whoever made it" with test_tabs {
  set_time_limit(5m)

  // The coat hides all of the vest, and only a part of the long johns.
  (garment, is_hug) = each(("vest", true), ("long johns", true), ("long johns", false))
  tab = open_game()
  tab.click(garment)
  for _ in 0..10 { tab.click("Dunk it!") }
  tab.click("Put it on Gordon")
  put_on(tab, "overcoat", "Gordon")
  wait(14s)
  before = tab.memory()
  for _ in 0..6 {
    if is_hug { tab.click("Poke Gordon") } else { put_on(tab, "overcoat", "Gordon") }
    wait(4s)
  }

  expect tab.memory() - before < 1_500_000
}

const undressing: List<Text> = ["Take the portrait", "Everybody undress!"]

// Some buttons to press, and whether they leave anything to lose.
const visits: List<(List<Text>, Bool)> = [
  (["Poke Gordon", "socks", "Knot"], false),
  (["Dunk it!"], true),
  (["Knot", "All over", "socks"], true),
  (["Put it on Gordon"], true),
  (["Take off the frock"], true),
  (["Take the portrait"], true),
  (["Dunk it!", "Put it on Gordon"] + undressing + ["Dress them again"], true),
  (["Untie", "Dunk it!"] + undressing + ["Start afresh", "Fetch them"], false),
]

test "the browser asks before a reload just when something would be lost" with test_tabs {
  set_time_limit(3m)
  (buttons, has_work) = visits[each(0..visits.size)]
  tab = open_game()
  for button in buttons { tab.click(button) }
  wait(3s)
  tab.reload()
  expect tab.browser_messages().has("Leave site?") == has_work
}
