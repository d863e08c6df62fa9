import test_tabs { css, open_tab, wait }
import ./helpers { open_game, smuggle_vest }

test "the whole family and the whole wardrobe are there" with test_tabs {
  set_time_limit(120s)
  tab = open_tab("/")
  expect tab.count(css(".doll")) == 5 and tab.count(css(".hanger")) == 26
}

test "on a phone, the family and the vat's buttons are on one screen" with test_tabs {
  set_time_limit(120s)
  tab = open_tab("/")
  tab.resize(390, 800)
  expect not tab.overflows_horizontally(css("html"))
  button = tab.bounding_box("Put it on Gordon")
  expect button.y + button.height <= 800.0
  tab.click("Take the portrait")
  tab.click("Everybody undress!")
  expect not tab.overflows_horizontally(css("html"))
}

test "random play breaks nothing" with test_tabs {
  set_time_limit(3m)
  tab = open_game()
  smuggle_vest(tab)
  tab.run_random_steps(60)
}

test "hugging with a vest that's had ten dips takes little memory" with test_tabs {
  set_time_limit(3m)
  tab = open_game()
  for _ in 0..9 { tab.click("Dunk it!") }
  smuggle_vest(tab)
  wait(14s)
  before = tab.memory()
  for _ in 0..6 {
    tab.click("Poke Gordon")
    wait(4s)
  }

  expect tab.memory() - before < 1_500_000
}
