import test_tabs { BrowserTab, css, wait }
import ../helpers { open_game, overlaps, put_on, smuggle_vest }
import ../rules/grudges { Grudge }

with test_tabs

test "the noise of a hug hides neither Gordon nor Aunt Maud" {
  set_time_limit(120s)
  tab = open_game()
  tab.resize(each(1280, 390), 800)
  smuggle_vest(tab)
  tab.click("Poke Gordon")
  wait(2s)
  expect tab.texts(css(".noise")) == ["SQUISH!"]
  expect not overlaps(tab, ".noise", "#stage [data-animal=goat], #stage [data-animal=sheep]")
}

fn check_noise(tab: BrowserTab, animals: [Animal]) {
  for width in [320, 390, 1280] {
    tab.resize(width, 800)
    for animal in animals {
      expect not overlaps(tab, ".noise", "#stage [data-animal={animal.name}] [data-part]")
    }

    expect not overlaps(tab, ".noise", ".speech")
    (noise, stage) = (tab.bounding_box(css(".noise")), tab.bounding_box(css("#stage")))
    expect noise.y >= stage.y and stage.x <= noise.x <= stage.x + stage.width - noise.width
  }
}

test "every noise is on the stage, clear of the speech and of those who act, even in tall hats" {
  set_time_limit(5m)
  (first_hat, second_hat) = each(("top hat", "bobble hat"), ("bobble hat", "top hat"))
  tab = open_game()
  tab.set_reduced_motion(true)
  for grudge in Grudge.all {
    put_on(tab, first_hat, grudge.actor.title)
    put_on(tab, second_hat, grudge.target.title)
    tab.click("Poke {grudge.actor.title}")
    wait(2s)
    expect tab.is_visible(grudge.reason)
    check_noise(tab, [grudge.actor, grudge.target])
    wait(2s)
  }

  for animal in Animal.all {
    put_on(tab, "feather boa", animal.title)
    wait(2s)
    check_noise(tab, [animal])
    wait(2s)
  }
}
