import test_tabs { css, wait }
import ../helpers { open_game, smuggle_vest }

with test_tabs

test "time stands still for the portrait, and a hug that it cut short never lands" {
  set_time_limit(120s)
  tab = open_game()
  smuggle_vest(tab)
  tab.click("Poke Gordon")
  wait(1s)
  tab.click("Take the portrait")
  wait(10s)
  tab.click("Everybody undress!")
  wait(10s)
  expect tab.texts(css("article[data-animal=sheep] strong")) == ["Spotless"]
  expect tab.count(css(".speech")) == 0
}

test "the saved picture has all five of them" {
  set_time_limit(120s)
  tab = open_game()
  tab.click("Take the portrait")
  tab.click("Save the picture")
  file = tab.downloads()[0]
  expect file.name == "family-portrait-1.svg"
  expect file.body.utf8_lossy().split_text("data-animal").list().size == 6
}

test "a portrait that catches a hug is saved in that pose, with the coat open and the dye showing" {
  set_time_limit(120s)
  tab = open_game()
  smuggle_vest(tab)
  tab.click("Poke Gordon")
  wait(2s)
  tab.click("Take the portrait")
  tab.click("Save the picture")
  saved = tab.downloads()[0].text()
  expect saved.contains("url(#open-coat)") and saved.contains(`id="open-coat"`)
  expect tab.attribute(css("#stage [data-animal=goat] > :first-child"), "transform") is some(pose)
    and saved.contains(pose)
  expect tab.attribute(css("#stage [data-part=trunk] [data-thing=sheep] .green"), "d") is some(mark)
    and saved.contains(mark)
}
