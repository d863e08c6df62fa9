import test_tabs { BrowserTab, css, wait }
import ../helpers {
  dye_in, hug_and_undress, on_stage, open_game, outfit, press, put_on, smuggle_vest, undressing,
}

with test_tabs

test "after the portrait, everyone undresses and each mark is listed under its owner" {
  set_time_limit(120s)
  tab = hug_and_undress()
  expect tab.count(css(".sitter [data-thing=overcoat]")) == 0
  expect tab.count(css(".shed [data-thing=overcoat]")) > 0
  expect tab.texts(css("article[data-animal=goat] li")) == ["From wearing the vest"]
  expect tab.texts(css("article[data-animal=sheep] li"))
    == ["From the vest, when Gordon hugged Aunt Maud"]
  expect tab.texts(css("article strong")).map(text => text == "Spotless")
    == [true, true, false, false, true]

  // Without its stars, the vest covers a little over a quarter of the goat.
  expect tab.texts(css("article[data-animal=goat] strong")) == ["28% indigo"]
  expect tab.texts(css("article[data-animal=goat] q")) == ["This calls for a hug."]
  expect tab.texts(css(".keepsake li")) == [
    "The vest, on the inside of the overcoat",
    "The vest, on the inside of the overcoat as it fell shut",
  ]
  wait(13s)
  expect dye_in(tab, on_stage("goat")) == (0, 1)
  tab.click("The vest, on the inside of the overcoat")
  expect tab.texts(css(".story"))
    == ["You put the overcoat on Gordon, and the vest printed on the inside of the overcoat."]
}

test "watching a replay takes no blue away" {
  set_time_limit(120s)
  tab = hug_and_undress()
  findings: List<Text> = ["Spotless", "Spotless", "28% indigo", "18% indigo", "Spotless"]
  expect tab.texts(css("article strong")) == findings
  tab.click("From wearing the vest")
  tab.click("I knew it")
  expect tab.texts(css("article strong")) == findings
}

test "markings last into the next round, and only a fresh family is without them" {
  set_time_limit(120s)
  tab = hug_and_undress()
  tab.click("Dress them again")
  expect outfit(tab, "Gordon") == [] and dye_in(tab, on_stage("goat")) == (1, 0)
  press(tab, undressing)
  tab.click("Start afresh")
  tab.click("Cancel")
  expect dye_in(tab, on_stage("goat")) == (1, 0)
  tab.click("Start afresh")
  tab.click("Fetch them")
  expect dye_in(tab, on_stage("goat")) == (0, 0) and tab.is_visible("The vest: not dyed yet")
}

// Which garment a laundry line's picture is of, and the marks that are drawn on its trunk.
fn laundry_picture(tab: BrowserTab, line: Int) -> (Text?, List<Int>) {
  cloth = ".keepsake li:nth-child({line}) .thumbnail [data-part=trunk] > [data-thing]"
  marks =
    List.filled_by(9, n => n).filter(n => tab.count(css("{cloth} [data-mark='{n}'] path")) > 0)
  (tab.attribute(css(cloth), "data-thing"), marks)
}

test "each line of the laundry has a picture of its garment's marked side" {
  set_time_limit(120s)
  tab = open_game()
  tab.click("Freeze!")
  smuggle_vest(tab)
  put_on(tab, "poncho", "Gordon", is_dunked: true)
  press(tab, undressing)
  expect tab.texts(css(".keepsake li"))
    == ["The vest, on the inside of the overcoat", "The poncho, on the overcoat"]
  expect laundry_picture(tab, 1) == ("overcoat", [1])
    and laundry_picture(tab, 2) == ("overcoat", [3])
}
