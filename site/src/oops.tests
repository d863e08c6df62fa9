import test_tabs { BrowserTab, becomes_true, css, role, wait }
import ./helpers { dye_in, on_stage, open_game, outfit, press, put_on, reload, smuggle_vest }

with test_tabs

fn frozen_game() -> BrowserTab {
  tab = open_game()
  tab.click("Freeze!")
  tab
}

fn tip(tab: BrowserTab) -> Text? { tab.attribute("Oops!", "data-tip") }
fn in_hand(tab: BrowserTab) -> List<Text> { tab.texts(css(".hanger[aria-pressed=true]")) }

test "a garment that was put on comes back off, into the hand, and they stay frozen" {
  set_time_limit(120s)
  tab = open_game()
  expect tab.is_disabled("Oops!")
  press(tab, ["Freeze!", "jumper"])
  expect tab.is_disabled("Oops!")
  tab.click("Put it on Little Pip")
  expect tip(tab) == "Take the jumper back off Little Pip"
  tab.click("Oops!")
  expect outfit(tab, "Little Pip") == ["tutu"] and in_hand(tab) == ["jumper"]
  expect tab.is_disabled("Oops!") and tab.attribute("Freeze!", "aria-pressed") == "true"
}

test "a garment that was underneath is underneath again" {
  set_time_limit(120s)
  tab = frozen_game()
  pegs = tab.count(css(".tie"))
  for garment in ["vest", "jumper", "overcoat"] { put_on(tab, garment, "Gordon") }
  tab.click("Take off the vest")
  expect tip(tab) == "Put the vest back on Gordon"
  tab.click("Oops!")
  expect outfit(tab, "Gordon") == ["vest", "jumper", "overcoat"] and in_hand(tab) == []
  for _ in 0..3 { tab.click("Oops!") }
  expect outfit(tab, "Gordon") == [] and in_hand(tab) == ["vest"]
  expect pegs > 0 and tab.count(css(".tie")) == pegs
}

test "dragging a garment from one animal to another is two changes" {
  set_time_limit(120s)
  tab = frozen_game()
  tab.drag("top hat", css("#stage [data-animal=sheep]"))
  expect outfit(tab, "Aunt Maud") == ["sun hat", "top hat"]
  tab.click("Oops!")
  expect outfit(tab, "Aunt Maud") == ["sun hat"] and outfit(tab, "Uncle Boris") == ["bloomers"]
  expect in_hand(tab) == ["top hat"]
  tab.click("Oops!")
  expect outfit(tab, "Uncle Boris") == ["bloomers", "top hat"] and in_hand(tab) == ["vest"]
}

test "a change is taken back past a portrait, which stays as it was" {
  set_time_limit(120s)
  tab = frozen_game()
  put_on(tab, "scarf", "Granny Bray")
  press(tab, ["mittens", "Take the portrait", "Keep dressing", "Oops!"])
  expect outfit(tab, "Granny Bray") == ["frock"] and in_hand(tab) == ["scarf"]
  expect tab.texts(css(".hanger:not(.worn)")).has("mittens")
  tab.click("Album")
  expect tab.count(css("#album-portrait [data-animal=donkey] [data-thing=scarf]")) > 0
}

test "only the last ten changes can be taken back" {
  set_time_limit(120s)
  tab = frozen_game()
  for _ in 0..6 {
    put_on(tab, "jumper", "Little Pip")
    tab.click("Take off the jumper")
  }

  for press in 0..10 {
    tab.click("Oops!")
    expect outfit(tab, "Little Pip").has("jumper") == (press % 2 == 0)
  }

  expect tab.is_disabled("Oops!")
  expect outfit(tab, "Little Pip") == ["tutu"] and in_hand(tab) == ["jumper"]
}

test "it's disabled during a sneeze, and has forgotten all changes afterward" {
  set_time_limit(120s)
  tab = open_game()
  put_on(tab, "feather boa", "Little Pip")
  wait(2s)
  expect tab.count(css(".flying")) == 2 and tab.is_disabled("Oops!")
  wait(2s)
  tab.click("Freeze!")
  expect tab.is_disabled("Oops!") and outfit(tab, "Granny Bray") == ["frock", "top hat"]
  put_on(tab, "scarf", "Granny Bray")
  tab.click("Oops!")
  expect outfit(tab, "Granny Bray") == ["frock", "top hat"] and tab.is_disabled("Oops!")
}

test "a change that's made during a sneeze is forgotten too, even once the hats are down" {
  set_time_limit(120s)
  tab = open_game()
  put_on(tab, "feather boa", "Little Pip")
  wait(each(1s, 2s, 3s))
  tab.click("Freeze!")
  put_on(tab, each("scarf", "nightcap"), "Gordon")
  expect tab.is_disabled("Oops!")
  tab.click("Freeze!")
  wait(3s)
  expect tab.count(css(".speech")) == 0 and tab.is_disabled("Oops!")
}

test "a reload keeps what was taken back and forgets the changes, as does undressing" {
  set_time_limit(120s)
  tab = frozen_game()
  press(tab, ["Take off the bloomers", "Oops!"])
  put_on(tab, "scarf", "Gordon")
  reload(tab)
  expect outfit(tab, "Uncle Boris") == ["bloomers", "top hat"]
  expect outfit(tab, "Gordon") == ["scarf"] and tab.is_disabled("Oops!")
  put_on(tab, "mittens", "Gordon")
  expect tab.is_enabled("Oops!")
  press(tab, ["Take the portrait", "Everybody undress!", "Dress them again"])

  expect tab.is_disabled("Oops!")
}

test "coming back from another tab forgets the changes" {
  set_time_limit(120s)
  first = frozen_game()
  put_on(first, "scarf", "Gordon")
  second = open_game()
  expect second.is_disabled("Oops!")
  first.click("Bring them here")
  expect becomes_true(1s, () => first.count(css("#stage")) == 1)
  expect outfit(first, "Gordon") == ["scarf"] and first.is_disabled("Oops!")
}

test "ties, dunks, antics, lists and a sleep aren't changes, and it works unfrozen" {
  set_time_limit(5m)
  tab = open_game()
  smuggle_vest(tab)
  press(tab, ["socks", "All over", "Dunk it!", "Poke Gordon", "Marks", "Back to the vat"])

  tab.set_frame_rate(1)
  wait(190s)
  press(tab, ["Album", "Close the album", "Oops!"])
  expect outfit(tab, "Gordon") == ["vest"] and in_hand(tab) == ["overcoat"]
  expect tab.attribute("Freeze!", "aria-pressed") == "false"
  (_, blue) = dye_in(tab, on_stage("sheep"))
  tab.click("Oops!")
  expect tab.is_disabled("Oops!") and blue > 0 and dye_in(tab, on_stage("sheep")).1 == blue
}

test "taking a change back steps the animal out of a hug that has printed" {
  set_time_limit(120s)
  tab = open_game()
  smuggle_vest(tab)
  place = css("#stage [data-animal=goat] > :first-child")
  at_rest = tab.attribute(place, "transform")
  tab.click("Poke Gordon")
  wait(2s)
  tab.click("Freeze!")
  expect tab.attribute(place, "transform") != at_rest
  tab.click("Oops!")
  expect tab.attribute(place, "transform") == at_rest
}

test "a wet garment that goes back on prints, and its marks come back after a reload" {
  set_time_limit(120s)
  tab = frozen_game()
  smuggle_vest(tab)
  press(tab, ["Take off the vest", "Oops!", "Take the portrait", "Everybody undress!"])

  // While the vest was out, the coat's green lining printed on his fur.
  lines: List<Text> = [
    "From wearing the vest × 2",
    "From wearing the overcoat",
    "The vest, on the inside of the overcoat × 2",
    "The overcoat, on the vest",
  ]
  expect tab.texts(css("li")) == lines
  reload(tab)
  expect tab.texts(css("li")) == lines
}

test "a keyboard reaches it and sees its tip, and goes on from it once it's disabled" {
  set_time_limit(120s)
  tab = frozen_game()
  put_on(tab, "scarf", "Gordon")
  tab.click("Take off the frock")
  tab.hover(css("h1"))
  tab.focus("Marks")
  tab.press("tab")
  wait(1s)
  expect tab.is_focused("Oops!")
    and tab.texts(role(:tooltip)) == ["Put the frock back on Granny Bray"]

  // A press hides any tip, until the focus comes back.
  for key in ["enter", "shift+tab", "tab"] { tab.press(key) }
  wait(1s)
  expect tab.texts(role(:tooltip)) == ["Take the scarf back off Gordon"]
  tab.press("space")
  wait(1s)
  expect outfit(tab, "Gordon") == [] and tab.count(role(:tooltip)) == 0
  tab.press("tab")
  expect tab.is_focused("Freeze!")
}

test "on a phone it shares one row with the other buttons" {
  set_time_limit(120s)
  tab = open_game()
  for width in [320, 360, 375, 390, 430, 480, 500] {
    tab.resize(width, 800)
    buttons = tab.bounding_boxes(css("main > header > button"))
    expect buttons.size == 5 and buttons.all(button => button.y == buttons[0].y)
    expect not tab.overflows_horizontally(css("html, main > header > button"))
  }
}
