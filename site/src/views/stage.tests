import test_tabs { becomes_true, css, wait }
import ../drawing_helpers { grid_over, read_drawing }
import ../helpers { dye_in, on_stage, open_game, outfit, press, put_on, smuggle_vest, undressing }

with test_tabs

test "a vest stays green under a coat, and turns blue once that's off" {
  set_time_limit(120s)
  tab = open_game()
  smuggle_vest(tab)
  expect outfit(tab, "Gordon") == ["vest", "overcoat"]
  expect dye_in(tab, on_stage("goat")) == (1, 0)
  wait(30s)
  expect dye_in(tab, on_stage("vest")) == (1, 0)
  tab.click("Take off the overcoat")
  wait(13s)
  expect dye_in(tab, on_stage("vest") + " .dye:not([data-mark])") == (0, 1)
}

test "a garment is only ever in one place" {
  set_time_limit(120s)
  tab = open_game()
  put_on(tab, "top hat", "Little Pip")
  expect outfit(tab, "Uncle Boris") == ["bloomers"]
  expect outfit(tab, "Little Pip") == ["tutu", "top hat"]
  expect tab.is_disabled("Put it on Gordon") and tab.is_disabled("Dunk it!")
}

test "clothes go on by touching an animal, or by dragging them there" {
  set_time_limit(120s)
  tab = open_game()
  tab.click("Freeze!")
  tab.click(css("#stage [data-animal=sheep]"))
  tab.drag("scarf", css("#stage [data-animal=sheep]"))
  expect outfit(tab, "Aunt Maud") == ["sun hat", "vest", "scarf"]
}

test "nothing dries during a freeze" {
  set_time_limit(120s)
  tab = open_game()
  tab.click("Freeze!")
  tab.click("Dunk it!")
  wait(1m)
  expect tab.is_visible("The vest: green for 12 more seconds")
  tab.click("Freeze!")
  wait(13s)
  expect tab.is_visible("The vest: blue for good")
}

test "left alone, the goat hugs his aunt, and the smuggled vest prints on her" {
  set_time_limit(120s)
  tab = open_game()
  smuggle_vest(tab)
  wait(16s)
  expect dye_in(tab, on_stage("sheep")) == (0, 0)
  expect becomes_true(10s, () => tab.is_visible("Sorry I ate your wedding hat!"))
  wait(2s)
  expect dye_in(tab, "#stage [data-part=trunk] [data-thing=sheep]") == (1, 0)
}

test "touching the goat with empty hands sets him off, and blue clothes leave nothing" {
  set_time_limit(120s)
  tab = open_game()
  tab.click("Dunk it!")
  wait(15s)
  tab.click("Put it on Gordon")
  tab.click(css("#stage [data-animal=goat]"))
  wait(2s)
  expect tab.has_text(css(".noise"), "SQUISH!")
  expect tab.count(css("[data-mark]")) == 0
}

test "the boa sets off a sneeze, which blows the hats along and blues one sleeve" {
  set_time_limit(120s)
  tab = open_game()
  put_on(tab, "jumper", "Gordon", is_dunked: true)
  put_on(tab, "feather boa", "Gordon")
  expect becomes_true(3s, () => tab.count(css(".flying")) == 2)
  expect tab.count(css(".doll [data-thing=top_hat]")) == 0

  // Rummaging in the wardrobe doesn't stop a sneeze halfway.
  tab.click("socks")
  wait(2s)
  expect outfit(tab, "Granny Bray") == ["frock", "top hat"]
  expect outfit(tab, "Little Pip") == ["tutu", "sun hat"]
  expect dye_in(tab, "#stage [data-part=right_arm] [data-thing=jumper]") == (0, 1)
  expect dye_in(tab, "#stage [data-part=left_arm] [data-thing=jumper]") == (1, 0)
}

test "changing a hugger's clothes breaks up the hug, but changing a bystander's doesn't" {
  set_time_limit(120s)
  tab = open_game()
  tab.click("Poke Gordon")
  wait(2s)
  tab.click("Freeze!")
  put_on(tab, "socks", "Granny Bray")
  expect tab.count(css(".noise")) == 1
  put_on(tab, "scarf", "Gordon")
  expect tab.count(css(".noise")) == 0
}

test "short gaps between freezes still add up to air" {
  set_time_limit(120s)
  tab = open_game()
  tab.click("Dunk it!")
  for _ in 0..3 {
    wait(800ms)
    tab.click("Freeze!")
    tab.click("Freeze!")
  }

  // That was 2.4 seconds in all.
  expect tab.is_visible("The vest: green for 10 more seconds")
}

test "taking a garment off either hugger breaks up the hug too" {
  set_time_limit(120s)
  tab = open_game()
  smuggle_vest(tab)
  tab.click("Poke Gordon")
  wait(2s)
  tab.click("Take off the frock")
  expect tab.count(css(".noise")) == 1
  tab.click(each("Take off the overcoat", "Take off the sun hat"))
  expect tab.count(css(".noise")) == 0
}

test "the hugger is drawn in front of his aunt, so that his open coat can be seen" {
  set_time_limit(120s)
  tab = open_game()
  tab.click("Poke Gordon")
  wait(2s)
  expect tab.count(css(".sitter:has([data-animal=sheep]) ~ .sitter [data-animal=goat]")) == 1
}

test "a wet hat in mid-air doesn't print on the head that it has left" {
  set_time_limit(120s)
  tab = open_game()
  put_on(tab, "nightcap", "Uncle Boris", is_dunked: true)
  put_on(tab, "feather boa", "Gordon")
  expect becomes_true(3s, () => tab.count(css(".flying")) == 3)
  before = dye_in(tab, on_stage("pig"))
  tab.click("top hat")
  expect dye_in(tab, on_stage("pig")) == before
}

// Everyone's outfit and marks, if some buttons are pressed this long after the hats take off.
fn after_meddling(delay: Duration, buttons: [Text]) -> (List<List<Text>>, List<Text>) {
  tab = open_game(browser: "after {delay.ms()}")
  press(tab, ["bobble hat", "Dunk it!"])
  put_on(tab, "nightcap", "Uncle Boris", is_dunked: true)
  put_on(tab, "feather boa", "Gordon")
  tab.click("bobble hat")
  expect becomes_true(3s, () => tab.count(css(".flying")) == 3)
  wait(delay)
  press(tab, buttons)
  wait(2s - delay)
  outfits = Animal.all.map(animal => outfit(tab, animal.title))
  press(tab, undressing)
  marks = tab.texts(css("article, .keepsake li"))
  tab.close()
  (outfits, marks)
}

test "a change of hats while they're flying ends just as it would once they've landed" {
  set_time_limit(5m)
  buttons: List<Text> = each(
    ["Put it on Uncle Boris"],
    ["Put it on Gordon"],
    ["top hat"],
    ["nightcap", "Put it on Aunt Maud"],
  )
  expect after_meddling(250ms, buttons) == after_meddling(1500ms, buttons)
}

test "a wet jumper that goes on as a hug ends isn't left pressed against a clean aunt" {
  set_time_limit(120s)
  tab = open_game()
  tab.set_frame_rate(20)
  tab.click("Poke Gordon")
  wait(2s)
  expect becomes_true(1s, () => tab.count(css(".noise")) == 0)
  tab.click("Freeze!")
  put_on(tab, "jumper", "Gordon", is_dunked: true)
  jumper = read_drawing(tab, "#stage", "goat").scrap("trunk", "jumper")
  aunt = read_drawing(tab, "#stage", "sheep")
  expect grid_over(jumper.pieces)
      .count(point => jumper.is_green(point) and aunt.seen_at(point) is not none)
    == 0
}
