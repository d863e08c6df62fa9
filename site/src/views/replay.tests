import test_tabs { BrowserTab, css, role, wait }
import ../drawing_helpers { grid_over, painting_order, read_drawing }
import ../geometry/plane { Point }
import ../helpers {
  act_out, dye_in, hug_and_undress, open_game, outfit, press, put_on, ready_for, smuggle_vest,
  soak_actor, undressing,
}
import ../rules/grudges { Grudge }

with test_tabs

fn touch_stage(tab: BrowserTab, x: F64, y: F64) {
  tab.point_at(css("#stage"), x, y)
  tab.pointer_down()
  tab.pointer_up()
}

test "touching the aunt's mark replays the hug, in the clothes of the time" {
  set_time_limit(120s)
  tab = open_game()
  tab.click("Untie")
  smuggle_vest(tab)
  tab.click("Poke Gordon")
  wait(5s)
  tab.click("Take off the overcoat")
  touch_stage(tab, 745.0, 320.0)
  expect tab.texts(css(".story")) == ["Gordon hugged Aunt Maud, and the vest printed on her fur."]
  expect tab.count(css("#replay [data-part=trunk] [data-thing=overcoat]")) == 1
  mark = "[data-part=trunk] [data-thing=sheep]"
  expect dye_in(tab, "#replay {mark}") == (0, 0)
  wait(20s)
  expect tab.attribute(css("#replay {mark} .green"), "d")
    == tab.attribute(css("#stage {mark} .green"), "d")
  tab.click("Again!")
  expect dye_in(tab, "#replay {mark}") == (0, 0)
  wait(2s)
  expect dye_in(tab, "#replay {mark}") == (1, 0)

  // Watching changed nothing: the mark hasn't dried or doubled, and she wasn't given the coat.
  tab.press("escape")
  expect not tab.is_visible(role(:dialog))
  expect dye_in(tab, "#stage {mark}") == (1, 0) and outfit(tab, "Aunt Maud") == ["sun hat"]
}

test "a mark can be touched through a hole in lace, but not through a jumper" {
  set_time_limit(120s)
  tab = open_game()
  tab.click("Freeze!")
  tab.click("Untie")
  put_on(tab, "vest", "Gordon", is_dunked: true)
  tab.click("Take off the vest")
  put_on(tab, "lace blouse", "Gordon")
  touch_stage(tab, 550.0, 312.0)
  expect tab.texts(css(".story"))
    == ["You put the vest on Gordon, and the vest printed on his fur."]
  tab.click("I knew it")
  put_on(tab, "jumper", "Gordon")
  touch_stage(tab, 550.0, 312.0)
  expect not tab.is_visible(role(:dialog))
}

test "touching the middle of a star replays its mark, unless clothes cover it" {
  set_time_limit(120s)
  tab = open_game()
  tab.set_reduced_motion(true)
  tab.click("Freeze!")
  put_on(tab, "vest", "Gordon", is_dunked: true)
  put_on(tab, "vest", "Little Pip")
  star = Point(550.0, 301.0)
  expect not read_drawing(tab, "#stage", "goat").scrap("trunk", "goat").is_green(star)
  touch_stage(tab, star.x, star.y)
  expect tab.texts(css(".story"))
    == ["You put the vest on Gordon, and the vest printed on his fur."]
  tab.click("I knew it")
  put_on(tab, "jumper", "Gordon")
  touch_stage(tab, star.x, star.y)
  expect not tab.is_visible(role(:dialog))
  tab.click("Freeze!")
  wait(1s)
  expect tab.is_visible("Sorry I ate your wedding hat!")
}

test "with a garment in hand, touching a mark or its star replays it and dresses nobody" {
  set_time_limit(120s)
  tab = open_game()
  tab.click("Freeze!")
  put_on(tab, "vest", "Gordon", is_dunked: true)
  tab.click("Take off the vest")
  touch_stage(tab, 550.0, each(301.0, 326.0))
  tab.click("I knew it")
  expect outfit(tab, "Gordon") == [] and tab.is_enabled("Put it on Gordon")
}

const parts: List<Text> = ["trunk", "head", "left_arm", "right_arm"]

// The selectors for a mark on each part of the body that it's drawn on.
fn parts_of_mark(tab: BrowserTab, picture: Str, number: Int) -> List<Text> {
  parts
    .map(part => "{picture} [data-part={part}] [data-mark='{number}']")
    .filter(mark => tab.count(css("{mark} > path")) > 0)
}

fn outlines(tab: BrowserTab, picture: Str, number: Int) -> List<Text?> {
  parts_of_mark(tab, picture, number).map(mark => tab.attribute(css("{mark} > path"), "d"))
}

// This reaches a mark even when something is drawn over it.
fn replay_mark(tab: BrowserTab, number: Int) {
  tab.fire_event(css(parts_of_mark(tab, "#stage", number)[0]), "click")
}

// Where each part of an animal is, and how many of its coats are open.
fn stance(tab: BrowserTab, picture: Str, animal: Str) -> (List<Text?>, Int) {
  doll = "{picture} [data-animal={animal}]"
  places = List.filled_by(4, i => tab.attribute(css("{doll} > :nth-child({i + 1})"), "transform"))
  (places, tab.count(css("{doll} [clip-path^=url]")))
}

test "a mark's replay acts out the antic that made it, just as it was seen on the stage" {
  set_time_limit(5m)
  grudge = Grudge.all[each(0..Grudge.all.size)]
  tab = ready_for(grudge)
  put_on(tab, "cardigan", grudge.actor.title)
  soak_actor(tab, grudge)
  number = act_out(tab, grudge)
  replay_mark(tab, number)
  expect tab.has_text(css(".story"), "{grudge.actor.title} {grudge.move.did} {grudge.target.title}")
  expect tab.count(css("#replay .doll")) == 2
  expect stance(tab, "#replay", grudge.actor.name) != stance(tab, "#stage", grudge.actor.name)
  expect outlines(tab, "#replay", number) == []
  wait(2s)
  for animal in [grudge.actor, grudge.target] {
    expect stance(tab, "#replay", animal.name) == stance(tab, "#stage", animal.name)
    doll = "[data-animal={animal.name}]"
    expect outlines(tab, "#replay {doll}", number) == outlines(tab, "#stage {doll}", number)
  }
}

// How far a garment is to the right of its place on an animal in the replay, and how far above it.
fn offset(tab: BrowserTab, garment: Str, animal: Str) -> (Int, Int) {
  [worn, wearer] = [garment, animal].map(thing => {
    trunk = css("#replay [data-part=trunk]:has([data-thing={thing}])")
    matrix = (tab.attribute(trunk, "transform") else "").replace(")", "")
    matrix.words()
      .list()[4..]
      .map(word => word.to_float()?.round().to_int() else panic("no number"))
  }) else panic("there are two things")

  (worn[0] - wearer[0], wearer[1] - worn[1])
}

test "a garment that was put on comes down from above, and prints as it lands" {
  set_time_limit(120s)
  tab = open_game()
  put_on(tab, "vest", "Aunt Maud", is_dunked: true)
  replay_mark(tab, 0)
  expect offset(tab, "vest", "sheep") is (0, 200..=400) and outlines(tab, "#replay", 0) == []
  wait(2s)
  expect offset(tab, "vest", "sheep") == (0, 0)
  expect outlines(tab, "#replay", 0) == outlines(tab, "#stage", 0)
}

test "a garment that was pulled off slides out from between the two that then met" {
  set_time_limit(120s)
  tab = open_game()
  put_on(tab, "overcoat", "Gordon")
  put_on(tab, "vest", "Gordon", is_dunked: true)
  tab.click("Take off the overcoat")
  replay_mark(tab, 1)
  expect tab.texts(css(".story"))
    == ["You pulled the overcoat off Gordon, and the vest printed on his fur."]
  wait(1s)
  expect offset(tab, "overcoat", "goat") is (-500..=-100, 0)
    and offset(tab, "vest", "goat") == (0, 0)
  expect outlines(tab, "#replay", 1) == []
  wait(1s)
  expect tab.count(css("#replay [data-thing=overcoat]")) == 0
  expect outlines(tab, "#replay", 1) == outlines(tab, "#stage", 1)
}

test "a garment that was put back slides in under the others, and prints once it's there" {
  set_time_limit(120s)
  tab = open_game()
  for garment in ["vest", "lace blouse"] { put_on(tab, garment, "Gordon") }
  press(tab, ["Take off the vest", "Dunk it!", "Oops!"])
  replay_mark(tab, 0)
  expect tab.texts(css(".story"))
    == ["You put the vest back on Gordon, and the vest printed on his fur."]
  expect offset(tab, "vest", "goat") is (-500..=-100, 0)
    and offset(tab, "lace_blouse", "goat") == (0, 0)
  expect painting_order(tab, "#replay") == painting_order(tab, "#stage [data-animal=goat]")
  expect outlines(tab, "#replay", 0) == []
  wait(2s)
  expect offset(tab, "vest", "goat") == (0, 0)
  expect outlines(tab, "#replay", 0) == outlines(tab, "#stage", 0)
}

test "a hat that was sneezed off flies in from the sneezer's side" {
  set_time_limit(120s)
  (sneezer, victim, side) = each(("Granny Bray", "sheep", -1), ("Little Pip", "pig", 1))
  tab = open_game()
  put_on(tab, "top hat", "Gordon", is_dunked: true)
  put_on(tab, "feather boa", sneezer)
  wait(4s)
  replay_mark(tab, 1)
  expect tab.has_text(css(".story"), "{sneezer} sneezed the top hat onto")
  expect offset(tab, "top_hat", victim).0 * side > 100 and outlines(tab, "#replay", 1) == []
  wait(2s)
  expect offset(tab, "top_hat", victim) == (0, 0)
  expect outlines(tab, "#replay", 1) == outlines(tab, "#stage", 1)
}

test "a garment that was pulled off is replayed without the dye that it has had since" {
  set_time_limit(120s)
  tab = open_game()
  put_on(tab, "overcoat", "Gordon")
  put_on(tab, "vest", "Gordon", is_dunked: true)
  tab.click("Take off the overcoat")
  tab.click("Dunk it!")
  replay_mark(tab, 1)

  // All that it had then was the vest's mark.
  expect dye_in(tab, "#replay [data-thing=overcoat]") == (1, 0)
}

test "the evidence shows the side of the cloth that printed, and the side that was marked" {
  set_time_limit(120s)
  tab = open_game()
  smuggle_vest(tab)
  put_on(tab, "overcoat", "Aunt Maud")
  press(tab, undressing)
  tab.click(each("From wearing the overcoat", "The vest, on the inside of the overcoat"))
  expect dye_in(tab, ".evidence > :first-child") == (1, 0)
  expect dye_in(tab, ".evidence > :last-child") == (1, 0)
}

test "the evidence shows the outside of a garment that passed a mark on, in a hug or to a coat" {
  set_time_limit(120s)
  tab = open_game()
  put_on(tab, "jumper", "Gordon")
  put_on(tab, "vest", "Gordon", is_dunked: true)
  tab.click("Take off the vest")
  put_on(tab, "overcoat", "Gordon")
  _ = act_out(tab, :wedding_hat)
  press(tab, undressing)
  tab.click(
    each(
      "From the jumper, when Gordon hugged Aunt Maud",
      "The jumper, on the inside of the overcoat",
    )
  )
  expect dye_in(tab, ".evidence > :first-child [data-thing=jumper]") == (1, 0)
}

test "a mark can still be touched after the cloth that it's on has been dunked" {
  set_time_limit(120s)
  tab = open_game()
  tab.click("Freeze!")
  put_on(tab, "jumper", "Gordon")
  put_on(tab, "vest", "Gordon", is_dunked: true)
  tab.click("Take off the vest")
  put_on(tab, "jumper", "Gordon", is_dunked: true)
  touch_stage(tab, 550.0, 312.0)
  expect tab.texts(css(".story"))
    == ["You put the vest on Gordon, and the vest printed on the jumper."]
}

test "a keyboard can replay the aunt's mark while everyone is still dressed" {
  set_time_limit(120s)
  tab = open_game()
  smuggle_vest(tab)
  tab.click("Poke Gordon")
  wait(4s)
  tab.press_in("Marks", "enter")
  tab.press_in("Gordon hugged Aunt Maud, and the vest printed on her fur.", "enter")
  expect tab.count(css("#replay .doll")) == 2
}

// The marks on an animal that no other cloth is drawn over, at some point of them.
fn marks_seen_on(tab: BrowserTab, animal: Str) -> List<Int> {
  drawing = read_drawing(tab, "#stage", animal)
  var seen = List<Int>()
  for at, scrap in drawing.scraps {
    for splash in scrap.dye {
      number = splash.mark else continue
      if grid_over([splash.area])
            .any(point => splash.area.has(point) and drawing.seen_at(point) == at)
          and not seen.has(number) {
        seen.push(number)
      }
    }
  }

  seen
}

test "the marks that have a button are just those in sight, and each replays as its touch does" {
  set_time_limit(3m)
  tab = open_game()
  put_on(tab, "bow tie", "Aunt Maud")
  smuggle_vest(tab)
  tab.click("Poke Gordon")
  wait(4s)
  tab.click("Freeze!")

  // These hide the aunt's marks, show them through lace, or leave them bare.
  put_on(tab, each("bathrobe", "lace blouse", "socks"), "Aunt Maud")
  if each(false, true) { press(tab, ["overcoat", "vest", "bow tie"]) }

  seen = (marks_seen_on(tab, "goat") + marks_seen_on(tab, "sheep")).sorted()
  tab.press_in("Marks", "enter")
  expect tab.count(css("dialog li")) == seen.size
  for i, number in seen {
    tab.press_in(css("dialog li:nth-child({i + 1}) button"), "enter")
    expect tab.count(css(".evidence > :last-child [data-mark='{number}']")) > 0
    tab.press("escape")
  }
}

test "a poncho's replay doesn't draw it over the arms, which it didn't mark" {
  set_time_limit(120s)
  tab = open_game()
  put_on(tab, "poncho", "Gordon", is_dunked: true)
  replay_mark(tab, 0)
  order = painting_order(tab, "#replay")
  expect order.filter(scrap => scrap is "poncho trunk" | "goat left_arm")
    == ["poncho trunk", "goat left_arm"]
}

const stack: List<Text> = ["lace skirt", "overcoat", "lace blouse", "vest", "scarf"]

test "a replay of a change of clothes stacks every layer and limb as the stage did" {
  set_time_limit(3m)
  tab = open_game()
  tab.click("Freeze!")
  (layers, is_pulled) = each((5, true), (4, true), (4, false), (5, false))
  for garment in stack[..layers] { put_on(tab, garment, "Gordon", is_dunked: garment == "vest") }
  staged = painting_order(tab, "#stage [data-animal=goat]")
  if is_pulled { tab.click("overcoat") }
  press(tab, undressing)
  tab.click(css(".keepsake li:last-child button"))
  expect tab.has_text(css(".story"), if is_pulled { "You pulled" } else { "You put" })
  expect painting_order(tab, "#replay") == staged
}

test "a lining that printed past an open coat replays the hug, and shows that side" {
  set_time_limit(120s)
  tab = open_game()
  put_on(tab, "vest", "Little Pip", is_dunked: true)
  put_on(tab, "poncho", "Little Pip")
  for garment in ["bathrobe", "poncho"] { put_on(tab, garment, "Gordon") }
  tab.click("Poke Gordon")
  wait(2s)
  press(tab, undressing)
  tab.click("From the poncho, when Gordon hugged Aunt Maud")
  wait(2s)
  expect stance(tab, "#replay", "goat").1 == 1
  expect dye_in(tab, "#replay [data-thing=goat]") == (1, 0)
  expect dye_in(tab, ".evidence > :first-child") == (1, 0)
}

test "a coat that fell shut on green cloth is replayed doing that" {
  set_time_limit(120s)
  tab = hug_and_undress()
  tab.click("The vest, on the inside of the overcoat as it fell shut")
  expect tab.texts(css(".story"))
    == ["Gordon's coat fell shut after a hug, and the vest printed on the inside of the overcoat."]
  expect dye_in(tab, ".evidence > :last-child [data-thing=overcoat]") == (1, 0)
  expect stance(tab, "#replay", "goat").1 == 1
  wait(2s)
  expect stance(tab, "#replay", "goat").1 == 0
  tab.click("Again!")
  expect stance(tab, "#replay", "goat").1 == 1
}
