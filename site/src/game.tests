import test_tabs { BrowserTab, becomes_true, css, open_blank_tab, role, wait }
import ./helpers { dye_in, on_stage, open_game, outfit, press, put_on, smuggle_vest, undressing }

with test_tabs

const how_to_wake = "They've nodded off. Touch, click or press a key to wake them."

fn looks_asleep(tab: BrowserTab) -> Bool {
  tab.texts(css(".hint")) == [how_to_wake] and tab.count(css("#stage .eye")) == 0
}

fn is_fidgeting(tab: BrowserTab) -> Bool {
  not tab.is_visible(how_to_wake) and becomes_true(8s, () => tab.count(css(".speech")) == 1)
}

test "left alone, the family nods off and makes no more marks, until a poke wakes them" {
  set_time_limit(5m)
  tab = open_game()
  tab.set_frame_rate(2)
  smuggle_vest(tab)
  wait(150s)
  expect is_fidgeting(tab)
  wait(82s)
  expect looks_asleep(tab)
  marks = tab.count(css("[data-mark]"))
  wait(26m)
  expect looks_asleep(tab) and tab.count(css("[data-mark]")) == marks
  tummy = "#stage [data-part=trunk] [data-thing=sheep]"
  (_, blue) = dye_in(tab, tummy)
  expect blue > 0 and dye_in(tab, "#stage [data-animal=sheep]").0 == 0
  expect dye_in(tab, on_stage("vest") + " .dye:not([data-mark])") == (1, 0)
  tab.click("Poke Gordon")
  wait(2500ms)
  expect tab.is_visible("Sorry I ate your wedding hat!") and not tab.is_visible(how_to_wake)
  expect dye_in(tab, tummy) == (1, blue)
}

test "a key every two minutes keeps everyone awake" {
  set_time_limit(5m)
  tab = open_game()
  tab.set_frame_rate(1)
  smuggle_vest(tab)
  for _ in 0..5 {
    wait(2m)
    expect not tab.is_visible(how_to_wake)
    tab.press("a")
  }

  expect tab.count(css("#stage .eye")) > 0 and is_fidgeting(tab)
}

// The buttons that are pressed before the player goes away.
const last_things: List<List<Text>> = [
  ["feather boa", "Put it on Aunt Maud"],
  ["feather boa", "Put it on Gordon", "Poke Little Pip", "Marks"],
  ["Freeze!"],
]

test "however the game is left, nothing more happens once the family has had time to nod off" {
  set_time_limit(5m)
  tab = open_game()
  tab.set_frame_rate(2)
  put_on(tab, "nightcap", "Gordon", is_dunked: true)
  put_on(tab, "bobble hat", "Gordon")
  press(tab, last_things[each(0..last_things.size)])
  wait(179s)
  expect tab.count(css(".hint", text: how_to_wake)) == 0

  // That's long enough for an antic, and then for the sneeze that it set off.
  wait(10s)
  marks = tab.count(css("[data-mark]"))
  expect not becomes_true(1m, () => tab.count(css(".speech, #stage .eye")) > 0)
  expect tab.count(css(".hint", text: how_to_wake)) == 1 and tab.count(css("[data-mark]")) == marks
}

fn nod_off(tab: BrowserTab) {
  wait(190s)
  expect tab.count(css("#stage .eye")) == 0
}

fn looks_awake(tab: BrowserTab) -> Bool {
  wait(1s)
  tab.count(css("#stage .eye")) > 0 and tab.count(css(".hint", text: how_to_wake)) == 0
}

test "any touch, click or key wakes the family, and does its usual job too" {
  set_time_limit(5m)
  tab = open_blank_tab()
  tab.add_touch_screen()
  tab.visit("/")
  tab.set_frame_rate(1)
  tab.click("Freeze!")
  tab.click("Untie")
  put_on(tab, "vest", "Gordon", is_dunked: true)
  tab.click("Take off the vest")

  nod_off(tab)
  tab.tap(css("h1"))
  expect looks_awake(tab)

  // A mark keeps its click to itself, as a dialog does its keys.
  nod_off(tab)
  tab.click(css("#stage [data-part=trunk] [data-mark='0']"))
  expect looks_awake(tab) and tab.is_visible(role(:dialog))
  nod_off(tab)
  tab.press("escape")
  expect looks_awake(tab) and not tab.is_visible(role(:dialog))

  // A screen reader's click comes with no pointer and no key.
  nod_off(tab)
  tab.fire_event("Put it on Aunt Maud", "click")
  expect looks_awake(tab) and outfit(tab, "Aunt Maud") == ["sun hat", "vest"]
}

test "a slow press that wakes the family still lands, and nobody else gets in first" {
  set_time_limit(5m)
  tab = open_game()
  tab.resize(each(390, 320), 800)
  tab.set_frame_rate(2)
  smuggle_vest(tab)
  nod_off(tab)
  wait(10s)
  cards = tab.bounding_box(css(".cards"))
  tab.hover("Poke Gordon")
  tab.pointer_down()
  expect looks_awake(tab) and tab.bounding_box(css(".cards")) == cards
  tab.pointer_up()
  wait(1s)
  expect tab.is_visible("Sorry I ate your wedding hat!")
}

fn is_as_at_first(tab: BrowserTab) -> Bool {
  tab.is_visible("The vest: not dyed yet")
    and tab.count(css(".tie")) == 9
    and tab.is_visible("Mischief: 0 of 7")
    and tab.texts(css(".hint")) == ["Start with the vest: dunk it in the indigo vat."]
    and Animal.all.map(animal => outfit(tab, animal.title))
      == [["frock"], ["bloomers", "top hat"], [], ["sun hat"], ["tutu"]]
}

test "a fresh start is just like a first visit" {
  set_time_limit(3m)
  tab = open_game()
  expect is_as_at_first(tab)
  press(tab, ["Untie", "socks", "Knot", "All over", "Dip half", "Dip half", "Dip half"])
  expect tab.is_visible("Mischief: 0 of 7")
  wait(13s)
  expect tab.is_visible("Mischief done: Midnight!")
  press(tab, undressing + ["Start afresh", "Fetch them"])
  expect is_as_at_first(tab)
  tab.click("socks")
  expect tab.is_visible("The socks: not dyed yet") and tab.count(css(".tie")) == 0
}
