import test_tabs { BrowserTab, css, wait }
import ../helpers { dye_in, open_game, press }

with test_tabs

test "the vest comes out green, turns blue, and takes a second coat" {
  set_time_limit(120s)
  tab = open_game()
  expect tab.is_visible("The vest: not dyed yet")
  tab.click("Dunk it!")
  expect tab.is_visible("The vest: green for 12 more seconds")
  wait(10s)
  expect dye_in(tab, "#vat") == (1, 0)
  wait(3s)
  expect tab.is_visible("The vest: blue for good") and dye_in(tab, "#vat") == (0, 1)
  tab.click("Dip half")
  wait(1s)
  expect dye_in(tab, "#vat") == (1, 1)
  expect tab.attribute(css("#vat .green"), "fill") == "#86d12f"
  expect tab.attribute(css("#vat .blue"), "fill") == "#5f8be2"
  wait(12s)
  expect dye_in(tab, "#vat") == (0, 2)
}

test "a touch ties the cloth at that spot, and another undoes it" {
  set_time_limit(120s)
  tab = open_game()
  tab.click("Untie")
  expect tab.count(css(".tie")) == 0 and tab.is_disabled("Untie")
  tab.click("Knot")
  tab.point_at(css("#vat"), 90.0, 150.0)
  tab.pointer_down()
  tab.pointer_up()
  (vat, knot) = (tab.bounding_box(css("#vat")), tab.bounding_box(css(".tie")))
  expect ((knot.x + knot.width / 2.0 - vat.x) / vat.width).is_near(120.0 / 300.0, 0.02)
  expect ((knot.y + knot.height / 2.0 - vat.y) / vat.height).is_near(158.0 / 336.0, 0.02)
  tab.pointer_down()
  tab.pointer_up()
  expect tab.count(css(".tie")) == 0
}

test "picking another garment in mid-dunk dyes only the first" {
  set_time_limit(120s)
  tab = open_game()
  tab.click("Dunk it!")
  tab.click("socks")
  wait(1s)
  expect tab.is_visible("The socks: not dyed yet") and dye_in(tab, "#vat") == (0, 0)
  expect dye_in(tab, ".hanger [data-thing=vest]") == (1, 0)
}

test "bracelets come out of the vat clean" {
  set_time_limit(120s)
  tab = open_game()
  tab.click("bracelets")
  tab.click("Dunk it!")
  wait(1s)
  expect tab.is_visible("The bracelets: dye slides right off") and dye_in(tab, "#vat") == (0, 0)
}

test "a dunk wets the whole garment, and a half dip only its lower half" {
  set_time_limit(120s)
  (button, share) = each(("Dunk it!", 1.0), ("Dip half", 0.5))
  tab = open_game()
  tab.set_reduced_motion(true)
  tab.click("Untie")
  tab.click(button)
  wait(1s)
  vest = tab.bounding_box(css("#vat [data-thing=vest] > path[fill-rule]"))
  green = tab.bounding_box(css("#vat .green"))
  expect ((green.y - vest.y) / vest.height).is_near(1.0 - share, 0.02)
  expect (green.height / vest.height).is_near(share, 0.02)
}

test "the vest still has its pegs after a look at the socks" {
  set_time_limit(120s)
  tab = open_game()
  pegs = tab.count(css(".tie"))
  tab.click("socks")
  tab.click("vest")
  expect pegs > 0 and tab.count(css(".tie")) == pegs
}

// Where each tie is, and its outline.
fn ties(tab: BrowserTab) -> List<(Text?, Text?)> {
  List.filled_by(tab.count(css(".tie")), i => {
    tie = ".tie:nth-last-child({i + 1})"
    (tab.attribute(css(tie), "transform"), tab.attribute(css("{tie} > :first-child"), "d"))
  })
}

const errands: List<List<Text>> = [
  [],
  ["Knot", "All over"],
  ["Untie"],
  ["Dunk it!"],
  ["Put it on Gordon"],
  ["Take the portrait", "Everybody undress!", "Dress them again"],
]

test "each garment keeps its own ties until they're changed" {
  set_time_limit(3m)
  errand = errands[each(0..errands.size)]
  tab = open_game()
  on_vest = ties(tab)
  press(tab, ["top hat", "Heart peg", "All over"])
  var on_hat = ties(tab)
  for button in errand {
    tab.click(button)
    if button is "All over" | "Untie" { on_hat = ties(tab) }
  }

  for (garment, expected) in [("vest", on_vest), ("socks", []), ("top hat", on_hat)] {
    tab.click(garment)
    expect ties(tab) == expected
  }
}

test "a keyboard can tie a single knot" {
  set_time_limit(120s)
  tab = open_game()
  tab.press_in("Untie", "enter")
  tab.press_in("Knot", "enter")
  tab.press_in("All over", "tab")
  tab.press("enter")
  expect tab.count(css(".tie")) == 1
}

// Each stop has a tool, and a place that's so many key presses right of the middle and below it.
// The last one undoes the first.
const stops: List<(Text, Int, Int)> = [
  ("Knot", 4, 9), ("Moon peg", -6, 2), ("String", 0, -4), ("Star peg", 5, 1), ("Knot", 4, 9),
]

test "the keys tie and untie just as touches do, wherever they are and with any mix of tools" {
  set_time_limit(3m)
  (keys, mouse) = (open_game(browser: "keys"), open_game(browser: "mouse"))
  for tab in [keys, mouse] { press(tab, ["Freeze!", "Untie"]) }

  var was = (0, 0)
  for (choice, x, y) in stops {
    mouse.click(choice)
    mouse.point_at(css("#vat"), 120.0 + 8.0 * F64(x), 120.0 + 8.0 * F64(y))
    mouse.pointer_down()
    mouse.pointer_up()
    keys.press_in(choice, "enter")
    keys.focus(css("#vat"))
    for _ in 0..(x - was.0).abs() {
      keys.press(if x > was.0 { "right" } else { "left" })
    }

    for _ in 0..(y - was.1).abs() {
      keys.press(if y > was.1 { "down" } else { "up" })
    }

    keys.press("space")
    was = (x, y)
  }

  (typed, touched) = (keys.bounding_boxes(css(".tie")), mouse.bounding_boxes(css(".tie")))
  expect typed.size == 3 and ties(keys).map(tie => tie.1) == ties(mouse).map(tie => tie.1)
  for i, box in typed {
    expect (box.x - touched[i].x).hypot(box.y - touched[i].y) < 2.0
  }
}
