// Presses every button on every screen. It finds them on the page, so a new one is pressed too.
import test_tabs { BrowserTab, css, wait }
import ./helpers { dye_in, open_game, press, put_on, undressing }

with test_tabs

// The buttons that lead to each screen.
const screens: List<List<Text>> = [
  [],
  ["Mischief: 0 of 7"],
  ["Marks"],
  ["Marks", "You put the vest on Gordon, and the vest printed on his fur. × 2"],
  ["Take the portrait"],
  undressing,
  undressing + ["From wearing the vest × 2"],
  undressing + ["Start afresh"],
  ["Album"],
  undressing + ["Album"],
  undressing + ["Album", "Throw it out"],
]

// The names of the controls that can be pressed now.
fn controls(tab: BrowserTab) -> List<Text> {
  shown = tab.screen().split('[').list()[1..].map(rest => Text(rest.cut(']').0))
  shown
    .filter(control => not control.ends_with(", disabled"))
    .map(control => Text(control.strip_suffix(", on") else control))
}

// The name may be followed by what the control shows. In the album, a line may be under both
// pictures.
fn press_control(tab: BrowserTab, control: Str) {
  under_portrait = css("[aria-label='The portrait'] li button", text: control)
  if tab.count(under_portrait) > 0 {
    tab.click(under_portrait)
    tab.press("escape")
    return tab.click(css("[aria-label='The markings'] li button", text: control))
  }

  tab.click(if tab.count(control) > 0 { control } else { control.cut_text(": ").0 })
}

// How many dialogs are open, and whether the family has undressed.
fn whereabouts(tab: BrowserTab) -> (Int, Int) {
  (tab.count(css("dialog")), tab.count(css(".markings")))
}

fn go_to(tab: BrowserTab, screen: [Text]) {
  while tab.count(css("dialog")) > 0 { tab.press("escape") }
  if tab.count(css(".markings")) > 0 { tab.click("Dress them again") }
  press(tab, screen)
}

// He has two starry marks, and the vest is over the vat.
fn with_blue_gordon() -> BrowserTab {
  tab = open_game()
  tab.set_reduced_motion(true)
  for _ in 0..2 { put_on(tab, "vest", "Gordon", is_dunked: true) }
  tab.click("Take off the vest")
  wait(13s)
  tab
}

fn blue_on_gordon(tab: BrowserTab) -> Int {
  dye_in(tab, "#stage [data-part=trunk] [data-thing=goat]").1
}

test "no button but the yes to a fresh start takes any blue away, and nor does Escape" {
  set_time_limit(5m)
  screen = screens[each(0..screens.size)]
  tab = with_blue_gordon()
  go_to(tab, screen)
  here = whereabouts(tab)
  var pressed: List<Text> = ["Fetch them"]
  while controls(tab).first_where(control => not pressed.has(control)) is some(control) {
    press_control(tab, control)
    pressed.push(control)
    wait(250ms)
    expect blue_on_gordon(tab) >= 2
    if whereabouts(tab) != here { go_to(tab, screen) }

    // The vat's buttons only work with something in hand.
    if here == (0, 0) and tab.is_disabled("Dunk it!") { tab.click("socks") }
  }

  go_to(tab, [])
  expect blue_on_gordon(tab) >= 2 and pressed.size > 1
}

test "nor does a touch on the stage or the vat, a key, a drag or a sleep" {
  set_time_limit(3m)
  tab = with_blue_gordon()
  tab.click("Freeze!")
  tab.click(css("#vat"))
  for key in ["left", "right", "up", "down", "enter", "space"] { tab.press_in(css("#vat"), key) }
  tab.drag("scarf", css("#stage [data-animal=sheep]"))
  tab.click("socks")
  for screen in [screens[0], undressing] {
    go_to(tab, screen)

    // These are a star, the mark round it, and Gordon's bare shin, with the socks and then without.
    for (x, y) in [(550.0, 301.0), (550.0, 326.0), (578.0, 395.0), (578.0, 395.0)] {
      tab.point_at(css("#stage"), x, y)
      tab.pointer_down()
      tab.pointer_up()
      if tab.count(css("dialog")) > 0 { tab.click("I knew it") }
    }

    tab.set_frame_rate(1)
    wait(190s)
    tab.press("a")
    expect blue_on_gordon(tab) == 2
  }
}
