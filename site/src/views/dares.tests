import test_tabs { becomes_true, css, wait }
import ../helpers { open_game, overlaps, press, put_on, reload, smuggle_vest, window_widths }

with test_tabs

test "following the hints smuggles the vest" {
  set_time_limit(120s)
  tab = open_game()
  expect tab.has_text(css(".hint"), "dunk it") and tab.is_visible("Mischief: 0 of 7")
  tab.click("Dunk it!")
  expect tab.has_text(css(".hint"), "Put the vest on Gordon")
  tab.click("Put it on Gordon")
  expect tab.has_text(css(".hint"), "put a coat over it")
  put_on(tab, "cardigan", "Gordon")
  expect tab.has_text(css(".hint"), "touch the goat")
  tab.click(css("#stage [data-animal=goat]"))
  wait(3s)
  expect tab.has_text(css(".toasts"), "Mischief done: Smuggler!")
  expect tab.has_text(css(".hint"), "Lace is a stencil")
  tab.click("Mischief: 1 of 7")
  expect tab.texts(css(".done strong")) == ["Smuggler"]
}

test "someone who dawdles is told to dunk again" {
  set_time_limit(120s)
  tab = open_game()
  tab.click("Dunk it!")
  wait(13s)
  expect tab.has_text(css(".hint"), "Dunk it again")
}

const controls = "button:not(.toast button), [role=button], .dares"

test "the notice of a smuggled vest covers no button, and not the blue bar" {
  set_time_limit(120s)
  tab = open_game()
  tab.resize(each(1280, 390), 800)
  smuggle_vest(tab)
  tab.click("Poke Gordon")
  wait(2s)
  expect tab.is_visible("Mischief done: Smuggler!") and not overlaps(tab, ".toast", controls)
}

test "notices that come together are all shown, and cover nothing at any width or scroll" {
  set_time_limit(5m)
  tab = open_game()
  tab.set_reduced_motion(true)
  put_on(tab, "socks", "Granny Bray", is_dunked: true)
  put_on(tab, "mittens", "Uncle Boris", is_dunked: true)
  put_on(tab, "scarf", "Little Pip", is_dunked: true)
  put_on(tab, "long johns", "Gordon", is_dunked: true)
  put_on(tab, "cardigan", "Gordon")
  put_on(tab, "mittens", "Aunt Maud")
  put_on(tab, "jumper", "Aunt Maud", is_dunked: true)
  tab.click("Poke Gordon")
  for title in ["Family resemblance", "Smuggler", "Serves him right"] {
    expect becomes_true(6s, () => tab.is_visible("Mischief done: {title}!"))
    for width in window_widths {
      tab.resize(width, 480)
      for down in [-999.0, 70.0, 200.0] {
        tab.scroll_by(css("html"), 0.0, down)
        expect not overlaps(tab, ".toast", controls)
        expect not tab.overflows_horizontally(css("html, .toast"))
      }
    }
  }
}

test "a wet sleeve over the bracelets earns Stripes, with ties or holes, and a reload doesn't cheer" {
  set_time_limit(3m)
  (garment, tool) = each(("overcoat", "Star peg"), ("overcoat", "Knot"), ("lace blouse", ""))
  tab = open_game()
  tab.click("Freeze!")
  put_on(tab, "bracelets", "Gordon")
  tab.click(garment)
  if not tool.is_empty() { press(tab, [tool, "All over"]) }

  put_on(tab, garment, "Gordon", is_dunked: true)
  expect tab.is_visible("Mischief: 1 of 7") and tab.is_visible("Mischief done: Stripes!")
  reload(tab)
  wait(1s)
  expect tab.is_visible("Mischief: 1 of 7") and tab.count(css(".toast")) == 0
}

test "a vest or mittens over the bracelets don't earn it, and nor do bracelets over a sleeve" {
  set_time_limit(3m)
  (inner, outer) = each(("bracelets", "vest"), ("bracelets", "mittens"), ("overcoat", "bracelets"))
  tab = open_game()
  tab.click("Freeze!")
  for garment in [inner, outer] { put_on(tab, garment, "Gordon", is_dunked: true) }
  expect tab.count(css("#stage [data-mark]")) > 0 and tab.is_visible("Mischief: 0 of 7")
}

test "pulling a dry jumper out from between the bracelets and a wet sleeve earns it" {
  set_time_limit(3m)
  tab = open_game()
  tab.click("Freeze!")
  for garment in ["bracelets", "jumper"] { put_on(tab, garment, "Gordon") }
  put_on(tab, "long johns", "Gordon", is_dunked: true)
  expect tab.is_visible("Mischief: 0 of 7")
  tab.click("Take off the jumper")
  expect tab.is_visible("Mischief: 1 of 7") and tab.is_visible("Mischief done: Stripes!")
  reload(tab)
  wait(1s)
  expect tab.is_visible("Mischief: 1 of 7") and tab.count(css(".toast")) == 0
}

test "a hugger's wet sleeve earns it on the aunt's bracelets, but not under his own" {
  set_time_limit(3m)
  is_on_maud = each(true, false)
  tab = open_game()
  tab.click("Freeze!")
  if is_on_maud { put_on(tab, "bracelets", "Aunt Maud") }
  put_on(tab, "jumper", "Gordon", is_dunked: true)
  if not is_on_maud { put_on(tab, "bracelets", "Gordon") }
  press(tab, ["Poke Gordon", "Freeze!"])
  wait(4s)
  done: List<Text> = if is_on_maud { ["Stripes"] } else { [] }
  tab.click("Mischief: {done.size} of 7")
  expect tab.texts(css(".done strong")) == done
}
