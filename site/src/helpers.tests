import test_tabs { BrowserTab, css, open_tab, wait }
import ./rules/grudges { Grudge }

// A few frames a second are enough, and keep long waits quick.
pub fn open_game(browser: Str = "tab") -> BrowserTab {
  tab = open_tab("/", browser: browser)
  tab.set_frame_rate(4)
  tab
}

pub fn reload(tab: BrowserTab) {
  tab.reload()
  tab.set_frame_rate(4)
}

// Presses these buttons in turn.
pub fn press(tab: BrowserTab, buttons: [Str]) {
  for button in buttons { tab.click(button) }
}

pub const undressing: List<Text> = ["Take the portrait", "Everybody undress!"]

// How many green patches and how many blue ones are drawn inside an element.
pub fn dye_in(tab: BrowserTab, selector: Str) -> (Int, Int) {
  (tab.count(css("{selector} .green")), tab.count(css("{selector} .blue")))
}

// From a small phone to a large desktop, with one on each side of the change of layout.
pub const window_widths: List<Int> = [320, 390, 890, 900, 1280, 1920]

// Whether anything that the first selector finds is drawn over anything that the second does.
pub fn overlaps(tab: BrowserTab, selector: Str, other: Str) -> Bool {
  (boxes, others) = (tab.bounding_boxes(css(selector)), tab.bounding_boxes(css(other)))
  expect not boxes.is_empty() and not others.is_empty()
  boxes.any(box => others.any(under => box.overlaps(under)))
}

// The selector for one thing, as it's drawn on the stage.
pub fn on_stage(thing: Str) -> Text { "#stage [data-thing={thing}]" }

pub fn put_on(tab: BrowserTab, garment: Str, animal: Str, is_dunked: Bool = false) {
  tab.click(garment)
  if is_dunked { tab.click("Dunk it!") }
  tab.click("Put it on {animal}")
}

pub fn smuggle_vest(tab: BrowserTab) {
  put_on(tab, "vest", "Gordon", is_dunked: true)
  put_on(tab, "overcoat", "Gordon")
}

// Gordon hugs Aunt Maud in a smuggled vest, and then they all undress.
pub fn hug_and_undress() -> BrowserTab {
  tab = open_game()
  smuggle_vest(tab)
  tab.click("Poke Gordon")
  wait(4s)
  press(tab, undressing)
  tab
}

// Freezes the family, and dunks the vest so often that they're no longer drawn in a moment.
pub fn dye_heavily(tab: BrowserTab) {
  press(tab, ["Freeze!", "Untie"])
  for _ in 0..100 { tab.click("Dunk it!") }
}

// The garments on an animal's card, from the inside out.
pub fn outfit(tab: BrowserTab, animal: Str) -> List<Text> {
  buttons = "[aria-label='{animal}'] .outfit button"
  List.filled_by(tab.count(css(buttons)), i => {
    tab.name_of(css("{buttons}:nth-of-type({i + 1})")).replace("Take off the ", "")
  })
}

// A game in which the actor's next poke brings out this grudge.
pub fn ready_for(grudge: Grudge) -> BrowserTab {
  tab = open_game()
  for earlier in Grudge.all[..Int(grudge)] {
    if earlier.actor != grudge.actor { continue }
    tab.click("Poke {grudge.actor.title}")
    wait(5s)
  }

  tab
}

// Dresses the actor in wet clothes from head to foot, so that any antic leaves a mark.
pub fn soak_actor(tab: BrowserTab, grudge: Grudge) {
  tab.click("long johns")
  tab.click("All over")
  for garment in ["long johns", "mittens", "sun hat"] {
    put_on(tab, garment, grudge.actor.title, is_dunked: true)
  }
}

// Plays an antic up to the middle of its squeeze. The marks that it draws are numbered from the
// result on.
pub fn act_out(tab: BrowserTab, grudge: Grudge) -> Int {
  var first_new = 0, unseen = tab.count(css("[data-mark]"))
  while unseen > 0 {
    unseen -= tab.count(css("[data-mark='{first_new}']"))
    first_new += 1
  }

  tab.click("Poke {grudge.actor.title}")
  wait(2s)
  expect tab.is_visible(grudge.reason) and tab.count(css(".noise")) == 1
  first_new
}
