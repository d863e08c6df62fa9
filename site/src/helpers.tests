import test_tabs { BrowserTab, css, open_tab }

// A few frames a second are enough, and keep long waits quick.
pub fn open_game() -> BrowserTab {
  tab = open_tab("/")
  tab.set_frame_rate(4)
  tab
}

// How many green patches and how many blue ones are drawn inside an element.
pub fn dye_in(tab: BrowserTab, selector: Str) -> (Int, Int) {
  (tab.count(css("{selector} .green")), tab.count(css("{selector} .blue")))
}

// The selector for one thing, as it's drawn on the stage.
pub fn on_stage(thing: Str) -> Text { "#stage [data-thing={thing}]" }

pub fn put_on(tab: BrowserTab, garment: Str, animal: Str, is_dunked: Bool = false) {
  tab.click(garment)
  if is_dunked { tab.click("Dunk it!") }
  tab.click("Put it on {animal}")
}

pub fn smuggle_vest(tab: BrowserTab) {
  put_on(tab, "vest", "Gordon", is_dunked: true)
  put_on(tab, "overcoat", "Gordon")
}

// The garments on an animal's card, from the inside out.
pub fn outfit(tab: BrowserTab, animal: Str) -> List<Text> {
  buttons = "[aria-label='{animal}'] .outfit button"
  List.filled_by(tab.count(css(buttons)), i => {
    tab.name_of(css("{buttons}:nth-of-type({i + 1})")).replace("Take off the ", "")
  })
}
