import test_tabs { BrowserTab, css, open_tab }

// A few frames a second are enough, and keep long waits quick.
pub fn open_game() -> BrowserTab {
  tab = open_tab("/")
  tab.set_frame_rate(4)
  tab
}

// How many green patches and how many blue ones are drawn inside an element.
pub fn dye_in(tab: BrowserTab, selector: Str) -> (Int, Int) {
  (tab.count(css("{selector} .green")), tab.count(css("{selector} .blue")))
}
