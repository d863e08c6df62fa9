// What the tests of storage and of tabs have in common.
import test_tabs { BrowserTab, becomes_true, css }

pub const family_key = "family"
pub const not_kept = "The game isn't being kept, as this browser's storage is full or switched off."
pub const cant_read = "The kept family can't be read, so this one isn't being kept."

// Where a hug from Gordon prints on Aunt Maud.
pub const tummy = "#stage [data-part=trunk] [data-thing=sheep]"

pub fn kept_text(tab: BrowserTab, key: Str = family_key) -> Text {
  tab.stored(:unsent, key) else panic("nothing is stored there")
}

pub fn was_asked(tab: BrowserTab) -> Bool { tab.browser_messages().has("Leave site?") }

pub fn has_stopped(tab: BrowserTab) -> Bool {
  becomes_true(1s, () => tab.is_visible("The family is in another tab"))
    and tab.texts(css("button:not(.toast button)")) == ["Bring them here"]
}

pub fn bring_them(tab: BrowserTab) {
  tab.click("Bring them here")
  expect becomes_true(1s, () => tab.count(css("#stage")) == 1)
}
