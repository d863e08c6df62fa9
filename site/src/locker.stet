// The texts that the game stores. One that the browser won't take stays here until it will.

import page

// This area is written at once, and outlasts a crash too.
const area = page.StorageArea.unsent

// What this tab last saw under a key, and what it wants there.
data Slip { seen: Text?, wanted: Text }

var slips = Map<Text, Slip>()

pub fn get(key: Str) -> Text? { @slips.get(key)?.wanted }

pub fn put(key: Str, text: Text) {
  @slips[key] = Slip { seen: @slips.get(key)?.seen, wanted: text }
}

pub fn take_in() {
  for key in Storage.keys(area) {
    text = Storage.get(area, key) else continue
    @slips[key] = Slip { seen: text, wanted: text }
  }
}

// Returns whether everything is now stored. A text is stored whole or not at all.
pub fn write() -> Bool {
  for key in @slips.keys() {
    slip = @slips[key]
    if slip.seen == slip.wanted { continue }
    if not Storage.set_if_unchanged(area, key, slip.seen, slip.wanted) { return false }
    @slips[key].seen = slip.wanted
  }

  true
}
