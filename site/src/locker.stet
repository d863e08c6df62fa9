// The texts that the game stores. One that the browser won't take stays here until it will.
import json { Json }
import page

// This area is written at once, and outlasts a crash too.
const area = page.StorageArea.unsent

// What this tab last saw under a key, and what it wants there.
pub data Slip is Json { seen: Text?, wanted: Text }

fn Slip.growth(self) -> Int { @wanted.size - (@seen?.size else 0) }

var slips = Map<Text, Slip>()

pub fn get(key: Str) -> Text? { @slips.get(key)?.wanted }

pub fn keys() -> List<Text> { @slips.keys() }

pub fn put(key: Str, text: Text) {
  @slips[key] = Slip { seen: @slips.get(key)?.seen, wanted: text }
}

pub fn unkept() -> Map<Text, Slip> { @slips.filter((_, slip) => slip.seen != slip.wanted) }

// Takes on what another tab couldn't store.
pub fn adopt(others: Map<Text, Slip>) {
  for key, slip in others { @slips[key] = slip }
}

// Takes in whatever has been stored by anyone else, and returns whether there was any. A text that
// has gone or been spoiled doesn't replace this tab's own, which is stored again by the next write.
pub fn take_in(is_readable: fn(Str, Str) -> Bool) -> Bool {
  var has_news = false
  for key in Set.of(Storage.keys(area) + @slips.keys()) {
    stored = Storage.get(area, key)
    if stored == @slips.get(key)?.seen { continue }
    if stored is some(text) and (not @slips.has(key) or is_readable(key, text)) {
      @slips[key] = Slip { seen: text, wanted: text }
      has_news = true
    } else {
      @slips[key].seen = stored
    }
  }

  has_news
}

// Returns whether everything is now stored. A text is stored whole or not at all, and never over
// one that this tab hasn't seen.
pub fn write(last: Str) -> Bool {
  // Those that make room go first.
  for key in unkept().keys().sorted_by(key => (key == last, @slips[key].growth())) {
    slip = @slips[key]
    if not Storage.set_if_unchanged(area, key, slip.seen, slip.wanted) { return false }
    @slips[key].seen = slip.wanted
  }

  true
}
