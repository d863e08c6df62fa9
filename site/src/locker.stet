// The texts that the game stores. One that the browser won't take stays here until it will.
import json { Json }
import page

// This area is written at once, and outlasts a crash too.
const area = page.StorageArea.unsent

// What this tab last read or wrote under a key, and what it wants there.
pub data Slip is Json { seen: Text?, wanted: Text }

fn Slip.growth(self) -> Int { @wanted.size - (@seen?.size else 0) }

var slips = Map<Text, Slip>()

pub fn get(key: Str) -> Text? { @slips.get(key)?.wanted }

pub fn keys() -> List<Text> { @slips.keys() }

pub fn put(key: Str, text: Text) {
  @slips[key] = Slip { seen: @slips.get(key)?.seen, wanted: text }
}

pub fn unkept() -> Map<Text, Slip> { @slips.filter((_, slip) => slip.seen != slip.wanted) }

// Takes on what another tab couldn't store.
pub fn adopt(others: Map<Text, Slip>) {
  for key, slip in others { @slips[key] = slip }
}

// Takes in whatever has been stored by anyone else, and returns whether there was any. A text that
// has been spoiled doesn't replace this tab's own.
pub fn take_in(is_readable: fn(Str, Str) -> Bool) -> Bool {
  var has_news = false
  for key in Storage.keys(area) {
    text = Storage.get(area, key) else continue
    if @slips.get(key) is some(slip) and (slip.seen == text or not is_readable(key, text)) {
      continue
    }

    @slips[key] = Slip { seen: text, wanted: text }
    has_news = true
  }

  has_news
}

// Stores each text that's new, or has gone or been spoiled, and returns whether that was all of
// them. A text is stored whole or not at all. Those that make room go first.
pub fn write(last: Str) -> Bool {
  for key in @slips.keys().sorted_by(key => (key == last, @slips[key].growth())) {
    text = @slips[key].wanted
    if Storage.get(area, key) != text and not Storage.set(area, key, text) { return false }
    @slips[key].seen = text
  }

  true
}
