// The texts that the game stores. One that the browser won't take stays here until it will.
import json { Json }
import page

// This area is written at once, and outlasts a crash too.
const area = page.StorageArea.unsent

// What this tab last read or wrote under a key, and what it wants there.
pub data Slip is Json { seen: Text?, wanted: Text }

fn Slip.growth(self) -> Int { @wanted.size - (@seen?.size else 0) }

var slips = Map<Text, Slip>()

// What was stored under a key at the last look. One that can't be read may be a newer version's, so
// it's left as it is until the player gives it up.
data Finding { text: Text, may_replace: Bool }

var findings = Map<Text, Finding>()

pub live unreadable = @findings.filter((_, finding) => not finding.may_replace).keys()

pub fn get(key: Str) -> Text? { @slips.get(key)?.wanted }

pub fn keys() -> List<Text> { @slips.keys() }

// These have those too that have been stored since the last look.
pub fn keys_in_use() -> List<Text> { keys() + Storage.keys(area) }

pub fn put(key: Str, text: Text) {
  @slips[key] = Slip { seen: @slips.get(key)?.seen, wanted: text }
}

pub fn unkept() -> Map<Text, Slip> { @slips.filter((_, slip) => slip.seen != slip.wanted) }

// Takes on what another tab couldn't store, if this one can go on from it.
pub fn adopt(others: Map<Text, Slip>, is_readable: fn(Str, Str) -> Bool) {
  for key, slip in others {
    if is_readable(key, slip.wanted) { @slips[key] = slip }
  }
}

// Takes in whatever has been stored by anyone else, and returns whether any of it can be read.
pub fn take_in(is_readable: fn(Str, Str) -> Bool) -> Bool {
  var has_news = false, found = Map<Text, Finding>()
  for key in Storage.keys(area) {
    text = Storage.get(area, key) else continue
    found[key] = if @findings.get(key) is some(known) and known.text == text {
      known
    } else {
      Finding { text, may_replace: is_readable(key, text) }
    }

    if not found[key].may_replace {
      // This tab keeps its own text, which yields to whatever can be read there, by any tab.
      wanted = get(key) else text
      @slips[key] = Slip { seen: if wanted == text { text } else { none }, wanted }
    } else if @slips.get(key)?.seen != text {
      @slips[key] = Slip { seen: text, wanted: text }
      has_news = true
    }
  }

  @findings = found
  has_news
}

// Lets `text` replace the one that couldn't be read at the last look, but no other.
pub fn give_up(key: Str, text: Text) {
  lost = @findings.get(key)?.text else return
  @findings[key].may_replace = true
  @slips[key] = Slip { seen: lost, wanted: text }
}

fn may_replace(key: Str) -> Bool {
  text = Storage.get(area, key) else return true
  @findings.get(key) == Finding { text, may_replace: true }
}

// Stores each text that's new or has gone, and returns whether the browser took them all. A text is
// stored whole or not at all. Those that make room go first.
pub fn write(final_key: Str) -> Bool {
  claim before Storage.set(_, stored, _) { last may_replace(stored) returned true }

  for key in @slips.keys().sorted_by(key => (key == final_key, @slips[key].growth())) {
    if not may_replace(key) { continue }
    text = @slips[key].wanted
    if Storage.get(area, key) != text and not Storage.set(area, key, text) { return false }
    @slips[key].seen = text
    _ = @findings.swap_remove(key)
  }

  true
}
