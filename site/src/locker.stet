// The texts that the game stores. One that the browser won't take stays here until it will.
import page
import ./rules/slot { Slip, Slot }

// This area is written at once, and outlasts a crash too.
const area = page.StorageArea.unsent

var slots = Map<Text, Slot>()

pub live unreadable = @slots.filter((_, slot) => slot.is_unreadable()).keys()

pub fn get(key: Str) -> Text? { @slots.get(key)?.wanted }

pub fn keys() -> List<Text> { @slots.keys() }

// These have those too that have been stored since the last look.
pub fn keys_in_use() -> List<Text> { keys() + Storage.keys(area) }

pub fn put(key: Str, text: Text) { @slots.get_or_insert(key, Slot(text)).want(text) }

pub fn unkept() -> Map<Text, Slip> {
  var slips = Map<Text, Slip>()
  for key, slot in @slots {
    if not slot.is_kept() { slips[key] = slot.slip() }
  }

  slips
}

// Takes on what another tab couldn't store, if this one can go on from it.
pub fn adopt(others: Map<Text, Slip>, is_readable: fn(Str, Str) -> Bool) {
  for key, slip in others {
    if is_readable(key, slip.wanted) { @slots.get_or_insert(key, Slot(slip.wanted)).adopt(slip) }
  }
}

// Takes in whatever has been stored by anyone else, and returns whether any of it can be read.
pub fn take_in(is_readable: fn(Str, Str) -> Bool) -> Bool {
  var has_news = false
  for key in Set.of(keys_in_use()) {
    if Storage.get(area, key) is some(text) {
      edit slot = @slots.get_or_insert(key, Slot(text))
      if slot.find(text, found => is_readable(key, found)) { has_news = true }
    } else if edit @slots.get(key) is some(slot) {
      slot.find_nothing()
    }
  }

  has_news
}

pub fn give_up(key: Str, text: Text) {
  if edit @slots.get(key) is some(slot) { slot.give_up(text) }
}

// Storage is asked again, since another tab may have written since the last look.
fn may_write(key: Str) -> Bool {
  text = Storage.get(area, key) else return true
  @slots[key].may_replace(text)
}

// Stores each text that's new or has gone, and returns whether the browser took them all. A text is
// stored whole or not at all. Those that make room go first.
pub fn write(final_key: Str) -> Bool {
  claim before Storage.set(_, stored, _) { last may_write(stored) returned true }

  for key in @slots.keys().sorted_by(key => (key == final_key, @slots[key].growth())) {
    if not may_write(key) { continue }
    text = @slots[key].wanted
    if Storage.get(area, key) != text and not Storage.set(area, key, text) { return false }
    @slots[key].note_written()
  }

  true
}
