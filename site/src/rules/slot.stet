// One key of the browser's storage: what this tab wants there, and what it knows to be there.
import json { Json }

// Every state that a key can be in.
type Stored =
  // The tab has no text to go on from.
  | nothing
  // The tab wrote this, was told of it by another tab, or saw it before storage was wiped. It has
  // to be found there and read before it may be replaced.
  | remembered(Text)
  // This was there at the last look, and the game can read it.
  | readable(Text)
  // This was there at the last look. It may be a newer version's, so it's left as it is.
  | unreadable(Text)
  // It can't be read, but the player has said that it may be replaced.
  | given_up(Text)

pub type Slot { pub readonly wanted: Text, stored: Stored }
  claim every method except [give_up] { @stored is not :given_up(_) or @stored == old @stored }

// A slot as it's handed to another tab, which may be running an older version. `wanted` yields to
// any text that the other tab can read there, except `seen`.
pub data Slip is Json { seen: Text?, wanted: Text }

pub fn Slot.new(wanted: Text) -> Slot { Slot { wanted, stored: :nothing } }

pub fn Slot.want(edit self, text: Text) { @wanted = text }

// The stored text that `wanted` goes on from. Nothing goes on from one that can't be read, though
// the slot holds a copy of that until the tab has a text of its own.
fn Slot.basis(self) -> read Text? {
  match @stored {
    :nothing => none
    :unreadable(text) if text != @wanted => none
    :remembered(text) | :readable(text) | :unreadable(text) | :given_up(text) => text
  }
}

pub fn Slot.is_kept(self) -> Bool { @basis() == @wanted }

pub fn Slot.is_unreadable(self) -> Bool { @stored is :unreadable(_) }

// How much more room it needs.
pub fn Slot.growth(self) -> Int { @wanted.size - (@basis()?.size else 0) }

pub fn Slot.may_replace(self, text: Str) -> Bool {
  @stored is :readable(found) | :given_up(found) and found == text
}

// A look has found this text. Returns whether it's news, which then takes the place of `wanted`.
pub fn Slot.find(edit self, text: Text, is_readable: fn(Str) -> Bool) -> Bool {
  if @stored is :readable(known) | :unreadable(known) | :given_up(known) and known == text {
    return false
  }

  if not is_readable(text) {
    @stored = :unreadable(text)
    return false
  }

  is_news = @basis() != text
  if is_news { @wanted = text }
  @stored = :readable(text)
  is_news
}

// A look has found that the key has gone from storage.
pub fn Slot.find_nothing(edit self) { @stored = recalled(@basis()) }

pub fn Slot.note_written(edit self) { @stored = :remembered(@wanted) }

// Lets `text` replace the one that couldn't be read at the last look, but no other.
pub fn Slot.give_up(edit self, text: Text) {
  :unreadable(spoiled) = @stored else return
  @stored = :given_up(spoiled)
  @wanted = text
}

pub fn Slot.slip(self) -> Slip { Slip { seen: @basis(), wanted: @wanted } }

pub fn Slot.adopt(edit self, slip: Slip) {
  @wanted = slip.wanted
  if slip.seen != @basis() { @stored = recalled(slip.seen) }
}

fn recalled(seen: Text?) -> Stored {
  if seen is some(text) { :remembered(text) } else { :nothing }
}
