fn look_at(edit slot: Slot, text: Text) -> Bool { slot.find(text, found => found != "rubbish") }

test "a text that someone else has stored is news, and the tab's own isn't" {
  var slot = Slot("first")
  slot.note_written()
  slot.want("second")
  expect not slot.may_replace("first")
  expect not look_at(edit slot, "first") and slot.wanted == "second" and not slot.is_kept()
  expect slot.may_replace("first") and not slot.may_replace("theirs")
  expect look_at(edit slot, "theirs") and slot.wanted == "theirs" and slot.is_kept()
}

test "an unreadable text may be replaced only once it's given up, and only while it stays there" {
  var slot = Slot("own")
  expect not look_at(edit slot, "rubbish") and slot.is_unreadable() and slot.wanted == "own"
  expect not slot.may_replace("rubbish")
  slot.give_up("newer")
  expect not look_at(edit slot, "rubbish") and slot.may_replace("rubbish")
  expect slot.wanted == "newer" and not slot.is_unreadable()
  slot.find_nothing()
  expect not look_at(edit slot, "rubbish") and not slot.may_replace("rubbish")
}

test "a tab's own text yields to one that it couldn't read, in a tab that can" {
  var slot = Slot("own"), newer_tab = Slot("")
  _ = look_at(edit slot, "rubbish")
  newer_tab.adopt(slot.slip())
  expect newer_tab.find("rubbish", _ => true) and newer_tab.wanted == "rubbish"
}

// Tabs of different versions can be open together.
expect json.encode(Slip { seen: "was", wanted: "now" }) == `{"seen":"was","wanted":"now"}`
