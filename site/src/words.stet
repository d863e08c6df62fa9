// The sentences that the page builds.
import ./rules/cast { Animal, Thing }
import ./rules/changes { Change }
import ./rules/mark { Mark }
import ./rules/layer { Layer }

pub fn title(thing: Thing) -> Str {
  match thing {
    :fur(animal) => animal.title
    :garment(garment) => garment.title
  }
}

pub fn condition(layer: Layer) -> Text {
  state = if layer.thing.material() == :brass {
    "dye slides right off"
  } else if layer.is_wet() {
    "green for {layer.seconds_left().with_noun("more second", "more seconds")}"
  } else if layer.stains.is_empty() {
    "not dyed yet"
  } else {
    "blue for good"
  }

  "The {title(layer.thing)}: {state}"
}

pub fn taking_back(change: Change) -> Text {
  (garment, animal) = (change.garment.title, change.animal.title)
  if change.step() is :put_on(_, _) {
    "Take the {garment} back off {animal}"
  } else {
    "Put the {garment} back on {animal}"
  }
}

pub fn story(mark: Mark) -> Text {
  "{deed(mark)}, and the {title(mark.print.from)} printed on {spot(mark)}."
}

// A mark's line in a list.
pub fn summary(mark: Mark) -> Text {
  cloth = title(mark.print.from)
  if mark.scene.deed == :coat_shut { return "The {cloth}, on {spot(mark)} as it fell shut" }
  if mark.print.onto is :garment(_) { return "The {cloth}, on {spot(mark)}" }
  match mark.scene.deed {
    :put_on(_) | :pulled_out(_) | :put_back(_) => "From wearing the {cloth}"
    else => "From the {cloth}, when {deed(mark)}"
  }
}

// One line of a list, and the numbers of all the marks that it stands for, in order.
pub data Entry { key text: Text, marks: List<Int> }

// Takes each mark's number and its line, and makes one entry of those that read alike.
pub fn entries(lines: [(Int, Text)]) -> List<Entry> {
  claim every line in lines {
    any entry in result { entry.text == line.1 and entry.marks.has(line.0) }
  }

  claim every entry in result {
    not entry.marks.is_empty() and every number in entry.marks {
      any line in lines { line.0 == number and line.1 == entry.text }
    }
  }

  claim every later in 0..result.size {
    every earlier in 0..later { result[earlier].text != result[later].text }
  }

  Set.of(lines.map(line => line.1)).keys().map(text => {
    Entry { text, marks: lines.filter(line => line.1 == text).map(line => line.0) }
  })
}

fn deed(mark: Mark) -> Text {
  victim = mark.scene.figures[0].animal.title
  match mark.scene.deed {
    :put_on(garment) => "You put the {garment.title} on {victim}"
    :pulled_out(garment) => "You pulled the {garment.title} off {victim}"
    :put_back(garment) => "You put the {garment.title} back on {victim}"
    :blown_on(hat, sneezer) => "{sneezer.title} sneezed the {hat.title} onto {victim}"
    :antic(grudge) => "{grudge.actor.title} {grudge.move.did} {victim}"
    :coat_shut => "{victim}'s coat fell shut after a hug"
  }
}

fn spot(mark: Mark) -> Text {
  match mark.print.onto {
    :fur(animal) if animal == mark.scene.figures[0].animal => "{animal.whose} fur"
    :fur(animal) => "{animal.title}'s own fur"
    :garment(garment) if mark.print.side == :lining => "the inside of the {garment.title}"
    :garment(garment) => "the {garment.title}"
  }
}

pub fn finding(percent_dyed: Int) -> Text {
  if percent_dyed == 0 { "Spotless" } else { "{percent_dyed}% indigo" }
}

pub fn unreadable(pages: [Int]) -> Text {
  numbers = pages.map(page => "{page}").join(", ")
  "{if pages.size == 1 { "Page" } else { "Pages" }} {numbers} of the album couldn't be read."
}

pub table remark(animal: Animal, percent_dyed: Int) -> Str {
  :donkey | 0      => "In my day we all stayed clean."
  :donkey | 1..=24 => "I shall remember this."
  :donkey | _      => "I asked for a blue RINSE."
  :pig    | 0      => "Still in the pink!"
  :pig    | 1..=24 => "I'll say I got it in the navy."
  :pig    | _      => "I look like the good teapot."
  :goat   | 0      => "See? Perfectly safe to touch."
  :goat   | 1..=24 => "Can I eat it?"
  :goat   | _      => "This calls for a hug."
  :sheep  | 0      => "Naturally."
  :sheep  | 1..=24 => "This is pure new wool!"
  :sheep  | _      => "Dyed in the wool. At my age."
  :rabbit | 0      => "Why does nobody print on ME?"
  :rabbit | 1..=24 => "That's going on the list."
  :rabbit | _      => "Best. Portrait. Ever."
}
