import test_tabs { BrowserTab, becomes_true, css, wait }
import ../geometry/plane { polar }
import ../helpers {
  dye_in, hug_and_undress, on_stage, open_game, outfit, press, put_on, smuggle_vest, undressing,
}
import ../picture { grid_over, read_drawing }

with test_tabs

test "after the portrait, everyone undresses and each mark is listed under its owner" {
  set_time_limit(120s)
  tab = hug_and_undress()
  expect tab.count(css(".sitter [data-thing=overcoat]")) == 0
  expect tab.count(css(".shed [data-thing=overcoat]")) > 0
  expect tab.texts(css("article[data-animal=goat] li")) == ["From wearing the vest"]
  expect tab.texts(css("article[data-animal=sheep] li"))
    == ["From the vest, when Gordon hugged Aunt Maud"]
  expect tab.texts(css("article strong")).map(text => text == "Spotless")
    == [true, true, false, false, true]

  // Without its stars, the vest covers a little over a quarter of the goat.
  expect tab.texts(css("article[data-animal=goat] strong")) == ["28% indigo"]
  expect tab.texts(css("article[data-animal=goat] q")) == ["This calls for a hug."]
  expect tab.texts(css(".keepsake li")) == [
    "The vest, on the inside of the overcoat",
    "The vest, on the inside of the overcoat as it fell shut",
  ]
  wait(13s)
  expect dye_in(tab, on_stage("goat")) == (0, 1)
  tab.click("The vest, on the inside of the overcoat")
  expect tab.texts(css(".story"))
    == ["You put the overcoat on Gordon, and the vest printed on the inside of the overcoat."]
}

test "watching a replay takes no blue away" {
  set_time_limit(120s)
  tab = hug_and_undress()
  findings: List<Text> = ["Spotless", "Spotless", "28% indigo", "18% indigo", "Spotless"]
  expect tab.texts(css("article strong")) == findings
  tab.click("From wearing the vest")
  tab.click("I knew it")
  expect tab.texts(css("article strong")) == findings
}

fn poke_six_times() -> BrowserTab {
  tab = open_game()
  smuggle_vest(tab)
  for _ in 0..6 {
    tab.click("Poke Gordon")
    wait(4s)
  }

  tab
}

// The number of the mark whose replay is showing.
fn replayed(tab: BrowserTab) -> Int {
  marks = css(".evidence > :last-child [data-part=trunk] [data-mark]")
  tab.attribute(marks, "data-mark")?.to_int() else panic("no mark is being replayed")
}

test "lines that read alike become one with a count, and a keyboard can replay each" {
  set_time_limit(3m)
  tab = poke_six_times()
  press(tab, undressing)
  hugs = "From the vest, when Gordon hugged Aunt Maud × 2"
  expect tab.texts(css("article[data-animal=sheep] li")) == [hugs]
  expect tab.texts(css("article[data-animal=pig] li"))
    == ["From the vest, when Gordon hugged Uncle Boris × 2"]
  expect tab.texts(css("article[data-animal=goat] li")) == ["From wearing the vest"]
  expect tab.texts(css(".keepsake li")) == [
    "The vest, on the inside of the overcoat",
    "The vest, on the inside of the overcoat as it fell shut × 4",
    "The vest, on the bloomers × 2",
  ]

  tab.press_in(hugs, "enter")
  latest = replayed(tab)
  expect tab.is_visible("2 of 2")
  wait(4s)
  for key in ["shift+tab", "shift+tab", "shift+tab", "enter"] { tab.press(key) }
  expect tab.is_visible("1 of 2") and replayed(tab) < latest and tab.is_focused("Previous")

  // The first hug plays from its start, on an aunt who is still clean.
  expect dye_in(tab, "#replay [data-part=trunk] [data-thing=sheep]") == (0, 0)
  wait(2s)
  expect dye_in(tab, "#replay [data-part=trunk] [data-thing=sheep]") == (1, 0)
  tab.press("escape")
  expect tab.is_focused(hugs)
}

test "a count never wraps onto a line of its own" {
  set_time_limit(3m)
  tab = poke_six_times()
  press(tab, undressing)
  for width in 320..1280 by 40 {
    tab.resize(width, 800)
    for (list, is_centered) in [(".markings", true), (".keepsake", false)] {
      lines = tab.bounding_boxes(css("{list} span:has(> .count)"))
      counts = tab.bounding_boxes(css("{list} .count"))
      expect counts.size == 2
      for i, count in counts {
        where_alone = if is_centered { (lines[i].width - count.width) / 2.0 } else { 0.0 }
        expect count.height < 20.0 and count.x - lines[i].x > where_alone + 1.0
      }
    }
  }
}

// Steps all the way round the replays of each line in a list, and gives their marks.
fn replay_all(tab: BrowserTab, list: Str, step: Str) -> List<Int> {
  var reached = List<Int>(), wordings = List<Text>()
  for i, line in tab.texts(css("{list} li")) {
    (wording, times) = line.cut_text(" × ")
    expect not wordings.has(wording)
    wordings.push(wording)
    tab.press_in(css("{list} li:nth-child({i + 1}) button"), "enter")
    (latest, story) = (replayed(tab), tab.texts(css(".story")))
    reached.push(latest)
    if times?.to_int() is some(count) {
      for _ in 1..count {
        tab.press_in(step, "enter")
        expect replayed(tab) < latest and tab.texts(css(".story")) == story
        reached.push(replayed(tab))
      }

      tab.press("enter")
      expect count > 1 and replayed(tab) == latest
    }

    tab.press("escape")
  }

  reached
}

test "no list has two lines alike, and between them they replay every mark once" {
  set_time_limit(5m)
  tab = poke_six_times()
  tab.click("Freeze!")
  tab.click("Marks")

  // Those that are missing are under Gordon's coat, or on its lining.
  expect replay_all(tab, ".in-sight", "Next").sorted() == [2, 4, 5, 7, 9, 10]
  press(tab, ["Back to the vat", "Take the portrait", "Everybody undress!"])
  lists = Animal.all.map(animal => "article[data-animal={animal.name}]") + [".keepsake"]
  expect lists.flat_map(list => replay_all(tab, list, "Previous")).sorted()
    == List.filled_by(12, number => number)
}

test "one line can stand for different deeds, and each step tells its own" {
  set_time_limit(120s)
  tab = open_game()
  put_on(tab, "jumper", "Aunt Maud")
  put_on(tab, "vest", "Aunt Maud", is_dunked: true)
  press(tab, ["vest", "Put it on Gordon", "Poke Gordon"])
  wait(4s)
  press(tab, ["Take the portrait", "Everybody undress!", "The vest, on the jumper × 2"])

  expect tab.has_text(css(".story"), "Gordon hugged") and tab.count(css("#replay .doll")) == 2
  tab.click("Previous")
  expect tab.has_text(css(".story"), "You put the vest on Aunt Maud")
  expect tab.count(css("#replay [data-thing=goat]")) == 0
}

test "markings last into the next round, and only a fresh family is without them" {
  set_time_limit(120s)
  tab = hug_and_undress()
  tab.click("Dress them again")
  expect outfit(tab, "Gordon") == [] and dye_in(tab, on_stage("goat")) == (1, 0)
  press(tab, undressing)
  tab.click("Start afresh")
  tab.click("Cancel")
  expect dye_in(tab, on_stage("goat")) == (1, 0)
  tab.click("Start afresh")
  tab.click("Fetch them")
  expect dye_in(tab, on_stage("goat")) == (0, 0) and tab.is_visible("The vest: not dyed yet")
}

test "time stands still for the portrait, and a hug that it cut short never lands" {
  set_time_limit(120s)
  tab = open_game()
  smuggle_vest(tab)
  tab.click("Poke Gordon")
  wait(1s)
  tab.click("Take the portrait")
  wait(10s)
  tab.click("Everybody undress!")
  wait(10s)
  expect tab.texts(css("article[data-animal=sheep] strong")) == ["Spotless"]
  expect tab.count(css(".speech")) == 0
}

test "the saved picture has all five of them" {
  set_time_limit(120s)
  tab = open_game()
  tab.click("Take the portrait")
  tab.click("Save the picture")
  file = tab.downloads()[0]
  expect file.name == "family-portrait-1.svg"
  expect file.body.utf8_lossy().split_text("data-animal").list().size == 6
}

test "a portrait that catches a hug is saved in that pose, with the coat open and the dye showing" {
  set_time_limit(120s)
  tab = open_game()
  smuggle_vest(tab)
  tab.click("Poke Gordon")
  wait(2s)
  tab.click("Take the portrait")
  tab.click("Save the picture")
  saved = tab.downloads()[0].text()
  expect saved.contains("url(#open-coat)") and saved.contains(`id="open-coat"`)
  expect tab.attribute(css("#stage [data-animal=goat] > :first-child"), "transform") is some(pose)
    and saved.contains(pose)
  expect tab.attribute(css("#stage [data-part=trunk] [data-thing=sheep] .green"), "d") is some(mark)
    and saved.contains(mark)
}

// Which garment a laundry line's picture is of, and the marks that are drawn on its trunk.
fn laundry_picture(tab: BrowserTab, line: Int) -> (Text?, List<Int>) {
  cloth = ".keepsake li:nth-child({line}) .thumbnail [data-part=trunk] > [data-thing]"
  marks =
    List.filled_by(9, n => n).filter(n => tab.count(css("{cloth} [data-mark='{n}'] path")) > 0)
  (tab.attribute(css(cloth), "data-thing"), marks)
}

test "each line of the laundry has a picture of its garment's marked side" {
  set_time_limit(120s)
  tab = open_game()
  tab.click("Freeze!")
  smuggle_vest(tab)
  put_on(tab, "poncho", "Gordon", is_dunked: true)
  press(tab, undressing)
  expect tab.texts(css(".keepsake li"))
    == ["The vest, on the inside of the overcoat", "The poncho, on the overcoat"]
  expect laundry_picture(tab, 1) == ("overcoat", [1])
    and laundry_picture(tab, 2) == ("overcoat", [3])
}

fn marks_listed(tab: BrowserTab) -> List<Text> {
  tab.click("Marks")
  lines = tab.texts(css(".in-sight li"))
  expect tab.is_visible("None are showing.") == lines.is_empty()
  tab.click("Back to the vat")
  lines
}

// The garment leaves a mark on Gordon, and then both of them dry.
fn marked_by(garment: Str) -> BrowserTab {
  tab = open_game()
  put_on(tab, garment, "Gordon", is_dunked: true)
  tab.click("Take off the {garment}")
  wait(13s)
  tab
}

test "Marks lists the stars that an open coat bares, for as long as it's open" {
  set_time_limit(3m)
  story = "You put the vest on Gordon, and the vest printed on his fur."
  tab = marked_by("vest")
  put_on(tab, "overcoat", "Gordon")
  tab.click("Freeze!")
  expect marks_listed(tab) == []
  press(tab, ["Freeze!", "Poke Gordon"])
  expect becomes_true(10s, () => tab.texts(css(".noise")) == ["SQUISH!"])
  tab.click("Freeze!")
  expect marks_listed(tab) == [story]
  tab.click("Marks")
  tab.press_in(story, "enter")
  expect tab.texts(css(".story")) == [story]
  press(tab, ["I knew it", "Back to the vat", "Freeze!", "Marks"])
  wait(2500ms)
  expect tab.is_visible("None are showing.")
}

test "Marks lists a mark that a flying hat bares" {
  set_time_limit(3m)
  tab = marked_by("bobble hat")
  tab.click("Put it on Gordon")
  expect marks_listed(tab) == []
  put_on(tab, "feather boa", "Little Pip")
  expect becomes_true(10s, () => tab.count(css(".flying")) > 0)
  tab.click("Freeze!")
  expect marks_listed(tab)
    == ["You put the bobble hat on Gordon, and the bobble hat printed on his fur."]
}

// The marks that can be seen on Gordon, going by the picture alone.
fn marks_drawn(tab: BrowserTab) -> List<Int> {
  drawing = read_drawing(tab, "#stage", "goat")
  var seen = Set<Int>()
  for at, scrap in drawing.scraps {
    for splash in scrap.dye {
      mark = splash.mark else continue
      points = grid_over([splash.area]).filter(point => splash.area.has(point))

      // The pen's line round a garment hides whatever only just pokes out from under it.
      around = List.filled_by(4, i => polar(2.0, 90.0 * F64(i)))
      if points.any(point => around.all(step => drawing.seen_at(point + step) == at)) {
        _ = seen.add(mark)
      }
    }
  }

  seen.keys().sorted()
}

test "at any moment of an act, Marks lists just the marks that are drawn in view" {
  set_time_limit(5m)
  tab = open_game()
  tab.click("Freeze!")
  for garment in ["vest", "nightcap"] { put_on(tab, garment, "Gordon", is_dunked: true) }
  tab.click("Take off the vest")
  put_on(tab, "cardigan", "Gordon")
  press(tab, ["bow tie", "Dip half", "Put it on Gordon", "Take off the bow tie"])

  press(tab, undressing)
  wait(13s)
  tab.click("Dress them again")
  for garment in ["cardigan", "nightcap"] { put_on(tab, garment, "Gordon") }

  // They're on his tummy, on his head and on the front of his cardigan.
  lines = [
    "You put the vest on Gordon, and the vest printed on his fur.",
    "You put the nightcap on Gordon, and the nightcap printed on his fur.",
    "You put the bow tie on Gordon, and the bow tie printed on the cardigan.",
  ]
  is_hug = each(true, false)
  if is_hug { tab.click("Poke Gordon") } else { put_on(tab, "feather boa", "Little Pip") }
  var seen = Set<List<Int>>()
  for _ in 0..4 {
    wait(1s)
    tab.click("Freeze!")
    drawn = marks_drawn(tab)
    expect marks_listed(tab) == drawn.map(mark => Text(lines[mark]))
    _ = seen.add(drawn)
    tab.click("Freeze!")
  }

  expect seen.has([2]) and seen.has(if is_hug { [0] } else { [1, 2] })
}
