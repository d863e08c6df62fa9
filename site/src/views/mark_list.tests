import test_tabs { BrowserTab, css, wait }
import ../helpers { dye_in, open_game, press, put_on, smuggle_vest, undressing }
import ../rules/cast { Animal }

with test_tabs

fn poke_six_times() -> BrowserTab {
  tab = open_game()
  smuggle_vest(tab)
  for _ in 0..6 {
    tab.click("Poke Gordon")
    wait(4s)
  }

  tab
}

// The number of the mark whose replay is showing.
fn replayed(tab: BrowserTab) -> Int {
  marks = css(".evidence > :last-child [data-part=trunk] [data-mark]")
  tab.attribute(marks, "data-mark")?.to_int() else panic("no mark is being replayed")
}

test "lines that read alike become one with a count, and a keyboard can replay each" {
  set_time_limit(3m)
  tab = poke_six_times()
  press(tab, undressing)
  hugs = "From the vest, when Gordon hugged Aunt Maud × 2"
  expect tab.texts(css("article[data-animal=sheep] li")) == [hugs]
  expect tab.texts(css("article[data-animal=pig] li"))
    == ["From the vest, when Gordon hugged Uncle Boris × 2"]
  expect tab.texts(css("article[data-animal=goat] li")) == ["From wearing the vest"]
  expect tab.texts(css(".keepsake li")) == [
    "The vest, on the inside of the overcoat",
    "The vest, on the inside of the overcoat as it fell shut × 4",
    "The vest, on the bloomers × 2",
  ]

  tab.press_in(hugs, "enter")
  latest = replayed(tab)
  expect tab.is_visible("2 of 2")
  wait(4s)
  for key in ["shift+tab", "shift+tab", "shift+tab", "enter"] { tab.press(key) }
  expect tab.is_visible("1 of 2") and replayed(tab) < latest and tab.is_focused("Previous")

  // The first hug plays from its start, on an aunt who is still clean.
  expect dye_in(tab, "#replay [data-part=trunk] [data-thing=sheep]") == (0, 0)
  wait(2s)
  expect dye_in(tab, "#replay [data-part=trunk] [data-thing=sheep]") == (1, 0)
  tab.press("escape")
  expect tab.is_focused(hugs)
}

test "a count never wraps onto a line of its own" {
  set_time_limit(3m)
  tab = poke_six_times()
  press(tab, undressing)
  for width in 320..1280 by 40 {
    tab.resize(width, 800)
    for (list, is_centered) in [(".markings", true), (".keepsake", false)] {
      lines = tab.bounding_boxes(css("{list} span:has(> .count)"))
      counts = tab.bounding_boxes(css("{list} .count"))
      expect counts.size == 2
      for i, count in counts {
        where_alone = if is_centered { (lines[i].width - count.width) / 2.0 } else { 0.0 }
        expect count.height < 20.0 and count.x - lines[i].x > where_alone + 1.0
      }
    }
  }
}

// Steps all the way round the replays of each line in a list, and gives their marks.
fn replay_all(tab: BrowserTab, list: Str, step: Str) -> List<Int> {
  var reached = List<Int>(), wordings = List<Text>()
  for i, line in tab.texts(css("{list} li")) {
    (wording, times) = line.cut_text(" × ")
    expect not wordings.has(wording)
    wordings.push(wording)
    tab.press_in(css("{list} li:nth-child({i + 1}) button"), "enter")
    (latest, story) = (replayed(tab), tab.texts(css(".story")))
    reached.push(latest)
    if times?.to_int() is some(count) {
      for _ in 1..count {
        tab.press_in(step, "enter")
        expect replayed(tab) < latest and tab.texts(css(".story")) == story
        reached.push(replayed(tab))
      }

      tab.press("enter")
      expect count > 1 and replayed(tab) == latest
    }

    tab.press("escape")
  }

  reached
}

test "no list has two lines alike, and between them they replay every mark once" {
  set_time_limit(5m)
  tab = poke_six_times()
  tab.click("Freeze!")
  tab.click("Marks")

  // Those that are missing are under Gordon's coat, or on its lining.
  expect replay_all(tab, ".in-sight", "Next").sorted() == [2, 4, 5, 7, 9, 10]
  press(tab, ["Back to the vat", "Take the portrait", "Everybody undress!"])
  lists = Animal.all.map(animal => "article[data-animal={animal.name}]") + [".keepsake"]
  expect lists.flat_map(list => replay_all(tab, list, "Previous")).sorted()
    == List.filled_by(12, number => number)
}

test "one line can stand for different deeds, and each step tells its own" {
  set_time_limit(120s)
  tab = open_game()
  put_on(tab, "jumper", "Aunt Maud")
  put_on(tab, "vest", "Aunt Maud", is_dunked: true)
  press(tab, ["vest", "Put it on Gordon", "Poke Gordon"])
  wait(4s)
  press(tab, ["Take the portrait", "Everybody undress!", "The vest, on the jumper × 2"])

  expect tab.has_text(css(".story"), "Gordon hugged") and tab.count(css("#replay .doll")) == 2
  tab.click("Previous")
  expect tab.has_text(css(".story"), "You put the vest on Aunt Maud")
  expect tab.count(css("#replay [data-thing=goat]")) == 0
}
