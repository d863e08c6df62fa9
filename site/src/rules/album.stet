// The album. Each page has the diary of its own portrait, so it owes nothing to the family's.
import json { Json }
import time { Date }
import ./cast { Animal }
import ./diary { Diary }
import ./director { Playing }
import ./family { Family }
import ./figure { Figure }
import ./layer { keeps_blue }
import ./shape { Cell }

// The moment of a portrait.
pub data Sitting is Json { diary: Diary, playing: Playing? }

// Time stands still from a portrait to the undressing, so one diary serves for both pictures.
pub data AlbumPage is Json { date: Date, sitting: Sitting, has_markings: Bool = false }

// The pages are kept by their numbers. `last_number` is the highest that has ever been used.
pub type Album { pub readonly pages: Map<Int, AlbumPage>, pub readonly last_number: Int }
  claim every number, _ in @pages { number <= @last_number }
  claim every method { @last_number >= old @last_number }
  claim every method except [throw_out] { keeps_pages(old self, self) }

// No page goes, and no picture changes.
spec fn keeps_pages(was: Album, now: Album) -> Bool {
  every number, page in was.pages {
    now.pages.get(number) is some(kept)
      and kept.date == page.date
      and identical(kept.sitting, page.sitting)
      and (kept.has_markings or not page.has_markings)
  }
}

// Takes every number that has been used, each with its page if that's still there.
pub fn Album.new(used: Map<Int, AlbumPage?>) -> Album {
  claim every number, page in used {
    number <= result.last_number and identical(result.pages.get(number), page)
  }

  claim every number, _ in result.pages { used.has(number) }

  var pages = Map<Int, AlbumPage>(), last_number = 0
  for number, page in used {
    last_number = max(last_number, number)
    if page is some(kept) { pages[number] = kept }
  }

  Album { pages, last_number }
}

// Numbers up to `taken` may be in use elsewhere.
pub fn Album.add(edit self, page: AlbumPage, taken: Int = 0) -> Int {
  claim result > max(old @last_number, taken) and identical(@pages.get(result), some(page))
  claim @pages.size == old @pages.size + 1

  @last_number = max(@last_number, taken) + 1
  @pages[@last_number] = page
  @last_number
}

pub fn Album.add_markings(edit self, number: Int) {
  claim @pages.keys() == old @pages.keys()
  claim every other, page in @pages {
    page.has_markings == (other == number or (old @pages)[other].has_markings)
  }

  if edit @pages.get(number) is some(page) { page.has_markings = true }
}

pub fn Album.throw_out(edit self, number: Int) {
  claim every other: Int {
    identical(@pages.get(other), if other == number { none } else { (old @pages).get(other) })
  }

  _ = @pages.swap_remove(number)
}

pub fn Album.newest_first(self) -> List<Int> {
  claim is_permutation(result, @pages.keys())
  claim every i in 1..result.size { result[i - 1] >= result[i] }

  @pages.keys().sorted().reversed()
}

// The diary of a page, and of all that lead up to it, each with its number. The shortest is first,
// so each can be relived from the one before.
pub fn Album.leading_up_to(self, number: Int) -> List<(Int, Diary)> {
  require @pages.has(number)
  claim any found in result { found.0 == number }
  claim every found in result { @pages.get(found.0)?.sitting.diary == found.1 }

  wanted = @pages[number].sitting.diary
  var found = List<(Int, Diary)>()
  for other, page in @pages {
    diary = page.sitting.diary
    if other != number and wanted.goes_on_from(diary) { found.push((other, diary)) }
  }

  found.sorted_by(((_, diary)) => diary.size()) + [(number, wanted)]
}

// An animal as the markings show it: undressed, with just the marks that its fur has, and all blue.
pub fn marked_fur(family: Family, animal: Animal) -> Figure {
  spec was = family.layer(:fur(animal))
  claim result.animal == animal and result.layers.size == 1
  claim keeps_blue(was, result.layers[0]) and result.layers[0].stains.size == was.stains.size
  claim every stain in result.layers[0].stains {
    every cell: Cell { not stain.is_green(cell) }
  }

  var fur = family.layer(:fur(animal))
  fur.air_fully(copy fur.cut.fabric)
  Figure { animal, layers: [fur] }
}
