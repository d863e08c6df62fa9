// Turns the game and the album into the locker's texts, and those back into a game and an album.
import json
import ./locker
import ./rules/album { Album, AlbumPage }
import ./rules/saved { SavedGame, SavedPage }

const family_key = "family"
const page_prefix = "page/"

// This has the numbers of the unreadable pages that the player already knows of.
const excused_key = "excused"

pub fn is_readable(key: Str, text: Str) -> Bool {
  if key == family_key { return json.try_decode<SavedGame>(text) is not none }

  // If the excuses are spoiled, there are none.
  key == excused_key or json.try_decode<SavedPage>(text) is not none
}

// Returns whether anyone else has stored something that can be read.
pub fn take_in() -> Bool { locker.take_in(is_readable) }

// Returns whether the browser took it all. The family goes last, so that it's never kept with a
// portrait that the album lacks.
pub fn write() -> Bool { locker.write(family_key) }

pub fn read_game() -> SavedGame? { json.try_decode<SavedGame>(try locker.get(family_key)) }

pub fn read_album() -> Album {
  var used = Map<Int, AlbumPage?>()
  for key in locker.keys() {
    number = page_number(key) else continue
    used[number] = if read_page(key) is some(:kept(page)) { page } else { none }
  }

  Album(used)
}

fn read_page(key: Str) -> SavedPage? { json.try_decode<SavedPage>(try locker.get(key)) }

fn page_number(key: Str) -> Int? { key.strip_prefix(page_prefix)?.parse_digits(10) }

pub fn highest_page() -> Int { locker.keys_in_use().filter_map(page_number).max() else 0 }

// The game and the album as they were last put in the locker, or brought back from it.
var last_game: SavedGame? = none
var last_album = Album(Map())

pub fn note_up_to_date(game: SavedGame, album: Album) {
  @last_game = game
  @last_album = album
}

// Puts whatever has changed in the locker, and returns whether anything had.
pub fn put_changes(game: SavedGame, album: Album) -> Bool {
  if game == @last_game and album == @last_album { return false }
  for number, page in album.pages {
    if @last_album.pages.get(number) != page { put_page(number, :kept(page)) }
  }

  for number, _ in @last_album.pages {
    if not album.pages.has(number) { put_page(number, :thrown_out) }
  }

  locker.put(family_key, json.encode(game))
  note_up_to_date(game, album)
  true
}

fn put_page(number: Int, page: SavedPage) { locker.put("{page_prefix}{number}", json.encode(page)) }

// The family in storage can't be read, so the one on the page isn't being kept.
pub live is_family_unreadable = locker.unreadable.has(family_key)

pub fn give_up_family(instead: SavedGame) { locker.give_up(family_key, json.encode(instead)) }

// They're left in storage, where they still hold on to their numbers.
live unreadable_pages = locker.unreadable.filter_map(page_number).sorted()

// The unreadable pages that the player has yet to say "Oh well" to.
pub live unexcused_pages = {
  excused = json.try_decode<List<Int>>(locker.get(excused_key) else "[]") else []
  @unreadable_pages.filter(number => not excused.has(number))
}

pub fn excuse_pages() { locker.put(excused_key, json.encode(@unreadable_pages)) }
