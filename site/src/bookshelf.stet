// The album that's on the page, and where it's open.
import locale
import time
import ./home
import ./rules/album { Album, AlbumPage, Sitting }
import ./rules/life { Life }

pub var book = Album(Map())
pub var is_open = false

// The number of the page that's showing.
pub var turned_to: Int? = none

// Reliving a long diary takes a moment, so these pages' families are at hand.
var developed = Map<Int, Life>()

pub live shown_family = @turned_to.map(number => @developed[number].family)

// Returns the new page's number.
pub fn add_page(sitting: Sitting) -> Int {
  now = Clock.now()
  number = @book.add(AlbumPage { date: locale.local_date(now) else time.date(now), sitting })
  @developed[number] = home.life
  number
}

pub fn add_markings(number: Int) { @book.add_markings(number) }

pub fn open() {
  @is_open = true
  if @book.newest_first().first() is some(number) { turn_to(number) }
}

pub fn turn_to(number: Int) {
  if not @developed.has(number) { @developed = @book.develop(number, home.arrivals) }
  @turned_to = number
}

// The album falls open at the page before, or else at the oldest.
pub fn throw_out(number: Int) {
  @book.throw_out(number)
  _ = @developed.swap_remove(number)
  @turned_to = none
  numbers = @book.newest_first()
  if (numbers.first_where(other => other < number) else numbers.last()) is some(next) {
    turn_to(next)
  }
}

pub fn close() {
  @is_open = false
  @turned_to = none
}

pub fn put_back(kept: Album) {
  close()
  @book = kept
  @developed.clear()
}
