// The album that's on the page, and where it's open.
import locale
import time
import ./home
import ./reliving { Pace }
import ./rules/album { Album, AlbumPage, Sitting }
import ./rules/family { Family }
import ./rules/life { Life }
import ./stored

pub var book = Album(Map())
pub var is_open = false

// The number of the page that's showing.
pub var turned_to: Int? = none

// Reliving a long diary takes a moment, so these pages' families are at hand.
var relived = Map<Int, Life>()

// This is none while that page's pictures are on their way.
pub var shown_family: Family? = none

// Returns the new page's number.
pub fn add_page(sitting: Sitting) -> Int {
  now = Clock.now()
  page = AlbumPage { date: locale.local_date(now) else time.date(now), sitting }
  number = @book.add(page, taken: stored.highest_page())
  @relived[number] = home.life
  number
}

pub fn add_markings(number: Int) { @book.add_markings(number) }

pub fn open() {
  @is_open = true
  if @book.newest_first().first() is some(number) { turn_to(number) }
}

pub action turn_to(number: Int) {
  restart if running

  @turned_to = number
  @shown_family = none
  if not @relived.has(number) {
    @relived.clear()
    var pace = Pace(), life = copy home.arrivals
    for (page, diary) in @book.leading_up_to(number) {
      life = await pace.relive(life, diary)
      @relived[page] = life
    }
  }

  family = @relived[number].family
  await reliving.pause_before_drawing(family)
  @shown_family = family
}

fn turn_away() {
  turn_to.stop()
  @turned_to = none
  @shown_family = none
}

// The album falls open at the page before, or else at the oldest.
pub fn throw_out(number: Int) {
  @book.throw_out(number)
  _ = @relived.swap_remove(number)
  turn_away()
  numbers = @book.newest_first()
  if (numbers.first_where(other => other < number) else numbers.last()) is some(next) {
    turn_to(next)
  }
}

pub fn close() {
  @is_open = false
  turn_away()
}

pub fn put_back(kept: Album) {
  close()
  @book = kept
  @relived.clear()
}
