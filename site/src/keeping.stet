// Keeps the game in the browser, brings it back, and sees that only one tab plays it.
import browser
import json { Json }
import router
import ./bookshelf
import ./game
import ./home
import ./locker
import ./reliving { Pace }
import ./rules/album { Album, AlbumPage }
import ./rules/diary { Diary }
import ./rules/saved { SavedGame, SavedPage }
import ./rules/slot { Slip }

const family_key = "family"
const page_prefix = "page/"

// This has the numbers of the unreadable pages that the player already knows of.
const excused_key = "excused"

pub type Whereabouts = on_their_way | here | in_another_tab

pub var whereabouts = Whereabouts.on_their_way

// How many times the game has been brought back in this tab.
pub var comings = 0

// The game and the album as they were last put in the locker, or taken from it.
var kept: SavedGame? = none
var kept_album = Album(Map())

// The browser has refused to store something.
pub var is_behind = false

// The family in storage can't be read, so the one on the page isn't being kept.
pub live is_family_unreadable = locker.unreadable.has(family_key)

// They're left in storage, where they still hold on to their numbers.
live unreadable_pages = locker.unreadable.filter_map(page_number).sorted()

// The unreadable pages that the player has yet to take in.
pub live lost_pages = {
  excused = json.try_decode<List<Int>>(locker.get(excused_key) else "[]") else []
  @unreadable_pages.filter(number => not excused.has(number))
}

// Tabs talk directly, since storage may be refusing them. One that stops hands over what isn't
// kept.
type Message = taking_over | handing_over(Map<Text, Slip>)
Message is Json

var other_tabs: BroadcastChannel? = none

task open_the_page {
  channel = BroadcastChannel("the family")
  channel.on_message(
    event => hear(json.try_decode<Message>(event.data?.as_text() else "") else return)
  )
  @other_tabs = channel
  bring_them_here()
  await until false
}

fn tell(message: Message) {
  if @other_tabs is some(channel) { channel.post_message(json.encode(message)) }
}

fn hear(message: Message) {
  if @whereabouts == :in_another_tab { return }
  match message {
    :taking_over => {
      bring_them_here.stop()
      come_back.stop()
      game.stop()
      @whereabouts = :in_another_tab
      @is_behind = false
      if not locker.unkept().is_empty() { tell(:handing_over(locker.unkept())) }
    }
    :handing_over(unkept) => {
      locker.adopt(unkept, is_readable)
      if not bring_them_here.running { arrive() }
    }
  }
}

pub action bring_them_here() {
  skip if running

  @whereabouts = :on_their_way
  tell(:taking_over)

  // What this tab couldn't store is the newest only if no other tab has gone on from it.
  if not locker.unkept().is_empty() { await sleep(500ms) }
  arrive()
}

fn arrive() {
  _ = take_in()
  @is_behind = not locker.write(family_key)
  come_back()
}

fn take_in() -> Bool { locker.take_in(is_readable) }

fn is_readable(key: Str, text: Str) -> Bool {
  if key == family_key { return json.try_decode<SavedGame>(text) is not none }

  // If the excuses are spoiled, there are none.
  key == excused_key or json.try_decode<SavedPage>(text) is not none
}

// The other tab's last write may land after this one has arrived, as may what a crash had taken.
pub fn catch_up() {
  if @whereabouts == :here and take_in() { come_back() }
}

action come_back() {
  restart if running

  game.stop()
  @whereabouts = :on_their_way
  loop {
    var pace = Pace()
    left = stored_game() else SavedGame.at_first()
    sat = await pace.relive(copy home.arrivals, left.phase.sitting()?.diary else Diary())
    life = await pace.relive(sat, left.diary)
    await reliving.pause_before_drawing(life.family)

    // Something newer may have been stored meanwhile.
    if take_in() { continue }
    game.go_on_from(left, life, sat.family)
    bookshelf.put_back(stored_album())
    break
  }

  @kept = game.saved
  @kept_album = bookshelf.book
  @whereabouts = :here
  @comings += 1
}

fn stored_game() -> SavedGame? { json.try_decode<SavedGame>(try locker.get(family_key)) }

fn page_number(key: Str) -> Int? { key.strip_prefix(page_prefix)?.parse_digits(10) }

fn stored_album() -> Album {
  var used = Map<Int, AlbumPage?>()
  for key in locker.keys() {
    number = page_number(key) else continue
    used[number] = if stored_page(key) is some(:kept(page)) { page } else { none }
  }

  Album(used)
}

fn stored_page(key: Str) -> SavedPage? { json.try_decode<SavedPage>(try locker.get(key)) }

pub fn highest_page() -> Int { locker.keys_in_use().filter_map(page_number).max() else 0 }

pub fn excuse_lost_pages() {
  locker.put(excused_key, json.encode(@unreadable_pages))
  write()
}

pub fn keep_this_one_instead() {
  locker.give_up(family_key, json.encode(game.saved))
  write()
}

task keep_each_change {
  run while @whereabouts == :here
  restart on game.saved, bookshelf.book

  if game.saved == @kept and bookshelf.book == @kept_album { return }
  for number, page in bookshelf.book.pages {
    if @kept_album.pages.get(number) != page { put_page(number, :kept(page)) }
  }

  for number, _ in @kept_album.pages {
    if not bookshelf.book.pages.has(number) { put_page(number, :thrown_out) }
  }

  locker.put(family_key, json.encode(game.saved))
  @kept = game.saved
  @kept_album = bookshelf.book
  write()
}

fn put_page(number: Int, page: SavedPage) { locker.put("{page_prefix}{number}", json.encode(page)) }

// The family goes last, so that it's never kept with a portrait that the album lacks.
fn write() {
  has_news = take_in()
  @is_behind = not locker.write(family_key)
  if has_news { come_back() }
}

task try_again {
  run while @is_behind

  loop {
    await sleep(1s)
    write()
  }
}

task guard_what_isnt_kept {
  run while @is_behind

  await router.ask_before_leaving("Leave, and lose what hasn't been kept?")
}
