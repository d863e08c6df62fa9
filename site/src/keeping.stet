// Keeps storage in step with the game that this tab is playing.
import router
import ./bookshelf
import ./coming_back
import ./game
import ./stored

// The browser has refused to store something.
pub var is_behind = false

// Takes in what others have stored, and then stores what this tab has. The game comes back from
// that if there was any news, or if the family is only now arriving in this tab.
pub fn sync(is_arriving: Bool = false) {
  has_news = stored.take_in()
  @is_behind = not stored.write()
  if has_news or is_arriving { coming_back.come_back() }
}

// The other tab's last write may land after this one has arrived, as may what a crash had taken.
pub fn catch_up() {
  if coming_back.whereabouts == :here and stored.take_in() { coming_back.come_back() }
}

task keep_each_change {
  run while coming_back.whereabouts == :here
  restart on game.saved, bookshelf.book

  if stored.put_changes(game.saved, bookshelf.book) { sync() }
}

pub fn excuse_unreadable_pages() {
  stored.excuse_pages()
  sync()
}

pub fn keep_this_one_instead() {
  stored.give_up_family(game.saved)
  sync()
}

task try_again {
  run while @is_behind

  loop {
    await sleep(1s)
    sync()
  }
}

task guard_what_isnt_kept {
  run while @is_behind

  await router.ask_before_leaving("Leave, and lose what hasn't been kept?")
}

// What isn't kept is now another tab's job.
pub fn stop_trying() { @is_behind = false }
