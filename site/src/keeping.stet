// Keeps the game in the browser, and brings it back.
import json
import router
import ./game
import ./locker
import ./rules/saved { SavedGame }

const family_key = "family"

// How many times the game has been brought back in this tab. Nothing is played before the first.
pub var comings = 0

// The game as it was last put in the locker, or taken from it.
var kept: SavedGame? = none

// The browser has refused to store something.
pub var is_behind = false

// What was stored couldn't be read, and the player has yet to take that in.
pub var has_lost_family = false

task open_the_page {
  locker.take_in()
  come_back()
}

fn come_back() {
  left = stored_game()
  @has_lost_family = left is none and locker.get(family_key) is not none
  game.go_on_from(left else SavedGame.at_first())
  @kept = game.saved
  @comings += 1
}

fn stored_game() -> SavedGame? { json.try_decode<SavedGame>(try locker.get(family_key)) }

pub fn accept_the_loss() { @has_lost_family = false }

task keep_each_change {
  run while @comings > 0
  restart on game.saved

  if game.saved == @kept { return }
  @kept = game.saved
  locker.put(family_key, json.encode(game.saved))
  write()
}

fn write() { @is_behind = not locker.write() }

task try_again {
  run while @is_behind

  loop {
    await sleep(1s)
    write()
  }
}

task guard_what_isnt_kept {
  run while @is_behind

  await router.ask_before_leaving("Leave, and lose what hasn't been kept?")
}
