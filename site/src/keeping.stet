// Keeps the game in the browser, brings it back, and sees that only one tab plays it.
import browser
import json { Json }
import router
import ./game
import ./locker { Slip }
import ./rules/saved { SavedGame }

const family_key = "family"

pub type Whereabouts = on_their_way | here | in_another_tab

pub var whereabouts = Whereabouts.on_their_way

// How many times the game has been brought back in this tab.
pub var comings = 0

// The game as it was last put in the locker, or taken from it.
var kept: SavedGame? = none

// The browser has refused to store something.
pub var is_behind = false

// What was stored couldn't be read, and the player has yet to take that in.
pub var has_lost_family = false

// Tabs talk directly, since storage may be refusing them. One that stops hands over what isn't
// kept.
type Message = taking_over | handing_over(Map<Text, Slip>)
Message is Json

var other_tabs: BroadcastChannel? = none

task open_the_page {
  channel = BroadcastChannel("the family")
  channel.on_message(
    event => hear(json.try_decode<Message>(event.data?.as_text() else "") else return)
  )
  @other_tabs = channel
  bring_them_here()
  await until false
}

fn tell(message: Message) {
  if @other_tabs is some(channel) { channel.post_message(json.encode(message)) }
}

fn hear(message: Message) {
  if @whereabouts == :in_another_tab { return }
  match message {
    :taking_over => {
      bring_them_here.stop()
      game.stop()
      @whereabouts = :in_another_tab
      @is_behind = false
      if not locker.unkept().is_empty() { tell(:handing_over(locker.unkept())) }
    }
    :handing_over(unkept) => {
      locker.adopt(unkept)
      if @whereabouts == :here { arrive() }
    }
  }
}

pub action bring_them_here() {
  skip if running

  @whereabouts = :on_their_way
  tell(:taking_over)

  // What this tab couldn't store is the newest only if no other tab has gone on from it.
  if not locker.unkept().is_empty() { await sleep(500ms) }
  arrive()
}

fn arrive() {
  _ = take_in()
  come_back()
  write()
}

fn take_in() -> Bool {
  locker.take_in((_, text) => json.try_decode<SavedGame>(text) is not none)
}

// The other tab's last write may land after this one has arrived, as may what a crash had taken.
pub fn catch_up() {
  if @whereabouts == :here and take_in() { come_back() }
}

fn come_back() {
  left = stored_game()
  @has_lost_family = left is none and locker.get(family_key) is not none
  game.go_on_from(left else SavedGame.at_first())
  @kept = game.saved
  @whereabouts = :here
  @comings += 1
}

fn stored_game() -> SavedGame? { json.try_decode<SavedGame>(try locker.get(family_key)) }

pub fn accept_the_loss() { @has_lost_family = false }

task keep_each_change {
  run while @whereabouts == :here
  restart on game.saved

  if game.saved == @kept { return }
  @kept = game.saved
  locker.put(family_key, json.encode(game.saved))
  write()
}

fn write() {
  @is_behind = not locker.write()
  if not @is_behind { return }

  // It may be that storage has room, but no longer holds what this tab last saw.
  catch_up()
  @is_behind = not locker.write()
}

task try_again {
  run while @is_behind

  loop {
    await sleep(1s)
    write()
  }
}

task guard_what_isnt_kept {
  run while @is_behind

  await router.ask_before_leaving("Leave, and lose what hasn't been kept?")
}
