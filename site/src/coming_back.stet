// Where the family is, and how the stored game comes back to this tab.
import ./bookshelf
import ./game
import ./home
import ./reliving { Pace }
import ./rules/diary { Diary }
import ./rules/saved { SavedGame }
import ./stored

pub type Whereabouts = on_their_way | here | in_another_tab

pub var whereabouts = Whereabouts.on_their_way

// How many times the game has been brought back in this tab.
pub var comings = 0

pub fn wait_for_them() {
  game.stop()
  @whereabouts = :on_their_way
}

pub fn let_them_go() {
  come_back.stop()
  game.stop()
  @whereabouts = :in_another_tab
}

pub action come_back() {
  restart if running

  wait_for_them()
  loop {
    var pace = Pace()
    left = stored.read_game() else SavedGame.at_first()
    sat = await pace.relive(copy home.arrivals, left.phase.sitting()?.diary else Diary())
    life = await pace.relive(sat, left.diary)
    await reliving.pause_before_drawing(life.family)

    // Something newer may have been stored meanwhile.
    if stored.take_in() { continue }
    game.go_on_from(left, life, sat.family)
    bookshelf.put_back(stored.read_album())
    break
  }

  stored.note_up_to_date(game.saved, bookshelf.book)
  @whereabouts = :here
  @comings += 1
}
