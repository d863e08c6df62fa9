// A dressing-up game in which the clothes are wet with indigo.
import widgets/tooltips
import ./game
import ./views/bench { Bench }
import ./views/doll { OpenCoatClip }
import ./views/lettering { Lettering }
import ./views/replay { Replay }
import ./views/stage { Stage }
import ./views/wardrobe { Wardrobe }

view Page() {
  live replayed = game.replaying.map(number => game.family.marks[number])

  <main class="light" class.frozen={game.is_frozen}>
    <header>
      <h1><Lettering text="Nobody Touch the Goat"/></h1>
      <button
        aria-pressed={game.is_frozen}
        data-tip="Nobody moves and nothing dries"
        on.click={game.toggle_freeze()}
      >
        "Freeze!"
      </button>
    </header>
    <Stage/>
    <Wardrobe/>
    <Bench/>
    if @replayed is some(mark) { <Replay key={mark.number} mark={mark}/> }
    <OpenCoatClip/>
    <tooltips.Tooltips/>
  </main>
}
