// A dressing-up game in which the clothes are wet with indigo.
import icons { Icon }
import router
import widgets/dialog
import widgets/toasts
import widgets/tooltips
import ./game
import ./home
import ./rules/family { Family }
import ./rules/mark { Mark }
import ./views/bench { Bench }
import ./views/dares { Dares }
import ./views/discoveries { Keepsake, Markings, MarksInSight }
import ./views/doll { OpenCoatClip }
import ./views/lettering { Lettering }
import ./views/portrait { Unveiling }
import ./views/replay { Replay }
import ./views/stage { Stage }
import ./views/wardrobe { Wardrobe }

// While the page is open, the only way to lose any blue is to say yes to "Start afresh".
claim before home.fetch_fresh_family() { dialog.confirm returned true }
claim never uses home.fetch_fresh_family except [game.start_afresh]

// Every mark is made by `stamp`, whose callers have to prove that its scene is really happening.
claim never uses Mark.new except [Family.stamp]

// Nothing is stored, so leaving the page loses it all.
task guard_work {
  run while game.has_work

  await router.ask_before_leaving("Leave, and lose the family's markings?")
}

view Page() {
  live replayed = game.replaying.map(now => home.family.marks[now.marks[now.at]])

  <main class="light" class.frozen={game.is_frozen} on.mount={game.watch_for_the_player()}>
    <header>
      <h1><Lettering text="Nobody Touch the Goat"/></h1>
      if game.phase is not :undressed(_) {
        <MarksInSight/>
        <Camera/>
        <Dares/>
      }
    </header>
    <Stage/>
    if game.phase is :undressed(portrait) {
      <Markings/>
      <Keepsake portrait={portrait}/>
    } else {
      <Wardrobe/>
      <Bench/>
    }
    if game.phase is :admiring(portrait) { <Unveiling portrait={portrait}/> }
    if @replayed is some(mark) { <Replay mark={mark}/> }
    <OpenCoatClip/>
    <dialog.ConfirmDialog/>
    <toasts.ToastList/>
    <tooltips.Tooltips/>
  </main>
}

view Camera() {
  <button
    aria-pressed={game.is_frozen}
    data-tip="Nobody moves and nothing dries"
    on.click={game.toggle_freeze()}
  >
    <Icon name={icons.snowflake}/>"Freeze!"
  </button>
  <button class="sunny" on.click={game.take_portrait()}>
    <Icon name={icons.camera}/>"Take the portrait"
  </button>
}
