// A dressing-up game in which the clothes are wet with indigo.
import icons { Icon }
import storage
import widgets/dialog
import widgets/toasts
import widgets/tooltips
import ./bookshelf
import ./coming_back
import ./game
import ./home
import ./keeping
import ./locker
import ./rules/album as album_rules { Album }
import ./rules/family { Family }
import ./rules/mark { Mark }
import ./views/album { AlbumButton, OpenAlbum }
import ./views/bench { Bench }
import ./views/dares { Dares, Notices }
import ./views/doll { OpenCoatClip }
import ./views/lettering { Lettering }
import ./views/marks_in_sight { MarksInSight }
import ./views/portrait { Unveiling }
import ./views/replay { Replay }
import ./views/stage { Stage }
import ./views/undressed { Findings, Keepsake }
import ./views/wardrobe { Wardrobe }
import ./views/warnings { Elsewhere, NotKept, OnTheirWay, UnreadableFamily, UnreadablePages }
import ./words

// While the page is open, the only way to lose any blue is to say yes to "Start afresh".
// Nothing else replaces the family, but coming back to the one that's kept.
claim before home.fetch_fresh_family() { dialog.confirm returned true }
claim never uses home.fetch_fresh_family except [game.start_afresh]
claim never uses home.welcome_back except [coming_back.come_back]

// A page leaves the album only after a yes to "Throw it out", and nothing else replaces the album.
claim before Album.throw_out(_, _) { dialog.confirm returned true }
claim never uses bookshelf.put_back except [coming_back.come_back]

// Only the locker stores anything, and not before it has looked for what others have stored.
claim never uses Storage.set except [locker.write]
claim before locker.write(_) { locker.take_in called }

// What can't be read is given up only after a yes to "Keep this one instead".
claim before locker.give_up(_, _) { dialog.confirm returned true }

// Every mark is made by `stamp`, whose callers have to prove that its scene is really happening.
claim never uses Mark.new except [Family.stamp]

view Page() {
  live outside_writes = storage.watch("", on.outside_change: keeping.catch_up())

  <main class="light" class.frozen={game.is_frozen} on.mount={game.watch_for_the_player()}>
    // Each time that the game comes back, its lists and its questions are closed.
    match coming_back.whereabouts {
      :here => <Studio key={coming_back.comings}/>
      :on_their_way => <OnTheirWay/>
      :in_another_tab => <Elsewhere/>
    }
    <OpenCoatClip/>
    <dialog.ConfirmDialog/>
    <toasts.ToastList/>
    <tooltips.Tooltips/>
  </main>
}

view Studio() {
  // While the album is open, the marks that can be touched are those of its page.
  live replayed = game.replaying.map(now => {
    (bookshelf.shown_family else home.family).marks[now.marks[now.at]]
  })

  <header>
    <h1><Lettering text="Nobody Touch the Goat"/></h1>
    <AlbumButton/>
    if game.phase is not :undressed(_) {
      <MarksInSight/>
      <Oops/>
      <Freeze/>
      <Camera/>
      <Dares/>
    }
    <NotKept/>
    <UnreadableFamily/>
    <UnreadablePages/>
  </header>
  <Stage/>
  if game.phase is :undressed(portrait) {
    <Findings/>
    <Keepsake portrait={portrait}/>
  } else {
    <Wardrobe/>
    <Bench/>
  }
  if game.phase is :admiring(portrait) { <Unveiling portrait={portrait}/> }
  if bookshelf.is_open { <OpenAlbum/> }
  if @replayed is some(mark) { <Replay mark={mark}/> }
  <Notices/>
}

view Oops() {
  <button
    disabled={game.latest_change is none}
    data-tip={game.latest_change.map(change => words.taking_back(change))}
    on.click={game.take_back()}
  >
    <Icon name={icons.undo_2}/>"Oops!"
  </button>
}

view Freeze() {
  <button
    aria-pressed={game.is_frozen}
    data-tip="Nobody moves and nothing dries"
    on.click={game.toggle_freeze()}
  >
    <Icon name={icons.snowflake}/>"Freeze!"
  </button>
}

view Camera() {
  <button class="sunny" on.click={game.take_portrait()}>
    <Icon name={icons.camera}/>"Take the portrait"
  </button>
}
