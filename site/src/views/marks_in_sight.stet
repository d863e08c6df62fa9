// The "Marks" button and its dialog.
import widgets/dialog
import ../game
import ../home
import ../rules/sight { marks_in_sight }
import ./lettering { Lettering }
import ./mark_list { Stories }

// This reaches the same replays as touching the family does, without a pointer.
pub view MarksInSight() {
  var is_listing = false

  <button on.click={@is_listing = true}>"Marks"</button>
  if @is_listing {
    <InSight on.close={@is_listing = false}/>
  }
}

view InSight(on.close) {
  live marks = marks_in_sight(home.family, game.playing)

  <dialog.Dialog aria-label="Marks in sight" on.close={on.close()}>
    <div class="in-sight">
      <h2><Lettering text="Marks in sight"/></h2>
      if @marks.is_empty() { <p>"None are showing."</p> }
      <Stories marks={@marks}/>
      <button class="sunny" on.click={on.close()}>"Back to the vat"</button>
    </div>
  </dialog.Dialog>
}
