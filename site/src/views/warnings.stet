// What the page says when the browser isn't keeping the game as it should, or the family is away.
import ../keeping
import ../words
import ./lettering { Lettering }

pub view NotKept() {
  if keeping.is_behind {
    <p class="warning-bar" role="alert">
      "The game isn't being kept, as this browser's storage is full or switched off."
    </p>
  }
}

pub view Unreadable() {
  if keeping.has_lost_family or not keeping.lost_pages.is_empty() {
    <div class="warning-bar">
      <div role="alert">
        if keeping.has_lost_family {
          <p>"The family that was kept couldn't be read, so here's a new one."</p>
        }
        if not keeping.lost_pages.is_empty() { <p>{words.unreadable(keeping.lost_pages)}</p> }
      </div>
      <button on.click={keeping.accept_the_loss()}>"Oh well"</button>
    </div>
  }
}

pub view Elsewhere() {
  <Away>
    <p role="alert">"The family is in another tab"</p>
    <button class="go" on.click={keeping.bring_them_here()}>"Bring them here"</button>
  </Away>
}

pub view OnTheirWay() {
  <Away><p role="status">"The family is on its way…"</p></Away>
}

view Away(children: view()) {
  <header><h1><Lettering text="Nobody Touch the Goat"/></h1></header>
  <section class="away">children()</section>
}
