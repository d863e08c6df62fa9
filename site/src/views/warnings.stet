// What the page says when the browser isn't keeping the game as it should, or the family is away.
import ../keeping
import ../other_tabs
import ../stored
import ../words
import ./asking { AskingButton }
import ./lettering { Lettering }

pub view NotKept() {
  if keeping.is_behind {
    <p class="warning-bar" role="alert">
      "The game isn't being kept, as this browser's storage is full or switched off."
    </p>
  }
}

pub view UnreadableFamily() {
  if stored.is_family_unreadable {
    <div class="warning-bar">
      <div role="alert"><p>"The kept family can't be read, so this one isn't being kept."</p></div>
      <AskingButton request={:replace_kept_family}>"Keep this one instead"</AskingButton>
    </div>
  }
}

pub view UnreadablePages() {
  if not stored.unexcused_pages.is_empty() {
    <div class="warning-bar">
      <div role="alert"><p>{words.unreadable(stored.unexcused_pages)}</p></div>
      <button on.click={keeping.excuse_unreadable_pages()}>"Oh well"</button>
    </div>
  }
}

pub view Elsewhere() {
  <Away>
    <p role="alert">"The family is in another tab"</p>
    <button class="go" on.click={other_tabs.bring_them_here()}>"Bring them here"</button>
  </Away>
}

pub view OnTheirWay() {
  <Away><p role="status">"The family is on its way…"</p></Away>
}

view Away(children: view()) {
  <header><h1><Lettering text="Nobody Touch the Goat"/></h1></header>
  <section class="away">children()</section>
}
