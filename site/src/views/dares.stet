// The line that suggests what to try next, and the list of all the mischief.
import icons { Icon }
import widgets/dialog
import widgets/toasts
import ../game
import ../home
import ../rules/mischief { Dare }
import ./lettering { Lettering }

const how_to_wake = "They've nodded off. Touch, click or press a key to wake them."

const notice_time = 5s

// Mischief that was done before this appeared has had its notice.
pub view Notices() {
  var cheered = home.dares_done

  // There's room for just one notice, so each waits for the one before it.
  action announce(dare: Dare) {
    queue if running

    toasts.show("Mischief done: {dare.title}!", kind: :success, duration: notice_time)
    await sleep(notice_time)
  }

  task cheer {
    restart on home.dares_done

    for dare in home.dares_done {
      if not @cheered.has(dare) { announce(dare) }
    }

    @cheered = home.dares_done
  }
}

pub view Dares() {
  var is_listing = false
  live hint = mischief.hint(home.family, home.dares_done)

  <div class="dares">
    <p class="hint" role="status">
      if game.is_asleep { {how_to_wake} } else { {@hint} }
    </p>

    // The bar keeps room for both, or it could move a button from under the press that wakes them.
    <p class="room">
      if game.is_asleep { {@hint} } else { {how_to_wake} }
    </p>
    <button on.click={@is_listing = true}>
      "Mischief: {home.dares_done.size} of {Dare.all.size}"
    </button>
  </div>
  if @is_listing {
    <dialog.Dialog aria-label="Mischief" on.close={@is_listing = false}>
      <h2><Lettering text="Mischief"/></h2>
      <ul>
        for dare in Dare.all { <Entry dare={dare} is_done={home.dares_done.has(dare)}/> }
      </ul>
      <button class="sunny" on.click={@is_listing = false}>"Back to the vat"</button>
    </dialog.Dialog>
  }
}

view Entry(dare: Dare, is_done: Bool) {
  <li class.done={is_done}>
    <span class="box" role="img" aria-label={if is_done { "Done" } else { "To do" }}>
      if is_done { <Icon name={icons.check}/> }
    </span>
    <div><strong>{dare.title}</strong><p>{dare.hint}</p></div>
  </li>
}
