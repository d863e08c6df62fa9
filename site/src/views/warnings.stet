// What the page says when the browser isn't keeping the game as it should.
import ../keeping

pub view NotKept() {
  if keeping.is_behind {
    <p class="warning-bar" role="alert">
      "The game isn't being kept, as this browser's storage is full or switched off."
    </p>
  }
}
