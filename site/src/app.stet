// A dressing-up game in which the clothes are wet with indigo.
import widgets/tooltips
import ./game
import ./rules/cast { Animal }
import ./rules/pose
import ./views/bench { Bench }
import ./views/doll { Doll }
import ./views/lettering { Lettering }
import ./views/wardrobe { Wardrobe }

view Page() {
  <main class="light">
    <header>
      <h1><Lettering text="Nobody Touch the Goat"/></h1>
    </header>
    <svg viewBox="0 0 {pose.stage_width} {pose.stage_height}" role="img" aria-label="The family">
      for animal in Animal.all {
        <Doll figure={game.family.figure(animal)} pose={pose.at_rest(animal)}/>
      }
    </svg>
    <Wardrobe/>
    <Bench/>
    <tooltips.Tooltips/>
  </main>
}
