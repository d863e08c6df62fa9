// The family, lined up for their portrait, and a card under each with what they have on.
import ../game
import ../rules/cast { Animal, Garment }
import ../rules/pose { stage_height, stage_width }
import ./backdrop { Backdrop }
import ./cloth { Thumbnail }
import ./flying_hats { FlyingHats }
import ./lettering { Lettering }
import ./performer { Performer, Speech, back_to_front }

pub view Stage() {
  live order = back_to_front(game.playing)

  <section class="stage" aria-label="The family">
    <div class="frame">
      <svg
        id="stage"
        viewBox="0 0 {stage_width} {stage_height}"
        role="img"
        aria-label="Five animals in a row"
      >
        <Backdrop/>
        for animal in @order { <Sitter animal={animal}/> }
        <FlyingHats family={game.family} playing={game.playing}/>
      </svg>
      if game.playing is some(playing) { <Speech playing={playing}/> }
    </div>
    <div class="cards">
      for animal in Animal.all { <Card animal={animal}/> }
    </div>
  </section>
}

view Sitter(animal: Animal) {
  live figure = game.family.figure(animal)

  <g
    class="sitter"
    class.fidgeting={not (game.playing?.act.involves(animal) else false)}
    style.--beat="{Int(animal) * -900}ms"
    on.click={game.touch(animal)}
    on.dragover.prevent={}
    on.drop.prevent={game.dress(animal)}
  >
    <Performer
      figure={@figure}
      playing={game.playing}
      resting_mood={if game.poked == animal { :startled } else { :calm }}
    />
  </g>
}

view Card(animal: Animal) {
  live outfit = game.family.outfit(animal)

  <div class="name-card" role="group" aria-label={animal.title} tabindex="-1">
    <button
      class="name"
      aria-label="Poke {animal.title}"
      data-tip="Poke"
      on.click={game.poke(animal)}
    >
      <Lettering text={animal.title}/>
    </button>
    <div class="outfit">
      for garment in @outfit { <Worn garment={garment}/> }
      if @outfit.is_empty() { <small>{animal.about}</small> }
    </div>
  </div>
}

view Worn(garment: Garment) {
  live layer = game.family.layer(:garment(garment))
  live label = "Take off the {garment.title}"

  <button
    class.wet={@layer.is_wet()}
    aria-label={@label}
    data-tip={@label}
    on.click={game.pick_up(garment)}
  >
    <Thumbnail layer={@layer}/>
  </button>
}
