// The family, lined up for their portrait, and a card under each with what they have on.
import ../game
import ../rules/cast { Animal, Garment }
import ../rules/pose { at_rest, stage_height, stage_width }
import ./backdrop { Backdrop }
import ./cloth { Thumbnail }
import ./doll { Doll }
import ./lettering { Lettering }

pub view Stage() {
  <section class="stage" aria-label="The family">
    <div class="frame">
      <svg
        id="stage"
        viewBox="0 0 {stage_width} {stage_height}"
        role="img"
        aria-label="Five animals in a row"
      >
        <Backdrop/>
        for animal in Animal.all { <Sitter animal={animal}/> }
      </svg>
    </div>
    <div class="cards">
      for animal in Animal.all { <Card animal={animal}/> }
    </div>
  </section>
}

view Sitter(animal: Animal) {
  live figure = game.family.figure(animal)

  <g
    class="sitter"
    on.click={game.dress(animal)}
    on.dragover.prevent={}
    on.drop.prevent={game.dress(animal)}
  >
    <Doll figure={@figure} pose={at_rest(animal)}/>
  </g>
}

view Card(animal: Animal) {
  live outfit = game.family.outfit(animal)

  <div class="name-card" role="group" aria-label={animal.title} tabindex="-1">
    <Lettering text={animal.title}/>
    <div class="outfit">
      for garment in @outfit { <Worn garment={garment}/> }
      if @outfit.is_empty() { <small>{animal.about}</small> }
    </div>
  </div>
}

view Worn(garment: Garment) {
  live layer = game.family.layer(:garment(garment))
  live label = "Take off the {garment.title}"

  <button
    class.wet={@layer.is_wet()}
    aria-label={@label}
    data-tip={@label}
    on.click={game.pick_up(garment)}
  >
    <Thumbnail layer={@layer}/>
  </button>
}
