// The family, lined up for their portrait, and a card under each with what they have on.
import ../game
import ../home
import ../rules/cast { Animal, Garment }
import ../rules/figure { Figure }
import ../rules/pose { stage_height, stage_width }
import ./backdrop { Backdrop }
import ./cloth { Thumbnail }
import ./doll { Doll }
import ./face { Mood }
import ./flying_hats { FlyingHats }
import ./lettering { Lettering }
import ./performer { Bare, Performer, Speech, back_to_front, stance }

pub view Stage() {
  live order = back_to_front(game.playing)

  <section class="stage" aria-label="The family">
    <div class="frame">
      <svg
        id="stage"
        viewBox="0 0 {stage_width} {stage_height}"
        role="img"
        aria-label="Five animals in a row"
      >
        <Backdrop/>
        for animal in @order {
          if game.phase is :undressed(portrait) {
            <Undressed dressed={portrait.family.figure(animal)}/>
          } else {
            <Sitter animal={animal}/>
          }
        }
        <FlyingHats family={home.family} playing={game.playing}/>
      </svg>
      if game.playing is some(playing) { <Speech playing={playing}/> }
    </div>
    <div class="cards">
      for animal in Animal.all {
        if game.phase is :undressed(_) {
          <div class="name-card name"><Lettering text={animal.title}/></div>
        } else {
          <Card animal={animal}/>
        }
      }
    </div>
  </section>
}

view Sitter(animal: Animal) {
  live figure = home.family.figure(animal)
  live mood: Mood = if game.is_asleep {
    :asleep
  } else if game.poked == animal {
    :startled
  } else {
    :calm
  }

  <g
    class="sitter"
    role="presentation"
    class.fidgeting={not game.is_asleep and not (game.playing?.act.involves(animal) else false)}
    style.--beat="{Int(animal) * -900}ms"
    on.click={game.touch(animal)}
    on.dragover.prevent={}
    on.drop.prevent={game.dress(animal)}
  >
    <Performer figure={@figure} playing={game.playing} resting_mood={@mood}/>
  </g>
}

// The clothes from the portrait fly off.
view Undressed(dressed: Figure) {
  live animal = dressed.animal
  live bare = home.family.figure(@animal)
  live clothes = Figure { ..dressed, layers: dressed.layers[1..] }

  <g class="sitter fidgeting" style.--beat="{Int(@animal) * -900}ms"><Bare figure={@bare}/></g>
  if game.is_shedding {
    <g class="shed" style.animation-delay="{400 + Int(@animal) * 350}ms">
      <Doll figure={@clothes} pose={stance(@bare)}/>
    </g>
  }
}

view Card(animal: Animal) {
  live outfit = home.family.outfit(animal)

  <div class="name-card" role="group" aria-label={animal.title} tabindex="-1">
    <button
      class="name"
      aria-label="Poke {animal.title}"
      data-tip="Poke"
      on.click={game.poke(animal)}
    >
      <Lettering text={animal.title}/>
    </button>
    <div class="outfit">
      for garment in @outfit { <Worn garment={garment}/> }
      if @outfit.is_empty() { <small>{animal.about}</small> }
    </div>
  </div>
}

view Worn(garment: Garment) {
  live layer = home.family.layer(:garment(garment))
  live label = "Take off the {garment.title}"

  <button
    class.wet={@layer.is_wet()}
    aria-label={@label}
    data-tip={@label}
    on.click={game.pick_up(garment)}
  >
    <Thumbnail><use href="#shelved-{garment.name}"/></Thumbnail>
  </button>
}
