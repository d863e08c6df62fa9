// Where a garment is tied and dunked.
import ../game
import ../geometry/pen
import ../geometry/plane { Point }
import ../home
import ../patterns/patterns { flat_size }
import ../rules/bundle { Bundle, Depth, Tool }
import ../rules/cast { Animal }
import ../rules/layer { Layer }
import ../words
import ./cloth { Flat }
import ./doll { Mugshot }
import ./vat { Vat, TieOn }

// The picture has this much room to the left of the garment's square, and above it.
const margin = Point(30.0, 8.0)
const picture_width = 300.0

// An arrow key moves the aim this far, which is little enough to come within reach of any tie.
const key_step = 8.0

var tool = Tool.star
var depth = Depth.whole

// Where the keyboard ties the cloth.
var aim = Point(flat_size, flat_size) / 2.0

// The dye takes at once, but the garment is drawn as it was until it has sunk out of sight.
var sinking: Layer? = none

live layer = game.held.map(held => home.family.layer(:garment(held.garment)))

action dunk(how_deep: Depth) {
  restart if running

  @sinking = @layer
  @depth = how_deep
  game.dunk(how_deep)
  await sleep(350ms)
  @sinking = none
}

fn tie_at(event: PointerEvent) {
  game.toggle_tie(@tool, Point(event.x, event.y) * (picture_width / event.width) - margin)
}

fn move_aim(across: F64, down: F64) {
  to = @aim + Point(across, down) * key_step
  @aim = Point(to.x.clamp(0.0, flat_size), to.y.clamp(0.0, flat_size))
}

pub view Bench() {
  live is_empty = game.held is none

  <section class="bench" aria-label="The vat">
    <Tools/>
    <svg
      id="vat"
      viewBox="{-margin.x} {-margin.y} {picture_width} 336"
      role="button"
      aria-label="The cloth. The arrow keys aim, and Enter ties or unties."
      tabindex="0"
      on.click={tie_at(event)}
      on.keydown.left.prevent={move_aim(-1.0, 0.0)}
      on.keydown.right.prevent={move_aim(1.0, 0.0)}
      on.keydown.up.prevent={move_aim(0.0, -1.0)}
      on.keydown.down.prevent={move_aim(0.0, 1.0)}
      on.keydown.enter={game.toggle_tie(@tool, @aim)}
      on.keydown.space.prevent={game.toggle_tie(@tool, @aim)}
    >
      <Vat>
        if game.held is some(held) and @layer is some(layer) {
          <Hanging key={held.garment} held={held} layer={layer}/>
        } else {
          <text x="120" y="120" text-anchor="middle">"Pick something to wear."</text>
        }
      </Vat>
      <g class="aim">
        <path d="M{@aim.x} {@aim.y} m-9 0 h18 m-9 -9 v18"/>
        <text x="120" y="267" text-anchor="middle">"Arrows aim, Enter ties"</text>
      </g>
    </svg>
    <p class="condition">
      if @layer is some(layer) { {words.condition(layer)} }
    </p>
    <div class="buttons">
      <button class="go" disabled={@is_empty} on.click={dunk(:whole)}>"Dunk it!"</button>
      <button disabled={@is_empty} on.click={dunk(:half)}>"Dip half"</button>
    </div>
    <div class="wearers" role="group" aria-label="Put it on">
      <span>"Then put it on…"</span>
      for animal in Animal.all { <Wearer animal={animal}/> }
    </div>
  </section>
}

view Wearer(animal: Animal) {
  live fur = home.family.layer(:fur(animal))

  <button
    aria-label="Put it on {animal.title}"
    disabled={game.held is none}
    on.click={game.dress(animal)}
  >
    <Mugshot fur={@fur}/>
  </button>
}

view Tools() {
  <div class="tools" role="group" aria-label="Ties">
    for choice in Tool.all {
      <button
        aria-label={choice.title}
        data-tip={choice.title}
        aria-pressed={@tool == choice}
        on.click={@tool = choice}
      >
        <svg viewBox="-26 -26 52 52" aria-hidden="true">
          <path d={pen.loops_svg(choice.resist())} fill="currentColor" fill-rule="evenodd"/>
        </svg>
      </button>
    }
  </div>
  <div class="tying">
    <span>"Touch the cloth to tie it, or"</span>
    <button disabled={game.held is none} on.click={game.tie_all_over(@tool)}>"All over"</button>
    <button disabled={game.held?.ties.is_empty() else true} on.click={game.untie()}>"Untie"</button>
  </div>
}

view Hanging(held: Bundle, layer: Layer) {
  live is_sinking = @sinking?.thing == layer.thing
  live shown = if @is_sinking { @sinking else layer } else { layer }
  live zoom = held.zoom()

  <g class="hanging depth-{@depth.name}" class.sinking={@is_sinking}>
    <Flat layer={@shown}/>
    for i, tie in held.ties key i { <TieOn tie={tie} zoom={@zoom}/> }
  </g>
}
