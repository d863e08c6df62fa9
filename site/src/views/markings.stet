// The second picture of an album page: everyone undressed, with the marks on their fur all blue.
import ../rules/album { marked_fur }
import ../rules/cast { Animal }
import ../rules/family { Family }
import ../rules/pose { at_rest, stage_height, stage_width }
import ../words
import ./backdrop { Backdrop }
import ./cloth { ink }
import ./performer { Bare }
import ./portrait { Frame, save }

// The captions go under the stage.
const height = stage_height + 84.0

pub view MarkingsPicture(family: Family, id: Literal) {
  live findings = Animal.all.map(animal => {
    "{animal.title}: {words.finding(family.layer(:fur(animal)).percent_dyed())}"
  })

  <Frame id={id} height={height} label="The markings. {@findings.join(", ")}">
    <Backdrop/>
    <rect y={stage_height} width={stage_width} height={height - stage_height} fill="#fffaf0"/>
    for animal in Animal.all { <Marked family={family} animal={animal}/> }
  </Frame>
}

view Marked(family: Family, animal: Animal) {
  live figure = marked_fur(family, animal)
  live x = at_rest(animal).x

  <Bare figure={@figure}/>
  <g font-family="Chalkboard SE, Comic Sans MS, sans-serif" font-weight="700" text-anchor="middle">
    <text x={@x} y={stage_height + 32.0} font-size="28" fill={ink}>{animal.title}</text>
    <text class="finding" x={@x} y={stage_height + 68.0} font-size="33" fill="#2c4aa0">
      {words.finding(@figure.layers[0].percent_dyed())}
    </text>
  </g>
}

pub fn save_markings(id: Str, page: Int) { save(id, height, "family-markings-{page}.svg") }

// The stage's marks may still be green, so this draws the picture out of sight for as long as it
// takes to save it.
pub view SaveMarkings(family: Family, page: Int) {
  var is_saving = false

  fn save_and_put_away() {
    save_markings("markings", page)
    @is_saving = false
  }

  <button on.click={@is_saving = true}>"Save the markings"</button>
  if @is_saving {
    <div hidden on.mount={save_and_put_away()}>
      <MarkingsPicture family={family} id="markings"/>
    </div>
  }
}
