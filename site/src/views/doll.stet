// Draws a dressed animal in a pose.
import ../geometry/pen
import ../geometry/sheet { Part }
import ../patterns/clothes { coat_front }
import ../rules/figure { Figure }
import ../rules/layer { Layer }
import ../rules/pose { Pose }
import ./cloth { Cloth, Detail, Doodle }
import ./face { Face, Mood }

pub view Doll(
  figure: Figure,
  pose: Pose,
  mood: Mood = :calm,
  gaze: F64 = 0.0,
  detail: Detail = :touchable,
) {
  <g class="doll" data-animal={figure.animal.name}>
    for part in Part.all {
      <g transform={pose.place(figure.animal, part).svg()}>
        <g data-part={part.name}>
          for layer in figure.layers key layer.thing.name() {
            is_parted = figure.is_open and part == :trunk and layer.thing.is_coat()
            <g clip-path={if is_parted { "url(#open-coat)" } else { "none" }}>
              <Cloth layer={layer} part={part} detail={detail}/>
            </g>
            if is_parted { <Doodle strokes={open_edges(layer)} width={5.0}/> }
            if part == :head and layer.thing is :fur(_) { <Face mood={mood} gaze={gaze}/> }
          }
        </g>
      </g>
    }
  </g>
}

// The sides of a coat's opening, as far down as the coat goes.
fn open_edges(coat: Layer) -> List<pen.Line> {
  pen.both_sides(coat_front).map(edge => {
    edge.filter(point => Part.trunk.cell_at(point) is some(cell) and coat.cut.fabric.has(cell))
  })
}

// Every doll's open coat is cut by this, so the page draws it once.
pub view OpenCoatClip() {
  live loops = [pen.oval(0.0, 0.0, 400.0, 400.0), pen.symmetric(coat_front)]

  <svg class="sr-only" aria-hidden="true">
    <clipPath id="open-coat"><path d={pen.loops_svg(@loops)} clip-rule="evenodd"/></clipPath>
  </svg>
}

// Just an animal's head, for a button.
pub view Mugshot(fur: Layer) {
  <svg viewBox="-84 -156 168 180" aria-hidden="true">
    <Cloth layer={fur} part={:head} detail={:small}/>
    <Face mood={:calm} gaze={0.0}/>
  </svg>
}
