// Draws a dressed animal in a pose.
import ../geometry/sheet { Part }
import ../rules/figure { Figure }
import ../rules/layer { Layer }
import ../rules/pose { Pose }
import ./cloth { Cloth }
import ./face { Face, Mood }

pub view Doll(figure: Figure, pose: Pose, mood: Mood = :calm, gaze: F64 = 0.0) {
  <g class="doll" data-animal={figure.animal.name}>
    for part in Part.all {
      <g transform={pose.place(figure.animal, part).svg()}>
        <g data-part={part.name}>
          for layer in figure.layers key layer.thing.name() {
            <Cloth layer={layer} part={part}/>
            if part == :head and layer.thing is :fur(_) { <Face mood={mood} gaze={gaze}/> }
          }
        </g>
      </g>
    }
  </g>
}

// Just an animal's head, for a button.
pub view Mugshot(fur: Layer) {
  <svg viewBox="-84 -156 168 180" aria-hidden="true">
    <Cloth layer={fur} part={:head}/>
    <Face mood={:calm} gaze={0.0}/>
  </svg>
}
