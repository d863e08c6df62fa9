// Plays back the contact that made a mark, with everyone dressed as they were then.
import widgets/dialog
import ../game
import ../geometry/sheet { Part }
import ../patterns/patterns
import ../rules/director { Playing, contact_time, end_time }
import ../rules/mark { Mark }
import ../rules/figure { Figure }
import ../rules/grudges { Grudge, direction }
import ../rules/layer { Layer }
import ../rules/pose { Pose, at_rest, stage_height }
import ../words
import ./cloth { Cloth, Flat, Thumbnail }
import ./doll { Doll }
import ./face { Face }
import ./lettering { Lettering }
import ./performer { Performer }

const width = 760.0

// A copy of the layer that has this mark on it, if it's the one that was marked.
fn marked(take layer: Layer, mark: Mark) -> Layer {
  if layer.thing == mark.print.onto {
    layer.dye(mark.print.shape, :mark(mark.number, mark.print.side))
  }

  layer
}

pub view Replay(mark: Mark) {
  var seconds = 0.0
  live has_met = @seconds >= contact_time
  live figures = mark.scene.figures.map(figure => {
    if @has_met {
      Figure { ..figure, layers: figure.layers.map(layer => marked(layer, mark)) }
    } else {
      figure
    }
  })

  task play {
    run while @seconds < end_time

    var last_frame = await Window.next_frame()
    loop {
      now = await Window.next_frame()
      @seconds += (now - last_frame) / 1000.0
      last_frame = now
    }
  }

  fn step(by: Int) {
    game.step_replay(by)
    @seconds = 0.0
  }

  <dialog.Dialog class="replay" aria-label="Who did it?" on.close={game.end_replay()}>
    <h2><Lettering text="Who did it?"/></h2>
    <p class="story">{words.story(mark)}</p>
    <svg
      key={mark.number}
      id="replay"
      viewBox="{-width / 2.0} 20 {width} {stage_height - 20.0}"
      role="img"
      aria-label="The replay"
    >
      if mark.scene.deed is :antic(grudge) {
        <Collision grudge={grudge} figures={@figures} seconds={@seconds}/>
      } else if mark.scene.deed == :coat_shut {
        <Doll
          figure={Figure { ..@figures[0], is_open: not @has_met }}
          pose={Pose {}}
          detail={:plain}
        />
      } else {
        <Layering mark={mark} figure={@figures[0]} seconds={@seconds}/>
      }
    </svg>
    if game.replaying is some(now) and now.marks.size > 1 {
      <div class="steps">
        <button on.click={step(-1)}>"Previous"</button>
        <span role="status">"{now.at + 1} of {now.marks.size}"</span>
        <button on.click={step(1)}>"Next"</button>
      </div>
    }
    <div class="below">
      <Evidence mark={mark}/>
      <button on.click={@seconds = 0.0}>"Again!"</button>
      <button class="sunny" autofocus on.click={game.end_replay()}>"I knew it"</button>
    </div>
  </dialog.Dialog>
}

view Collision(grudge: Grudge, figures: [Figure], seconds: F64) {
  live middle = at_rest(grudge.target).x - 110.0 * F64(direction(grudge.actor, grudge.target))

  <g transform="translate({-@middle} 0)">
    for figure in figures key figure.animal {
      <Performer
        figure={figure}
        playing={Playing { act: :antic(grudge), seconds }}
        detail={:plain}
      />
    }
  </g>
}

// Two layers of one outfit come together, and then the outer one is drawn aside to show the damage.
view Layering(mark: Mark, figure: Figure, seconds: F64) {
  live seam = figure.layers.find_last_where(
    layer => [mark.print.from, mark.print.onto].has(layer.thing)
  ) else panic("a mark's layers aren't in its scene")
  live apart = 1.0 - director.closeness(seconds)
  live has_met = seconds >= contact_time
  live arriving = match mark.scene.deed {
    :blown_on(_, sneezer) => Pose {
      x: -300.0 * @apart * F64(direction(sneezer, figure.animal)),
      hop: 50.0 * @apart,
    }
    :pulled_out(_) | :put_back(_) => Pose {}
    else => Pose { hop: 330.0 * @apart }
  }

  live outer_pose = if @has_met { Pose { x: 240.0 * @apart } } else { @arriving }
  live stack = {
    var posed = List.filled_by(
      figure.layers.size,
      at => (figure.layers[at], if at < @seam { Pose {} } else { @outer_pose }),
    )
    if mark.scene.pulled is some(pulled) and not @has_met {
      posed.insert(pulled.seam, (pulled.layer, Pose { x: -500.0 * (1.0 - @apart) }))
    }

    if mark.scene.deed is :put_back(garment) and not @has_met {
      for edit entry in posed {
        if entry.0.thing == :garment(garment) { entry.1 = Pose { x: -500.0 * @apart } }
      }
    }

    posed
  }

  // As on the stage, every layer of the trunk is behind the head and the arms.
  for part in Part.all {
    for (layer, pose) in @stack key layer.thing.name() {
      <g transform={pose.place(figure.animal, part).svg()} data-part={part.name}>
        <Cloth layer={layer} part={part} detail={:plain}/>
        if part == :head and layer.thing is :fur(_) {
          <Face mood={if @has_met { :startled } else { :calm }} gaze={0.0}/>
        }
      </g>
    }
  }
}

// The wet cloth, and next to it the mark with nothing else in the way.
view Evidence(mark: Mark) {
  live culprit = mark.scene.figures
    .flat_map(figure => figure.layers)
    .first_where(layer => layer.thing == mark.print.from)
  live is_from_lining = mark.print.side == :outside
    and mark.scene.figures.any(
      figure => figure.has(mark.print.from) and figure.has(mark.print.onto)
    )
  live victim = marked(patterns.cut_out(mark.print.onto), mark)

  <div class="evidence">
    if @culprit is some(culprit) {
      <Thumbnail>
        <Flat layer={culprit} side={if @is_from_lining { :lining } else { :outside }}/>
      </Thumbnail>
    }
    <span aria-hidden="true">"→"</span>
    <Thumbnail><Flat layer={@victim} side={mark.print.side}/></Thumbnail>
  </div>
}
