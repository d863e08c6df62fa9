// Draws one part of one layer, with its dye.
import browser
import ../game
import ../geometry/pen { Line }
import ../geometry/sheet { Part }
import ../geometry/tracing
import ../patterns/panel { Panel }
import ../patterns/patterns
import ../rules/indigo
import ../rules/layer { Layer }
import ../rules/shape { Shape }
import ../rules/stain { Side, Stain }
import ./drips { Drips }
import ./face { Face }

pub const ink: Literal = "#26213a"
pub const red: Literal = "#ee5a4f"

// The style sheet keeps blue from lightening other dye, so a stain shows its one coat only
// where there aren't more. Green is painted on top, so that it shows even on the darkest cloth.
table dye_color(seconds_left: Int) -> Literal {
  0     => "#5f8be2"
  1..=3 => "#27a88a"
  4..=8 => "#3dba5c"
  else  => "#86d12f"
}

expect indigo.color(1) == indigo.Rgb { red: 0x5f, green: 0x8b, blue: 0xe2 }

// Each kind of picture is quicker to draw than the one before. One that takes no touches needn't
// have its marks' holes traced. A small one has all its dry stains as one, and doesn't drip.
pub type Detail = touchable | plain | small

pub view Cloth(layer: Layer, part: Part, side: Side = :outside, detail: Detail = :touchable) {
  live thing = layer.thing
  live panel = patterns.panel(@thing, part)
  live stains = layer.stains.filter(stain => stain.is_on(side) and stain.shape.meets(part.whole()))

  <g data-thing={@thing.name()}>
    for i, piece in @panel.behind key i {
      <path d={pen.loops_svg(piece.loops())} fill={piece.color} stroke={ink} stroke-width="5"/>
    }
    for i, piece in @panel.pieces key i {
      <path d={pen.loops_svg(piece.loops())} fill={piece.color} fill-rule="evenodd"/>
    }
    if not @stains.is_empty() {
      <g class="dyed">
        if detail == :small {
          <Patch shape={all_dry(@stains)} part={part} seconds_left={0}/>
        }
        <Depths layer={layer} part={part} side={side}/>
        for i, stain in @stains key i {
          if detail == :touchable and stain.source is :mark(number, _) {
            <Holes mark={number} shape={stain.shape} part={part}/>
          }
        }
        for i, stain in @stains key i {
          if detail != :small or stain.is_wet() { <Dye stain={stain} part={part}/> }
        }
      </g>
      if not @panel.behind.is_empty() { <LinesBehind panel={@panel}/> }
    }
    <g fill="none" stroke={ink} pointer-events="none">
      for i, piece in @panel.pieces key i {
        <path d={pen.loops_svg([piece.outline])} stroke-width="5"/>
        if not piece.holes.is_empty() { <path d={pen.loops_svg(piece.holes)} stroke-width="1.3"/> }
      }
      <Doodle strokes={@panel.seams} color={ink}/>
      <Doodle strokes={@panel.trim} color={red}/>
    </g>
    if detail != :small and layer.is_wet() and not @panel.pieces.is_empty() {
      <Drips wet={layer.ink(side)} part={part}/>
    }
  </g>
}

// Dye covers the lines round ears and tails, so they're drawn again. The white in this darkens
// nothing, and only hides the lines that pass behind another piece.
view LinesBehind(panel: Panel) {
  <g class="lines-behind" fill="white" pointer-events="none">
    for i, piece in panel.behind key i {
      <path d={pen.loops_svg(piece.loops())} stroke={ink} stroke-width="5"/>
    }
    for i, piece in panel.pieces key i { <path d={pen.loops_svg([piece.outline])}/> }
  </g>
}

fn all_dry(stains: [Stain]) -> Shape {
  var dry = Shape.empty()
  for stain in stains {
    if not stain.is_wet() { dry = dry.plus(stain.shape) }
  }

  dry
}

// A whole garment, with nobody in it.
pub view Flat(layer: Layer, side: Side = :outside, detail: Detail = :plain) {
  live thing = layer.thing
  live places = patterns.laid_flat(@thing).reversed()

  for (part, place) in @places key part {
    <g transform={place.svg()} data-part={part.name}>
      <Cloth layer={layer} part={part} side={side} detail={detail}/>
      if part == :head and @thing is :fur(_) { <Face mood={:startled} gaze={0.0}/> }
    </g>
  }
}

pub view Thumbnail(children: view()) {
  <svg class="thumbnail" viewBox="0 0 {patterns.flat_size} {patterns.flat_size}" aria-hidden="true">
    children()
  </svg>
}

view Depths(layer: Layer, part: Part, side: Side) {
  // The air changes a wet layer every second, but seldom changes its blue.
  live coats = layer.blue_coats(side)
  live shown = indigo.depths(@coats, part)

  if not @shown.is_empty() {
    <g class="depths" fill-rule="evenodd" pointer-events="none">
      for depth in @shown {
        <Deep shape={depth.shape} part={part} coats={depth.coats}/>
      }
    </g>
  }
}

view Deep(shape: Shape, part: Part, coats: Int) {
  live outline = tracing.svg(tracing.outline(shape, part))
  live color = indigo.color(coats)

  <path d={@outline} fill="rgb({@color.red}, {@color.green}, {@color.blue})"/>
}

// A spot that a mark surrounds, such as a star, can be touched as that mark.
view Holes(mark: Int, shape: Shape, part: Part) {
  live outline = tracing.svg(tracing.holes(shape, part))

  fn touch(event: PointerEvent) {
    game.replay(mark_seen_at(event.client_x, event.client_y) else mark)
    event.stop_propagation()
  }

  if not @outline.is_empty() {
    <g class="holes" role="presentation" on.click={touch(event)}>
      <path d={@outline} fill-opacity="0"/>
    </g>
  }
}

// Where the hole is in the cloth too, as in lace, another mark may show through from behind.
fn mark_seen_at(x: F64, y: F64) -> Int? {
  seen = try document.elements_from_point(x, y).first_where(hit => not hit.matches(".holes *"))
  seen.closest("[data-mark]")?.get_attribute("data-mark")?.to_int()
}

view Dye(stain: Stain, part: Part) {
  live patches = stain.patches()
  live mark: Int? = if stain.source is :mark(number, _) { number } else { none }

  fn touch(event: PointerEvent) {
    game.replay(@mark else return)
    event.stop_propagation()
  }

  <g class="dye" role="presentation" data-mark={@mark} on.click={touch(event)}>
    for i, patch in @patches key i {
      <Patch shape={patch.shape} part={part} seconds_left={patch.seconds_left}/>
    }
  </g>
}

view Patch(shape: Shape, part: Part, seconds_left: Int) {
  live outline = tracing.svg(tracing.outline(shape, part))

  if not @outline.is_empty() {
    <path
      class={if seconds_left == 0 { "blue" } else { "green" }}
      d={@outline}
      fill={dye_color(seconds_left)}
      fill-opacity={if seconds_left == 0 { 1.0 } else { 0.85 }}
      fill-rule="evenodd"
    />
  }
}

pub view Doodle(strokes: [Line], color: Literal = ink, width: F64 = 3.5) {
  live data = pen.strokes_svg(strokes.map(pen.wobbly))

  if not strokes.is_empty() {
    <path d={@data} fill="none" stroke={color} stroke-width={width}/>
  }
}
