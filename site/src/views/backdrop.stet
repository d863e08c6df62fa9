// The photographer's studio.
import ../geometry/pen
import ../rules/pose { stage_height, stage_width }
import ./cloth { Doodle, ink }

const flag_colors: List<Literal> = ["#ff8f85", "#ffd54d", "#ffffff", "#d5b8f2"]

// Rows of marker strokes, as if someone had colored in a wall and hadn't been careful about it.
fn coloring_in(top: Int, bottom: Int) -> List<pen.Line> {
  var data = "M -20 {top}"
  for i in 0..24 {
    data.add(" L {i * 50 - 50 + i % 3 * 4} {bottom} L {i * 50 + 30} {top + i % 4 * 3}")
  }

  pen.lines(data)
}

pub view Backdrop() {
  <g pointer-events="none">
    <rect width={stage_width} height={stage_height} fill="#fffdf6"/>
    <Doodle strokes={coloring_in(0, 384)} color="#ffefb4" width={30.0}/>
    <Doodle strokes={coloring_in(418, 470)} color="#f9c9a0" width={22.0}/>
    <Doodle strokes={pen.lines("M 0 404 L 1100 402")} width={4.0}/>
    for swag in 0..3 {
      <g transform="translate({swag * 367} 0)" stroke={ink} stroke-width="3.5">
        <path d="M0 4 Q183 52 367 4" fill="none"/>
        for flag in -2..=2 {
          <path
            d="M-18 0 H18 L0 32 Z"
            transform="translate({183 + flag * 66} {28 - flag * flag * 3}) rotate({flag * -5})"
            fill={flag_colors[(swag * 5 + flag + 2) % 4]}
          />
        }
      </g>
    }
  </g>
}
