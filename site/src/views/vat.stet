// The drawings of the vat and the ties.
import ../geometry/pen
import ../rules/bundle { Tie }
import ./cloth { ink, red }

// The children are drawn between the back of the vat and its front, so they can sink into it.
pub view Vat(children: view()) {
  <ellipse cx="120" cy="262" rx="138" ry="19" fill="#1f5f52" stroke={ink} stroke-width="6"/>
  children()
  <g stroke={ink} stroke-width="6" pointer-events="none">
    <path d="M-15 262 Q120 256 255 262 L240 328 H0 Z" fill="#1f5f52" stroke="none"/>
    for i in 0..6 {
      <circle
        class="bubble"
        style.animation-delay="{i * -730}ms"
        cx={18 + i * 41}
        cy={260 + i % 2 * 8}
        r={4 + i % 3 * 2}
        fill="#86d12f"
        stroke-width="2.5"
      />
    }
    <path d="M-18 262 Q-14 282 120 282 Q254 282 258 262 L245 324 L-5 325 Z" fill="#e0a566"/>
    <path d="M30 281 L34 322 M88 284 V322 M152 284 L151 322 M210 281 L206 322" stroke-width="3"/>
    <path d="M-10 298 Q120 314 250 298" fill="none" stroke="#2c4aa0" stroke-width="8"/>
  </g>
}

// A dotted line shows what the tie will keep dry.
pub view TieOn(tie: Tie, zoom: F64) {
  <g
    class="tie"
    transform="translate({tie.at.x} {tie.at.y}) scale({zoom})"
    stroke={ink}
    stroke-width="1.4"
    pointer-events="none"
  >
    <path d={pen.loops_svg(tie.tool.resist())} fill="none" stroke={red} stroke-dasharray="2 3"/>
    if tie.tool is :knot | :string {
      <path
        d="M0 0 Q-12 -10 -9 1 Z M0 0 Q12 -10 9 1 Z M-5 8 L0 0 L5 8"
        fill="none"
        stroke={red}
        stroke-width="2.2"
      />
    } else {
      <path d="M-3 -7 H3 V8 H1 L0 3 L-1 8 H-3 Z M-3 -1 H3" fill="#e0a566" transform="rotate(12)"/>
    }
  </g>
}
