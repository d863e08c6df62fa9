// The family's expressions. Everyone's eyes and mouth are in the same place.
import ./cloth { ink, red }

pub table Mood | brows: Str                        | mouth: Str {
  calm         | ""                                | "M-12 -15 Q0 -6 12 -15"
  cross        | "M-29 -74 L-9 -65 M29 -74 L9 -65" | "M-11 -9 Q0 -17 11 -9"
  gleeful      | "M-27 -54 Q-19 -66 -11 -54 M27 -54 Q19 -66 11 -54" | "M-15 -17 Q0 8 15 -17 Z"
  startled     | "M-28 -74 Q-20 -81 -11 -76 M28 -74 Q20 -81 11 -76" | "M-6 -10 A6 7 0 1 0 6 -10 A6 7 0 1 0 -6 -10"
  sneezy       | "M-28 -64 L-12 -57 L-28 -50 M28 -64 L12 -57 L28 -50" | "M-10 -9 A10 9 0 1 0 10 -9 A10 9 0 1 0 -10 -9"
  asleep       | "M-28 -57 Q-19 -48 -10 -57 M28 -57 Q19 -48 10 -57" | "M-4 -11 A4 3 0 1 0 4 -11 A4 3 0 1 0 -4 -11"
}

// `gaze` runs from -1, for a look to the left, to 1.
pub view Face(mood: Mood, gaze: F64) {
  <g class="face" stroke={ink} stroke-width="3.5" pointer-events="none">
    for x in [-19.0, 19.0] key x < 0.0 {
      <circle cx={x * 1.6} cy="-36" r="7" fill={red} opacity="0.3" stroke="none"/>
      if mood is :calm | :cross | :startled {
        <g class="eye">
          <circle
            cx={x}
            cy="-57"
            r={if mood == :startled { 11 } else { 9 }}
            fill="white"
            stroke-width="2.5"
          />
          <circle cx={x + gaze * 3.5} cy="-56" r="4.2" fill={ink} stroke="none"/>
        </g>
      }
    }
    <path d={mood.brows} fill="none"/>
    <path d={mood.mouth} fill={if mood is :calm | :cross { "none" } else { red }}/>
  </g>
}
