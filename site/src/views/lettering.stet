// Capitals in felt-tip, since a page can't count on a handwriting font.
import ../geometry/pen
import ../geometry/plane { Point }

const letter_width = 14.5

// Each letter is drawn in a box that's 10 wide and 16 high.
table strokes(letter: u8) -> Str {
  'A'  => "M 0 16 L 5 0 L 10 16 M 2 11 L 8 10"
  'B'  => "M 1 16 L 1 0 Q 15 2 3 8 Q 18 12 1 16"
  'C'  => "M 9 1 Q 0 -2 0 8 Q 0 19 10 14"
  'D'  => "M 1 16 L 1 0 Q 10 0 10 8 Q 10 16 1 16"
  'E'  => "M 9 0 L 1 0 L 1 16 L 9 16 M 1 8 L 7 8"
  'F'  => "M 9 0 L 1 0 L 1 16 M 1 8 L 7 8"
  'G'  => "M 9 1 Q 0 -2 0 8 Q 0 19 10 15 L 10 9 L 6 9"
  'H'  => "M 1 0 L 1 16 M 9 0 L 9 16 M 1 9 L 9 8"
  'I'  => "M 5 0 L 5 16 M 1 0 L 9 0 M 1 16 L 9 16"
  'J'  => "M 8 0 L 8 11 Q 6 20 0 13"
  'K'  => "M 1 0 L 1 16 M 9 0 L 2 8 L 10 16"
  'L'  => "M 1 0 L 1 16 L 10 16"
  'M'  => "M 0 16 L 0 0 L 5 10 L 10 0 L 10 16"
  'N'  => "M 1 16 L 1 0 L 9 16 L 9 0"
  'O'  => "M 5 0 Q 0 0 0 8 Q 0 16 5 16 Q 10 16 10 8 Q 10 0 5 0"
  'P'  => "M 1 16 L 1 0 Q 18 3 1 10"
  'Q'  => "M 5 0 Q 0 0 0 8 Q 0 16 5 16 Q 10 16 10 8 Q 10 0 5 0 M 6 11 L 11 17"
  'R'  => "M 1 16 L 1 0 Q 17 3 2 9 L 10 16"
  'S'  => "M 9 0 Q -6 2 5 8 Q 15 15 0 16"
  'T'  => "M 5 0 L 5 16 M -1 0 L 11 0"
  'U'  => "M 0 0 Q 0 16 5 16 Q 10 16 10 0"
  'V'  => "M 0 0 L 5 16 L 10 0"
  'W'  => "M -1 0 L 2 16 L 5 7 L 8 16 L 11 0"
  'X'  => "M 0 0 L 10 16 M 10 0 L 0 16"
  'Y'  => "M 0 0 L 5 9 L 10 0 M 5 9 L 5 16"
  'Z'  => "M 0 0 L 10 0 L 0 16 L 10 16"
  '!'  => "M 4 0 L 3 10 M 3 15.5 L 3 16"
  '?'  => "M 1 1 Q 16 0 5 8 L 5 10 M 5 15.5 L 5 16"
  else => ""
}

fn written(text: Str) -> Text {
  var all = List<pen.Line>()
  for i, letter in text.bytes.upper_ascii() {
    n = F64(i)
    place =
      plane.shift(Point(n * letter_width, (n * 2.3).sin() * 0.8)).turned((n * 1.7).cos() * 3.5)
    all.append(pen.lines(strokes(letter)).map(points => points.map(point => place.apply(point))))
  }

  pen.strokes_svg(all)
}

// The lettering is as high as the text around it, and the same color.
pub view Lettering(text: Str) {
  live width = F64(text.size) * letter_width + 3.0

  <svg
    class="lettering"
    viewBox="-4 -4 {@width} 24"
    style.width="{@width / 24.0}em"
    aria-hidden="true"
  >
    <path d={written(text)} fill="none" stroke="currentColor" stroke-width="3.3"/>
  </svg>
  <span class="sr-only">{text}</span>
}
