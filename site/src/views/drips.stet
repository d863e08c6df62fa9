// The drops that fall from green cloth. They're only for show, and mark nothing.
import ../geometry/plane { Point }
import ../geometry/sheet { Part }
import ../rules/shape { Cell, Shape, columns }

const columns_apart = 27

// The lowest wet point in each of a few columns.
fn drip_points(wet: Shape, part: Part) -> List<Point> {
  var lowest = Map<Int, Cell>()
  for cell in wet.within(part.whole()).cells() {
    column = cell % columns
    if column % columns_apart == 0 { lowest[column] = cell }
  }

  lowest.values().map(cell => part.middle_of(cell))
}

pub view Drips(wet: Shape, part: Part) {
  live points = drip_points(wet, part)

  for i, point in @points key i {
    <path
      class="drip"
      style.animation-delay="{i * -430}ms"
      d="M{point.x} {point.y} q-9 15 0 15 q9 0 0 -15"
      fill="#5cc23e"
      pointer-events="none"
    />
  }
}
