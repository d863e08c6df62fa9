import ../patterns/patterns
import ./bundle { Bundle, Depth, Tool }
import ./cast { Garment }

test "any part of any fabric reads back" (area: List<Cell>, rest: List<Cell>, stretch: u16) {
  long = List.filled_by(Int(stretch) % 800, i => Cell(i))
  fabric = Shape.of(area + rest + long)
  for part in [Shape.of(area), Shape.of(area + long), Shape.empty(), fabric] {
    expect area_of(runs_of(part, fabric), fabric) == part
  }
}

test "what a dunk soaks reads back, and is short" {
  garment = Garment.all[each(0..Garment.all.size)]
  fabric = patterns.cut_out(:garment(garment)).cut.fabric
  var tied = Bundle { garment }
  for tool in [Tool.star, Tool.knot, Tool.string] {
    tied.scatter(tool)
    for depth in Depth.all {
      runs = runs_of(tied.soaked(depth), fabric)
      expect area_of(runs, fabric) == tied.soaked(depth) and runs.size < 5000
    }
  }
}
