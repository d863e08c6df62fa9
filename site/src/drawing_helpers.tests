// Reads an animal back from the SVG alone, without asking the rules where anything is.
import test_tabs { BrowserTab, css }
import ./geometry/pen { Line }
import ./geometry/plane { Point }

// The loops of a path in the stage's coordinates, and the corners of the box round them.
pub data Area { loops: List<Line>, low: Point, high: Point }

pub data Splash { area: Area, is_green: Bool, mark: Int? }

// One part of one layer. Only what's inside its clip is drawn.
pub data Scrap { part: Text, thing: Text, clip: Area?, pieces: List<Area>, dye: List<Splash> }

// The scraps are listed from back to front.
pub data Drawing { animal: Text, scraps: List<Scrap> }

// `picture` is the selector of the stage or the replay.
pub fn read_drawing(tab: BrowserTab, picture: Str, animal: Str) -> Drawing {
  var scraps = List<Scrap>()
  for joint in children(tab, "{picture} [data-animal={animal}]", "g") {
    matrix = numbers(attribute(tab, joint, "transform").replace("matrix(", "").replace(")", ""))
    part = attribute(tab, "{joint} > g", "data-part")
    for layer in children(tab, "{joint} > g", "[clip-path]") {
      scraps.push(read_scrap(tab, layer, part, matrix))
    }
  }

  Drawing { animal, scraps }
}

fn read_scrap(tab: BrowserTab, layer: Str, part: Str, matrix: [F64]) -> Scrap {
  cloth = "{layer} > [data-thing]"
  var dye = List<Splash>()
  for stain in children(tab, "{cloth} > .dyed", ".dye") {
    mark = tab.attribute(css(stain), "data-mark")?.to_int()
    for path in children(tab, stain, "path") {
      is_green = attribute(tab, path, "class") == "green"
      dye.push(Splash { area: read_area(tab, path, matrix), is_green, mark })
    }
  }

  clip_path = attribute(tab, layer, "clip-path")
  clip_id = clip_path.strip_prefix("url(")?.strip_suffix(")")
  Scrap {
    part,
    thing: attribute(tab, cloth, "data-thing"),
    clip: clip_id.map(id => read_area(tab, "{id} > path", matrix)),
    pieces: children(tab, cloth, "path:not(.drip)").map(path => read_area(tab, path, matrix)),
    dye,
  }
}

fn read_area(tab: BrowserTab, path: Str, matrix: [F64]) -> Area {
  data = attribute(tab, path, "d").replace("M", "")
  loops = data.split('Z').list().map(part => {
    n = numbers(part)
    List.filled_by(n.size / 2, i => {
      (x, y) = (n[2 * i], n[2 * i + 1])
      Point(matrix[0] * x + matrix[2] * y + matrix[4], matrix[1] * x + matrix[3] * y + matrix[5])
    })
  })

  Area(loops)
}

fn Area.new(loops: List<Line>) -> Area {
  var low = Point(1e9, 1e9), high = Point(-1e9, -1e9)
  for points in loops {
    for point in points {
      low = Point(min(low.x, point.x), min(low.y, point.y))
      high = Point(max(high.x, point.x), max(high.y, point.y))
    }
  }

  Area { loops, low, high }
}

// Each part of each layer that's inside an element, from back to front.
pub fn painting_order(tab: BrowserTab, element: Str, part: Str = "") -> List<Text> {
  if tab.attribute(css(element), "data-thing") is some(thing) { return ["{thing} {part}"] }
  inner_part = tab.attribute(css(element), "data-part") else part
  children(tab, element, "g").flat_map(child => painting_order(tab, child, part: inner_part))
}

// A selector for each of an element's children that matches `kind`, in order.
fn children(tab: BrowserTab, parent: Str, kind: Str) -> List<Text> {
  List
    .filled_by(tab.count(css("{parent} > *")), i => "{parent} > {kind}:nth-child({i + 1})")
    .filter(child => tab.count(css(child)) == 1)
}

fn attribute(tab: BrowserTab, selector: Str, name: Str) -> Text {
  tab.attribute(css(selector), name) else panic("an attribute is missing from the picture")
}

fn numbers(text: Str) -> List<F64> {
  text.replace(",", " ")
    .words()
    .list()
    .map(word => word.to_float() else panic("that isn't a number"))
}

pub fn Area.has(self, point: Point) -> Bool {
  if not (@low.x <= point.x <= @high.x and @low.y <= point.y <= @high.y) { return false }
  var is_inside = false
  for points in @loops {
    for i, a in points {
      b = points[(i + 1) % points.size]
      if (a.y > point.y) == (b.y > point.y) { continue }
      if point.x < a.x + (b.x - a.x) * (point.y - a.y) / (b.y - a.y) { is_inside = not is_inside }
    }
  }

  is_inside
}

// The point is in the area, or in one of its holes.
pub fn Area.surrounds(self, point: Point) -> Bool {
  @loops.any(points => Area { ..self, loops: [points] }.has(point))
}

pub fn Scrap.covers(self, point: Point) -> Bool {
  @pieces.any(piece => piece.has(point)) and (@clip?.has(point) else true)
}

pub fn Scrap.is_green(self, point: Point) -> Bool {
  @dye.any(splash => splash.is_green and splash.area.has(point))
}

pub fn Drawing.scrap(self, part: Str, thing: Str) -> Scrap {
  @scraps.first_where(scrap => scrap.part == part and scrap.thing == thing)
    else panic("that isn't in the picture")
}

// Which scrap is on top at a point.
pub fn Drawing.seen_at(self, point: Point) -> Int? {
  @scraps.find_last_where(scrap => scrap.covers(point))
}

// Points that are four units apart, all over the box that holds these areas.
pub fn grid_over(areas: [Area]) -> List<Point> {
  if areas.is_empty() { return [] }
  whole = Area(areas.flat_map(area => area.loops))
  size = (whole.high - whole.low) / 4.0
  (across, down) = (size.x.to_int_clamped(0, 999) + 1, size.y.to_int_clamped(0, 999) + 1)
  List.filled_by(across * down, i => whole.low + Point(F64(i % across), F64(i / across)) * 4.0)
}
