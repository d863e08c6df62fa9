// The page's state, and everything that a player or the clock can do to it.
import ./geometry/plane { Point }
import ./rules/bundle { Bundle, Depth, Tie, Tool }
import ./rules/cast { Animal, Garment }
import ./rules/family { Family }

pub var family = Family()

// What's hanging over the vat. It starts as a vest that's pegged with stars, and ready to dunk.
pub var held: Bundle? = tied_all_over(:vest, :star)

fn tied_all_over(garment: Garment, tool: Tool) -> Bundle {
  var tied = Bundle { garment }
  tied.scatter(tool)
  tied
}

// Takes a garment to the vat, from the wardrobe or from whoever is wearing it.
pub fn pick_up(garment: Garment) {
  if @held?.garment == garment { return }
  @family.take_off(garment)
  @held = Bundle { garment }
}

pub fn toggle_tie(tool: Tool, at: Point) {
  if edit @held is some(held) { held.toggle(Tie { tool, at }) }
}

pub fn tie_all_over(tool: Tool) {
  if edit @held is some(held) { held.scatter(tool) }
}

pub fn untie() {
  if edit @held is some(held) { held.ties.clear() }
}

pub fn dunk(depth: Depth) {
  if @held is some(held) { @family.dunk(held.garment, held.soaked(depth)) }
}

task let_time_pass {
  var last_frame = await Window.next_frame(), unaired = 0.0
  loop {
    now = await Window.next_frame()

    // A hidden tab gets no frames, so a long gap counts as a short one.
    unaired += min(now - last_frame, 500.0) / 1000.0
    last_frame = now
    if unaired >= 1.0 {
      unaired -= 1.0
      @family.air()
    }
  }
}
