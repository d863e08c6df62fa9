// Checks, from the picture alone, that marks land where the animals are seen to touch.
import test_tabs { BrowserTab, css, wait }
import ../drawing_helpers { Drawing, Scrap, grid_over, read_drawing }
import ../geometry/plane { Point }
import ../helpers { act_out, open_game, put_on, ready_for, smuggle_vest, soak_actor }
import ../rules/grudges { Grudge }

with test_tabs

// This is none within two cells of an edge.
fn is_clearly_green(scrap: Scrap, point: Point) -> Bool? {
  around = List.filled_by(8, i => scrap.is_green(point + plane.polar(3.0, 45.0 * F64(i))))
  answer = scrap.is_green(point)
  if around.all(other => other == answer) { answer } else { none }
}

test "the aunt's mark is drawn just where the vest's green was, stars and all" {
  set_time_limit(120s)
  tab = open_game()
  smuggle_vest(tab)
  tab.click("Poke Gordon")
  wait(2s)
  vest = read_drawing(tab, "#stage", "goat").scrap("trunk", "vest")
  fur = read_drawing(tab, "#stage", "sheep").scrap("trunk", "sheep")
  var dyed = 0, starry = 0

  // This box is on her tummy, inside the open coat and clear of all four arms.
  for x in 730..790 by 5 {
    for y in 305..385 by 5 {
      point = Point(F64(x), F64(y))
      is_green = is_clearly_green(vest, point) else continue
      expect fur.is_green(point) == is_green
      if is_green { dyed += 1 } else if vest.covers(point) { starry += 1 }
    }
  }

  expect dyed > 20 and starry > 5
}

// The taker's scrap that should be marked at a point. It's the one on top, if the giver has green
// cloth on top there. The antic's own marks are those from `first_new` on.
fn due_at(point: Point, giver: Drawing, taker: Drawing, first_new: Int) -> Int? {
  onto = try taker.seen_at(point)
  from = giver.scraps[try giver.seen_at(point)]
  if from.thing == giver.animal or taker.scraps[onto].thing == "bracelets" { return none }
  was_green = from.dye.any(
    splash => splash.is_green and (splash.mark else -1) < first_new and splash.area.has(point)
  )
  if was_green { onto } else { none }
}

// Dye is kept in cells and its edges are softened, so an edge may be drawn up to two cells out.
fn nearby(point: Point) -> List<Point> {
  List.filled_by(6 * 16, i => point + plane.polar(0.5 * F64(i / 16 + 1), 22.5 * F64(i)))
}

// Checks the new marks on all of the taker's layers, hidden or not, and gives the number of points
// that have one.
fn check_marks(giver: Drawing, taker: Drawing, first_new: Int) -> Int {
  var printed = 0, wrong = List<Text>()
  for onto, scrap in taker.scraps {
    fresh = scrap.dye.filter(splash => (splash.mark else -1) >= first_new).map(new => new.area)
    for point in grid_over(scrap.pieces + fresh) {
      is_marked = fresh.any(area => area.has(point))
      if is_marked { printed += 1 }
      if is_marked != (due_at(point, giver, taker, first_new) == onto)
          and nearby(point)
            .all(near => is_marked != (due_at(near, giver, taker, first_new) == onto)) {
        wrong.push("{scrap.thing}, {scrap.part}: {point.x} {point.y}")
      }
    }
  }

  expect wrong == []
  printed
}

// Gives the number of points that were marked on the target, and on the actor.
fn check_antic(tab: BrowserTab, grudge: Grudge) -> (Int, Int) {
  first_new = act_out(tab, grudge)
  actor = read_drawing(tab, "#stage", grudge.actor.name)
  target = read_drawing(tab, "#stage", grudge.target.name)
  (check_marks(actor, target, first_new), check_marks(target, actor, first_new))
}

test "in every antic, each animal is marked just where the other's green is drawn on it" {
  set_time_limit(5m)
  grudge = Grudge.all[each(0..Grudge.all.size)]
  tab = ready_for(grudge)
  soak_actor(tab, grudge)
  for garment in ["bathrobe", "lace blouse", "nightcap"] {
    put_on(tab, garment, grudge.target.title, is_dunked: garment != "lace blouse")
  }

  put_on(tab, "bracelets", grudge.target.title)
  (on_target, on_actor) = check_antic(tab, grudge)
  expect on_target > 10
  expect on_actor > 10 or grudge.move == :pinch
}

test "a wet jumper prints from under a coat only when that's drawn open, in a hug" {
  set_time_limit(5m)
  grudge = Grudge.all[each(0..Grudge.all.size)]
  tab = ready_for(grudge)
  put_on(tab, "jumper", grudge.actor.title, is_dunked: true)
  put_on(tab, "overcoat", grudge.actor.title)
  put_on(tab, "T-shirt", grudge.target.title, is_dunked: true)
  put_on(tab, "cardigan", grudge.target.title)
  (on_target, on_actor) = check_antic(tab, grudge)
  expect (on_target > 0) == (grudge is :wedding_hat | :tuba | :birthday)
  expect on_actor == 0
}
