// The page's state, and everything that a player or the clock can do to it.
import browser
import ./bookshelf
import ./geometry/plane { Point }
import ./home
import ./rules/album { Sitting }
import ./rules/bundle { Bundle, Depth, Tie, Tool }
import ./rules/cast { Animal, Garment }
import ./rules/changes { Change, Changes }
import ./rules/director { Director, release_time }
import ./rules/family { Family }
import ./rules/life { Life }
import ./rules/runs { runs_of }
import ./rules/saved { SavedGame, SavedPhase }

pub data Portrait { page: Int, family: Family, sitting: Sitting }
pub type Phase = dressing | admiring(Portrait) | undressed(Portrait)

// How every game begins, on a first visit or a fresh start.
live beginning = SavedGame.at_first()

pub var phase = restored(@beginning.phase, home.family)

// They undressed during this visit, so their clothes are seen to fly off.
pub var is_shedding = false

var director = new_director()

pub live playing = @director.playing
pub live poked = @director.poked
pub live is_asleep = @director.is_asleep()

// Every garment has a bundle, which keeps its ties wherever the garment goes.
var bundles = @beginning.bundles()
var over_vat = @beginning.over_vat

pub live held = @over_vat.map(garment => @bundles[Int(garment)])

var changes = Changes()

live is_sneezing = @playing?.act is some(:sneeze(_))

// What "Oops!" would take back.
pub live latest_change = if @is_sneezing { none } else { @changes.all.last() }

// Whatever else changes anyone's clothes has to forget the changes.
tested claim @latest_change?.is_latest(home.family) else true

// While this is true, nobody moves and nothing dries.
pub var is_frozen = @beginning.is_frozen

// The numbers of some marks that read alike, and the place among them of the one that's showing.
pub data Replays { marks: List<Int>, at: Int } where 0 <= at < marks.size

// Time stops for a replay too.
pub var replaying: Replays? = none

// All that's kept from one visit to the next.
pub live saved = SavedGame {
  diary: home.life.diary,
  tied: @bundles.filter(bundle => not bundle.ties.is_empty()),
  over_vat: @over_vat,
  is_frozen: @is_frozen,
  phase: match @phase {
    :dressing => :dressing
    :admiring(portrait) => :admiring(portrait.page, portrait.sitting)
    :undressed(portrait) => :undressed(portrait.page, portrait.sitting)
  },
}

// Time passes only in the tab that has the family.
var is_stopped = true

pub fn stop() { @is_stopped = true }

// `life` is what the game's diary leads to, and `sitters` is the family in its portrait, if any.
pub fn go_on_from(left: SavedGame, life: Life, sitters: Family) {
  home.welcome_back(life)
  set_out(left, sitters)
  @director = new_director(boa_wearer: life.family.wearer(:boa))
  @changes = Changes()
  @is_shedding = false
  @replaying = none
  @unaired = 0.0
  @is_stopped = false
}

// Sets all that's kept, apart from the family.
fn set_out(kept: SavedGame, sitters: Family) {
  @phase = restored(kept.phase, sitters)
  @bundles = kept.bundles()
  @over_vat = kept.over_vat
  @is_frozen = kept.is_frozen
}

fn restored(kept: SavedPhase, sitters: Family) -> Phase {
  match kept {
    :dressing => :dressing
    :admiring(page, sitting) => :admiring(Portrait { page, family: sitters, sitting })
    :undressed(page, sitting) => :undressed(Portrait { page, family: sitters, sitting })
  }
}

pub fn replay(mark: Int) { replay_latest([mark]) }
pub fn replay_latest(marks: [Int]) { @replaying = Replays { marks, at: marks.size - 1 } }

// The steps go round, from the latest mark to the first.
pub fn step_replay(by: Int) {
  now = @replaying else return
  @replaying = Replays { ..now, at: (now.at + by).floor_mod(now.marks.size) }
}

pub fn end_replay() { @replaying = none }
pub fn toggle_freeze() { @is_frozen = not @is_frozen }

// Takes a garment to the vat, from the wardrobe or from whoever is wearing it.
pub fn pick_up(garment: Garment) {
  if @over_vat == garment { return }
  if garment.is_hat() { land_hats() }
  if home.family.wearer(garment) is some(animal) { change_clothes(garment, animal) }
  @over_vat = garment
}

pub fn toggle_tie(tool: Tool, at: Point) {
  if @over_vat is some(garment) { @bundles[Int(garment)].toggle(Tie { tool, at }) }
}

pub fn tie_all_over(tool: Tool) {
  if @over_vat is some(garment) { @bundles[Int(garment)].scatter(tool) }
}

pub fn untie() {
  if @over_vat is some(garment) { @bundles[Int(garment)].ties.clear() }
}

pub fn dunk(depth: Depth) {
  if @held is some(held) {
    fabric = home.family.layer(:garment(held.garment)).cut.fabric
    home.change(:dunk(held.garment, runs_of(held.soaked(depth), fabric)))
  }
}

pub fn dress(animal: Animal) {
  garment = @over_vat else return
  if garment.is_hat() { land_hats() }
  change_clothes(garment, animal)
  @over_vat = none
}

fn change_clothes(garment: Garment, animal: Animal) {
  change = Change { garment, animal, worn: home.family.worn, held: @over_vat }
  @director.break_it_up(animal)
  home.change(change.step())
  @changes.add(change)
}

pub fn take_back() {
  change = @latest_change else return
  @director.break_it_up(change.animal)
  home.change(change.step_back())
  @over_vat = change.held
  @changes.drop_latest()
}

pub fn poke(animal: Animal) { @director.poke(animal) }

pub fn touch(animal: Animal) {
  if @over_vat is none { poke(animal) } else { dress(animal) }
}

pub fn take_portrait() {
  sitting = Sitting { diary: home.life.diary, playing: @playing }
  @phase = :admiring(Portrait { page: bookshelf.add_page(sitting), family: home.family, sitting })
}

pub fn go_on_dressing() { @phase = :dressing }

pub fn undress() {
  :admiring(portrait) = @phase else return
  @phase = :undressed(portrait)
  @is_shedding = true
  bookshelf.add_markings(portrait.page)
  home.change(:undress)
  @changes = Changes()
  @director = new_director()
  @over_vat = none
  @is_frozen = false
}

pub fn start_afresh() {
  home.fetch_fresh_family()
  set_out(@beginning, home.family)
}

fn new_director(boa_wearer: Animal? = none) -> Director {
  Director(Random.below(1_000_000), boa_wearer: boa_wearer)
}

fn fidget(seconds: F64) {
  @director.follow_boa(home.family.wearer(:boa))
  was_sneezing = @is_sneezing
  landed = @director.advance(seconds)
  if was_sneezing and not @is_sneezing { @changes = Changes() }
  act = landed else return
  match act {
    :antic(grudge) => home.change(:collide(grudge))
    :sneeze(sneezer) => home.change(:sneeze(sneezer))
  }
}

// The rules have a flying hat on the head that it left, so none can be changed until they're down.
fn land_hats() {
  if @playing is some(now) and now.is_blowing() { fidget(release_time - now.seconds) }
}

const bedtime = 3m

action stay_up() {
  restart if running

  @director.wake()
  await sleep(bedtime)
  if @phase is not :undressed(_) { @director.nod_off() }
}

// These hear each event on its way down, since a mark or a dialog keeps some from coming back up.
pub fn watch_for_the_player() {
  stay_up()
  document.on_pointerdown(_ => stay_up(), capture: true)
  document.on_click(_ => stay_up(), capture: true)
  document.on_drop(_ => stay_up(), capture: true)
  document.on_keydown(_ => stay_up(), capture: true)
}

// Dye is aired a whole second at a time. This is the part of a second that has passed since.
var unaired = 0.0

task let_time_pass {
  run while not (@is_stopped or @is_frozen or bookshelf.is_open)
    and @replaying is none
    and @phase is not :admiring(_)

  var last_frame = await Window.next_frame()
  loop {
    now = await Window.next_frame()

    // A hidden tab gets no frames, so a long gap counts as a short one.
    seconds = min(now - last_frame, 500.0) / 1000.0
    last_frame = now
    if @phase is :dressing { fidget(seconds) }
    @unaired += seconds
    if @unaired >= 1.0 {
      @unaired -= 1.0
      home.change(:air)
    }
  }
}
