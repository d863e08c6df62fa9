// The marks that have come to light, and what everyone finds when they undress.
import widgets/dialog
import ../game { Portrait }
import ../home
import ../rules/cast { Animal }
import ../rules/mark { Mark }
import ../rules/sight { marks_in_sight }
import ../words
import ./asking { AskingButton }
import ./cloth { Flat, Thumbnail }
import ./lettering { Lettering }
import ./markings { SaveMarkings }
import ./portrait { Framed, save_portrait }

// This reaches the same replays as touching the family does, without a pointer.
pub view MarksInSight() {
  var is_listing = false

  <button on.click={@is_listing = true}>"Marks"</button>
  if @is_listing {
    <InSight on.close={@is_listing = false}/>
  }
}

view InSight(on.close) {
  live marks = marks_in_sight(home.family, game.playing)

  <dialog.Dialog aria-label="Marks in sight" on.close={on.close()}>
    <div class="in-sight">
      <h2><Lettering text="Marks in sight"/></h2>
      if @marks.is_empty() { <p>"None are showing."</p> }
      <Stories marks={@marks}/>
      <button class="sunny" on.click={on.close()}>"Back to the vat"</button>
    </div>
  </dialog.Dialog>
}

pub view Markings() {
  <section class="markings" aria-label="New markings">
    for animal in Animal.all { <Discovery animal={animal}/> }
  </section>
}

view Discovery(animal: Animal) {
  live marks = home.family.marks.filter(mark => mark.print.onto == :fur(animal))
  live percent = home.family.layer(:fur(animal)).percent_dyed()

  <article data-animal={animal.name}>
    <h3>{animal.title}</h3>
    <strong>{words.finding(@percent)}</strong>
    <q>{words.remark(animal, @percent)}</q>
    <MarkList lines={summaries(@marks)}/>
  </article>
}

fn summaries(marks: [Mark]) -> List<(Int, Text)> {
  marks.map(mark => (mark.number, words.summary(mark)))
}

pub view Stories(marks: [Mark]) {
  <MarkList lines={marks.map(mark => (mark.number, words.story(mark)))}/>
}

view MarkList(lines: [(Int, Text)], has_pictures: Bool = false) {
  <ul>
    for entry in words.entries(lines) {
      <li>
        <button on.click={game.replay_latest(entry.marks)}>
          if has_pictures { <MarkedSide mark={entry.marks[0]}/> }
          <span>
            {entry.text}
            if entry.marks.size > 1 { <span class="count">" × {entry.marks.size}"</span> }
          </span>
        </button>
      </li>
    }
  </ul>
}

// Many lines may share one side of a garment, so it's drawn for its first mark and reused for the
// rest.
view MarkedSide(mark: Int) {
  live print = home.family.marks[mark].print
  live first = home.family.marks.find_where(other => {
    other.print.onto == @print.onto and other.print.side == @print.side
  }) else mark

  live layer = home.family.layer(@print.onto)

  <Thumbnail>
    if mark == @first {
      <g id="laundry-{mark}"><Flat layer={@layer} side={@print.side} detail={:small}/></g>
    } else {
      <use href="#laundry-{@first}"/>
    }
  </Thumbnail>
}

pub view Keepsake(portrait: Portrait) {
  live laundry = home.family.marks.filter(mark => mark.print.onto is :garment(_))

  <section class="keepsake" aria-label="After the portrait">
    <h2><Lettering text="Oh dear"/></h2>
    <p>"Touch any mark to see who did it."</p>
    <Framed portrait={portrait}/>
    <button class="go" on.click={game.go_on_dressing()}>"Dress them again"</button>
    <button on.click={save_portrait("portrait", portrait.page)}>"Save the picture"</button>
    <SaveMarkings family={portrait.family} page={portrait.page}/>
    <AskingButton request={:start_afresh}>"Start afresh"</AskingButton>
    if not @laundry.is_empty() {
      <h3>"And in the laundry"</h3>
      <MarkList lines={summaries(@laundry)} has_pictures={true}/>
    }
  </section>
}
