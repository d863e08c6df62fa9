// The screen after the portrait: what everyone finds on their fur, the keepsake and the laundry.
import ../game { Portrait }
import ../home
import ../rules/cast { Animal }
import ../words
import ./asking { AskingButton }
import ./lettering { Lettering }
import ./mark_list { Summaries }
import ./markings { SaveMarkings }
import ./portrait { PortraitPicture, save_portrait }

pub view Findings() {
  <section class="markings" aria-label="New markings">
    for animal in Animal.all { <Finding animal={animal}/> }
  </section>
}

view Finding(animal: Animal) {
  live marks = home.family.marks.filter(mark => mark.print.onto == :fur(animal))
  live percent = home.family.layer(:fur(animal)).percent_dyed()

  <article data-animal={animal.name}>
    <h3>{animal.title}</h3>
    <strong>{words.finding(@percent)}</strong>
    <q>{words.remark(animal, @percent)}</q>
    <Summaries marks={@marks}/>
  </article>
}

pub view Keepsake(portrait: Portrait) {
  live laundry = home.family.marks.filter(mark => mark.print.onto is :garment(_))

  <section class="keepsake" aria-label="After the portrait">
    <h2><Lettering text="Oh dear"/></h2>
    <p>"Touch any mark to see who did it."</p>
    <PortraitPicture portrait={portrait}/>
    <button class="go" on.click={game.go_on_dressing()}>"Dress them again"</button>
    <button on.click={save_portrait("portrait", portrait.page)}>"Save the picture"</button>
    <SaveMarkings family={portrait.family} page={portrait.page}/>
    <AskingButton request={:start_afresh}>"Start afresh"</AskingButton>
    if not @laundry.is_empty() {
      <h3>"And in the laundry"</h3>
      <Summaries marks={@laundry} has_pictures={true}/>
    }
  </section>
}
