// The portrait, which catches the family at whatever they were doing.
import browser
import widgets/dialog
import ../game { Portrait }
import ../rules/pose { stage_height, stage_width }
import ./backdrop { Backdrop }
import ./flying_hats { FlyingHats }
import ./lettering { Lettering }
import ./performer { Performer, back_to_front }
import ./warnings { NotKept }

pub view Framed(portrait: Portrait, id: Literal = "portrait") {
  <div class="framed">
    <svg viewBox="0 0 {stage_width} {stage_height}" role="img" aria-label="The family portrait">
      <g id={id}>
        <Backdrop/>
        for animal in back_to_front(portrait.sitting.playing) {
          <Performer
            figure={portrait.family.figure(animal)}
            playing={portrait.sitting.playing}
            resting_mood={:gleeful}
          />
        }
        <FlyingHats family={portrait.family} playing={portrait.sitting.playing}/>
      </g>
    </svg>
  </div>
}

pub view Unveiling(portrait: Portrait) {
  <dialog.Dialog class="unveiling" aria-label="The portrait" on.close={game.go_on_dressing()}>
    <h2><Lettering text="What a lovely family"/></h2>
    <NotKept/>
    <Framed portrait={portrait}/>
    <div class="choices">
      <button on.click={save_portrait("portrait", portrait.page)}>"Save the picture"</button>
      <button on.click={game.go_on_dressing()}>"Keep dressing"</button>
      <button class="go" autofocus on.click={game.undress()}>"Everybody undress!"</button>
    </div>
  </dialog.Dialog>
}

fn markup_of(selector: Str) -> Text {
  element = document.query_selector(selector) else panic("the portrait isn't on the page")
  XMLSerializer().serialize_to_string(element)
}

// The file has to bring along the few styles that the drawing gets from the page.
pub fn save_portrait(id: Str, page: Int) {
  picture = `<svg xmlns="http://www.w3.org/2000/svg" stroke-linecap="round" stroke-linejoin="round"`
    + " viewBox='0 0 {stage_width} {stage_height}'>"
    + `<style>.blue, .depths { mix-blend-mode: darken }</style>`
    + "{markup_of("#open-coat")}{markup_of("#{id}")}</svg>"
  Files.download(File([picture], "family-portrait-{page}.svg", type: "image/svg+xml"))
}
