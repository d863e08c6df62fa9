// The portrait, which catches the family at whatever they were doing.
import browser
import widgets/dialog
import ../game { Portrait }
import ../rules/pose { stage_height, stage_width }
import ./backdrop { Backdrop }
import ./flying_hats { FlyingHats }
import ./lettering { Lettering }
import ./performer { Performer, back_to_front }
import ./warnings { NotKept }

// `id` is what the drawing is saved by.
pub view Frame(id: Literal, height: F64, label: Str, children: view()) {
  <div class="framed">
    <svg viewBox="0 0 {stage_width} {height}" role="img" aria-label={label}>
      <g id={id}>children()</g>
    </svg>
  </div>
}

pub view PortraitPicture(portrait: Portrait, id: Literal = "portrait") {
  live playing = portrait.sitting.playing

  <Frame id={id} height={stage_height} label="The family portrait">
    <Backdrop/>
    for animal in back_to_front(@playing) {
      <Performer
        figure={portrait.family.figure(animal)}
        playing={@playing}
        resting_mood={:gleeful}
      />
    }
    <FlyingHats family={portrait.family} playing={@playing}/>
  </Frame>
}

pub view Unveiling(portrait: Portrait) {
  <dialog.Dialog class="unveiling" aria-label="The portrait" on.close={game.go_on_dressing()}>
    <h2><Lettering text="What a lovely family"/></h2>
    <NotKept/>
    <PortraitPicture portrait={portrait}/>
    <div class="choices">
      <button on.click={save_portrait("portrait", portrait.page)}>"Save the picture"</button>
      <button on.click={game.go_on_dressing()}>"Keep dressing"</button>
      <button class="go" autofocus on.click={game.undress()}>"Everybody undress!"</button>
    </div>
  </dialog.Dialog>
}

fn markup_of(selector: Str) -> Text {
  element = document.query_selector(selector) else panic("the picture isn't on the page")
  XMLSerializer().serialize_to_string(element)
}

// The file has to bring along the few styles that the drawing gets from the page.
pub fn save(id: Str, height: F64, name: Str) {
  picture = `<svg xmlns="http://www.w3.org/2000/svg" stroke-linecap="round" stroke-linejoin="round"`
    + " viewBox='0 0 {stage_width} {height}'>"
    + `<style>.blue, .lines-behind { mix-blend-mode: darken } .dyed { isolation: isolate }</style>`
    + "{markup_of("#open-coat")}{markup_of("#{id}")}</svg>"
  Files.download(File([picture], name, type: "image/svg+xml"))
}

pub fn save_portrait(id: Str, page: Int) { save(id, stage_height, "family-portrait-{page}.svg") }
