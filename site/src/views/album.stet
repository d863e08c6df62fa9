// The album, which is open at one page at a time.
import icons { Icon }
import locale
import widgets/dialog
import widgets/tabs
import ../bookshelf
import ../game { Portrait }
import ../rules/album { AlbumPage }
import ../rules/family { Family }
import ../rules/sight { marks_in_sight }
import ./asking { AskingButton }
import ./lettering { Lettering }
import ./mark_list { Stories }
import ./markings { MarkingsPicture, save_markings }
import ./portrait { PortraitPicture, save_portrait }
import ./warnings { NotKept }

pub view AlbumButton() {
  <button on.click={bookshelf.open()}><Icon name={icons.book_open}/>"Album"</button>
}

pub view OpenAlbum() {
  <dialog.Dialog class="album" aria-label="The album" on.close={bookshelf.close()}>
    <div class="top">
      <h2><Lettering text="The album"/></h2>
      <button class="sunny" autofocus on.click={bookshelf.close()}>"Close the album"</button>
      <NotKept/>
    </div>
    if bookshelf.turned_to is some(number) {
      <tabs.Tabs
        id="album"
        aria-label="Pages"
        items={bookshelf.book.newest_first()}
        selected={number}
        on.select={bookshelf.turn_to(value)}
      >
        view label(tab) { "Page {tab}" }
      </tabs.Tabs>
      <tabs.Panel id="album">
        <Spread key={number} number={number} page={bookshelf.book.pages[number]}/>
      </tabs.Panel>
    } else {
      <p class="blank">
        "There are no pages yet. Take the portrait to add one, and have everybody undress to add "
        "their markings."
      </p>
    }
  </dialog.Dialog>
}

view Spread(number: Int, page: AlbumPage) {
  <div class="top">
    <h3>"Page {number}, {locale.date(page.date, style: :long)}"</h3>
    <AskingButton request={:throw_out(number)}>"Throw it out"</AskingButton>
  </div>
  if bookshelf.shown_family is some(family) {
    <Pictures number={number} page={page} family={family}/>
  } else {
    <p class="blank" role="status">"The picture is on its way…"</p>
  }
}

view Pictures(number: Int, page: AlbumPage, family: Family) {
  <div class="pictures" class.both={page.has_markings}>
    <div class="picture" role="group" aria-label="The portrait">
      <PortraitPicture
        id="album-portrait"
        portrait={Portrait { page: number, family, sitting: page.sitting }}
      />
      <button on.click={save_portrait("album-portrait", number)}>"Save the portrait"</button>
      <Stories marks={marks_in_sight(family, page.sitting.playing)}/>
    </div>
    if page.has_markings {
      <div class="picture" role="group" aria-label="The markings">
        <MarkingsPicture family={family} id="album-markings"/>
        <button on.click={save_markings("album-markings", number)}>"Save the markings"</button>
        <Stories marks={family.marks.filter(mark => mark.print.onto is :fur(_))}/>
      </div>
    } else {
      <p class="blank">"They kept their clothes on, so this page has no markings."</p>
    }
  </div>
}
