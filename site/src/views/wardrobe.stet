// The shelves of clothes.
import ../game
import ../home
import ../rules/cast { Garment, Shelf }
import ./cloth { Flat, Thumbnail }

pub view Wardrobe() {
  <section class="wardrobe" aria-label="Wardrobe">
    for shelf in Shelf.all {
      <div class="shelf shelf-{shelf.name}" role="group" aria-label={shelf.title}>
        for garment in Garment.all.filter(garment => garment.shelf == shelf) {
          <Hanger garment={garment}/>
        }
      </div>
    }
  </section>
}

view Hanger(garment: Garment) {
  live wearer = home.family.wearer(garment)
  live layer = home.family.layer(:garment(garment))

  <button
    class="hanger"
    aria-pressed={game.held?.garment == garment}
    class.worn={@wearer is not none}
    data-tip={@wearer.map(animal => "{animal.title} has this on")}
    draggable="true"
    on.dragstart={game.pick_up(garment)}
    on.click={game.pick_up(garment)}
  >
    <Thumbnail><g id="shelved-{garment.name}"><Flat layer={@layer} detail={:small}/></g></Thumbnail>
    {garment.title}
  </button>
}
