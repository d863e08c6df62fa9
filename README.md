# Nobody Touch the Goat

Dress a fidgety family of animals for their portrait, in clothes that are still wet from the indigo
vat. It's a page of HTML and SVG, written in Stet. Stet's pages are experimental, and this one has
been tried only in Chromium.

    stet run --watch    # serves it on port 8080, with Node 22.15 or later
    stet test
    stet prove

## How to play

1. Pick one of the 26 garments. Touch it to add pegs, knots or string, and dunk it.
2. Put it on someone: touch them, press their face under the vat, or drag it from its shelf.
3. It's green, and prints on what it touches, until it has had 12 seconds of air. Cloth under another
   layer gets no air, and a hugger's coat flies open.
4. Wait for the family to settle its grudges, or poke someone. Touch a mark to see who made it.
5. Take the portrait, which you can save, and have everybody undress.

The blue bar suggests mischief to try. "Freeze!" stops both the family and the air. With a keyboard,
"All over" ties a garment, and every mark has a button once the family has undressed.

## Its rules, and how they're checked

Dye is kept in cells about a pixel wide. The proofs are about those cells, and not about the picture.

| Rule | Proved | Only tested |
|-|-|-|
| Only green cloth prints. | What one layer prints on another is exactly its green cloth where the two touch. | That dressing, undressing, antics and sneezes bring the right layers together and apply their prints. |
| Blue is there for good. | Nothing that can be done to a family removes dye, moves it, or turns blue back to green. | That the page keeps the same family until you start afresh. |
| Hidden cloth stays green. | A layer shows just where no other covers it. Airing one part of a layer doesn't change what the rest can print. | That each layer is aired just where it shows, once a second. |
| A mark matches its contact. | All dye that didn't come from the vat has a recorded contact with the same shape and place, and that record never changes. | Finding which cells of two posed animals touch, and drawing a mark there. |
| Touching a mark replays it. | Every mark has a record, as above. | The replay, and who it names. |
| Another dip deepens the shade. | After a dip and a full airing, every cell of cloth that both reached has more coats of blue than before. | Which cells a dunk reaches past the ties, and that each coat is drawn. |
| Lace is a stencil, and bracelets block dye. | One layer can't print on another where a third lies between them. Bracelets never take dye. | Where the holes and the bracelets are. |
| The boa sets off sneezes. | Nothing. | All of it. |

Two tests do much of the work. One compares random dunking, dressing and airing with a plain model.
The other reads a hug back from the SVG, and checks that the aunt's mark lies where the vest's green
did. That more coats look darker comes from the style sheet, and was only checked by eye. After many
coats the cloth is nearly black, and one more is hard to see.

## Where the brief was silent

- A mark is green at first too, so one on cloth can be passed on. Fur takes dye but never prints.
- A dip soaks through, but a mark stays on the side that was touched. A wet vest marks the inside of a
  coat, and the outside gives nothing away.
- Two layers print once each time that they meet, and two animals once at the height of an antic.
  Walking past someone isn't touching them, an animal's arms don't print on itself, and drips mark
  nothing. A coat that flies open lets no air in.
- A sneeze blues every layer on the arm that it goes into. It blows each hat one head further away, or
  off the end of the row and back to the wardrobe.
- Over the vat, a touch ties the cloth, even on a mark.
- Nothing is stored, so reloading the page fetches a fresh family, as "Start afresh" does.

## The code

It's all in site/src. rules/ has the dye, the contacts and the family, with their claims. geometry/
turns outlines into cells and back, and patterns/ has the outlines. game.stet holds the page's state,
and views/ draws it.

It uses Stet's look, dialogs, toasts, tooltips and icons. It leaves extra/sortable, which could have
reordered an outfit, because layers may change places only by coming off and going on, which prints.
