# Reviews

## 2027-01-08, at d63dd28

I played the built page in Chromium, and found three small bugs. None loses anything, but the first
question for the owner is about a way to lose the family.

These held up:

- Some 2,400 random steps of dressing, dunking, antics, sneezes, portraits and reloads. About 400 were
  "Oops!", whose outfits, hand and tip always matched a plain model. Each reload drew the same dye.
- Killing the browser, three times. Really filling its storage, passing the family round three tabs, and
  throwing out pages to make room. Going back to the page after another tab had played.
- A double click on the camera, Escape in one dialog over another, page dates at UTC+14 and UTC-11, a
  phone's width, 45 minutes of the game's time with two smugglers, and an album of 500 pages.

### Bugs

Each starts with nothing stored.

**1. Dry dye on Gordon's horns is green for good.** Pick the top hat, dunk it and put it on Gordon. Take the
portrait, undress, and wait 15 seconds.

- The whole mark should be blue. SPEC.md has the air turn dye blue, and green means that it's wet. README.md
  says that the album's markings are all blue, with 30 more blue than green.
- His forehead is (95, 139, 221) in red, green and blue, but his horns are a grey-green (95, 139, 139), on the
  stage and in the album's markings. The nightcap does the same, and "Bless you" asks for a wet hat on him.

**2. "Marks" leaves out marks that an open coat or a flying hat has bared.** Dunk the vest, put it on Gordon
and take it off. Wait 13 seconds, put the dry overcoat on him, poke him, and freeze during the hug.

- The stars on his tummy are in full view, and touching them replays them. So "Marks" should list that mark,
  as README.md says that it lists those in sight, and it's how a keyboard replays them. An album page of the
  same moment does list it.
- It says "None are showing." So it does for a mark under a hat, when frozen with the hats in the air.

**3. A boa that comes off and goes back on during a freeze doesn't tickle.** Put the boa on Little Pip, let
the sneeze end, and freeze. Take it off, press "Oops!" or "Put it on Little Pip", and unfreeze.

- She should sneeze next, as she does at once without the freeze. README.md says that the boa "tickles
  whoever is given it", and that "a boa that it puts back tickles again".
- Nobody is tickled. The family rests for three seconds, and goes on to an ordinary antic.

### For the owner to decide

1. **Should a tab ever write over a family that it can't read?** README.md says only that older versions
   can't read a diary once "Oops!" has put a garment back. They also erase it.
   - I left a tab open on the version before "Oops!" (7c219ce). In a second tab, on this version, I smuggled the
     vest, took it off and pressed "Oops!". "Bring them here" in the first tab then stored its own stale family,
     with no warning. Gordon's clothes and all four marks were gone for good, in both tabs.
   - After a rollback the page does warn, but picking up a garment erases the kept family, and going forward
     again doesn't bring it back.
   - This version will do the same to the next: a stopped tab silently wrote over a diary that had an unknown
     step. An unreadable album page, by contrast, is left in storage.
2. **Should "Oops!" leave new marks?** Smuggle the vest, take it off by mistake, and press "Oops!". Gordon's
   stars, which had one coat, now have three: one more from the slip, and one from taking it back. README.md
   says that it prints, but the ticket doesn't, and blue can't be undone.
3. **Is it enough that only a mouse or a keyboard gets the tip of "Oops!"?** On a touch screen a long press
   shows none, and with a mouse it stays hidden from one press to the next. There's no redo.
4. **Is a long-lived family quick enough?** A reload took 4.5 seconds with 281 marks and 30 pages, which is
   28 minutes of busy dressing, and 4.8 with 398 marks. That grows until "Start afresh". An album with two
   families is slow on more than a page's first showing: after a reload, each turn from the new family's page
   to the old one's froze the page for 3.5 to 4 seconds.
