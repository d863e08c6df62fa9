# Reviews

## 2027-01-08, at d63dd28

I played the built page in Chromium, and found three small bugs. None loses anything, but the first
question for the owner is about a way to lose the family.

These held up:

- Some 2,400 random steps of dressing, dunking, antics, sneezes, portraits and reloads. About 400 were
  "Oops!", whose outfits, hand and tip always matched a plain model. Each reload drew the same dye.
- Killing the browser, three times. Really filling its storage, passing the family round three tabs, and
  throwing out pages to make room. Going back to the page after another tab had played.
- A double click on the camera, Escape in one dialog over another, page dates at UTC+14 and UTC-11, a
  phone's width, 45 minutes of the game's time with two smugglers, and an album of 500 pages.

### Bugs

Each starts with nothing stored.

**1. Dry dye on Gordon's horns is green for good.** Pick the top hat, dunk it and put it on Gordon. Take the
portrait, undress, and wait 15 seconds.

- The whole mark should be blue. SPEC.md has the air turn dye blue, and green means that it's wet. README.md
  says that the album's markings are all blue, with 30 more blue than green.
- His forehead is (95, 139, 221) in red, green and blue, but his horns are a grey-green (95, 139, 139), on the
  stage and in the album's markings. The nightcap does the same, and "Bless you" asks for a wet hat on him.

**2. "Marks" leaves out marks that an open coat or a flying hat has bared.** Dunk the vest, put it on Gordon
and take it off. Wait 13 seconds, put the dry overcoat on him, poke him, and freeze during the hug.

- The stars on his tummy are in full view, and touching them replays them. So "Marks" should list that mark,
  as README.md says that it lists those in sight, and it's how a keyboard replays them. An album page of the
  same moment does list it.
- It says "None are showing." So it does for a mark under a hat, when frozen with the hats in the air.

**3. A boa that comes off and goes back on during a freeze doesn't tickle.** Put the boa on Little Pip, let
the sneeze end, and freeze. Take it off, press "Oops!" or "Put it on Little Pip", and unfreeze.

- She should sneeze next, as she does at once without the freeze. README.md says that the boa "tickles
  whoever is given it", and that "a boa that it puts back tickles again".
- Nobody is tickled. The family rests for three seconds, and goes on to an ordinary antic.

### For the owner to decide

1. **Should a tab ever write over a family that it can't read?** README.md says only that older versions
   can't read a diary once "Oops!" has put a garment back. They also erase it.
   - I left a tab open on the version before "Oops!" (7c219ce). In a second tab, on this version, I smuggled the
     vest, took it off and pressed "Oops!". "Bring them here" in the first tab then stored its own stale family,
     with no warning. Gordon's clothes and all four marks were gone for good, in both tabs.
   - After a rollback the page does warn, but picking up a garment erases the kept family, and going forward
     again doesn't bring it back.
   - This version will do the same to the next: a stopped tab silently wrote over a diary that had an unknown
     step. An unreadable album page, by contrast, is left in storage.
2. **Should "Oops!" leave new marks?** Smuggle the vest, take it off by mistake, and press "Oops!". Gordon's
   stars, which had one coat, now have three: one more from the slip, and one from taking it back. README.md
   says that it prints, but the ticket doesn't, and blue can't be undone.
3. **Is it enough that only a mouse or a keyboard gets the tip of "Oops!"?** On a touch screen a long press
   shows none, and with a mouse it stays hidden from one press to the next. There's no redo.
4. **Is a long-lived family quick enough?** A reload took 4.5 seconds with 281 marks and 30 pages, which is
   28 minutes of busy dressing, and 4.8 with 398 marks. That grows until "Start afresh". An album with two
   families is slow on more than a page's first showing: after a reload, each turn from the new family's page
   to the old one's froze the page for 3.5 to 4 seconds.

## 2027-01-08, second review, at a9a6a42

I played the built page in Chromium, where the first review hadn't looked, and found three bugs. None loses
anything, but the first can keep a player out for minutes. The code is the same, so the first review still stands.

These held up:

- Three families and 13 album pages that were kept by older versions (24ee19a and 7c219ce) came back with
  the same dye, clothes and pictures. Storage that's blocked is reported, and storage that's wiped is refilled.
- A whole game by keyboard, Enter held down on the camera and on both questions, 24 real drags, and tying
  by touch at four widths. "All over" ties all 26 garments with star pegs, knots and string.
- An actor in a bathrobe, mittens and a sun hat overlaps no bystander at the height of any of the 11 antics.
  Each of the 96 lines in a random family's lists replays with a mark.
- Saved pictures of a hug, a sneeze and the markings. Dark mode, forced colors, a phone on its side, four
  other languages, and counts at 64 widths.

### Bugs

Each starts with nothing stored.

**1. After the whole wardrobe has been piled on Gordon, coming back takes minutes.** For each garment but the
boa, in the shelves' order, pick it and press "All over", "Dunk it!" and "Put it on Gordon". Then just watch,
pressing a key now and then so that they stay awake, and reload.

- The family should be back in seconds. README.md warns that a reload slows as the diary grows, but its
  figure is 1 to 4 seconds, and this is one sitting with about 30 KB stored.
- The page stays blank, with nothing to say that it's working, for this long:

  | Watched for | Marks | Reload |
  |-|-|-|
  | 3 minutes, with no key at all | 453 | 13 s |
  | 10 minutes | 1,135 | 44 s |
  | 20 minutes | 2,196 | 121 s |

- "Start afresh" doesn't end it. With a portrait of the 10-minute family as the newest page, a reload took
  half a second, but "Album" then froze the page for 40 seconds. A page can't be thrown out until it's shown.
- The first row was played in real time. The other two were played on a faster clock, and reloaded on the real one.
  Eight wet garments with no added ties took 7 seconds after 30 minutes, which is the first review's question 4.

**2. Doing just what "Stripes" asks doesn't always count.** Put the bracelets on Gordon. Pick the overcoat,
press "All over" with the star peg, dunk it and put it on him.

- "Stripes" should be done. Its hint is "Put them on first, and then a long, wet sleeve", and with the clothes
  off, the bracelets' bands are plain on his arms.
- There's no notice, and it stays at "Mischief: 0 of 7". The same goes for the overcoat knotted all over, and for
  the lace blouse with no ties. A jumper with the same ties counts, as does the short-sleeved T-shirt.

**3. Dropping anything on an animal dresses it.** Dunk the vest. Double-click a word in the blue bar and drag it
onto Aunt Maud, or drop a file on her, such as a saved portrait.

- Nothing should happen. README.md gives three ways to put a garment on, and the only drag is from its shelf.
- She's given the wet vest, which prints on her fur. "Oops!" takes the vest back, but the mark is there for good.
