# Reviews

## 2027-01-08, at d63dd28

I played the built page in Chromium. One small bug from then is still open.

These held up:

- Some 2,400 random steps of dressing, dunking, antics, sneezes, portraits and reloads. About 400 were
  "Oops!", whose outfits, hand and tip always matched a plain model. Each reload drew the same dye.
- Killing the browser, three times. Really filling its storage, passing the family round three tabs, and
  throwing out pages to make room. Going back to the page after another tab had played.
- A double click on the camera, Escape in one dialog over another, page dates at UTC+14 and UTC-11, a
  phone's width, 45 minutes of the game's time with two smugglers, and an album of 500 pages.

### Bug

It starts with nothing stored.

**A boa that comes off and goes back on during a freeze doesn't tickle.** Put the boa on Little Pip, let
the sneeze end, and freeze. Take it off, press "Oops!" or "Put it on Little Pip", and unfreeze.

- She should sneeze next, as she does at once without the freeze. README.md says that the boa "tickles
  whoever is given it", and that "a boa that it puts back tickles again".
- Nobody is tickled. The family rests for three seconds, and goes on to an ordinary antic.

## 2027-01-08, second review, at a9a6a42

I played the built page in Chromium, where the first review hadn't looked. One small bug from then is still open.

These held up:

- Three families and 13 album pages that were kept by older versions (24ee19a and 7c219ce) came back with
  the same dye, clothes and pictures. Storage that's blocked is reported, and storage that's wiped is refilled.
- A whole game by keyboard, Enter held down on the camera and on both questions, 24 real drags, and tying
  by touch at four widths. "All over" ties all 26 garments with star pegs, knots and string.
- An actor in a bathrobe, mittens and a sun hat overlaps no bystander at the height of any of the 11 antics.
  Each of the 96 lines in a random family's lists replays with a mark.
- Saved pictures of a hug, a sneeze and the markings. Dark mode, forced colors, a phone on its side, four
  other languages, and counts at 64 widths.

### Bug

It starts with nothing stored.

**Dropping anything on an animal dresses it.** Dunk the vest. Double-click a word in the blue bar and drag it
onto Aunt Maud, or drop a file on her, such as a saved portrait.

- Nothing should happen. README.md gives three ways to put a garment on, and the only drag is from its shelf.
- She's given the wet vest, which prints on her fur. "Oops!" takes the vest back, but the mark is there for good.
