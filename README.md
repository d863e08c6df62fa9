# Nobody Touch the Goat

Dress a fidgety family of animals for their portrait, in clothes that are still wet from the indigo
vat. It's a page of HTML and SVG, written in Stet. Stet's pages are experimental, and this one has
been tried only in Chromium.

    stet run --watch    # serves it on port 8080, with Node 22.15 or later
    stet test           # needs Chromium. With --scripts it checks pixels too, which needs Python 3
    stet prove
    slow/much_dye.py    # and the others in slow/, which take minutes, so the gate leaves them out

## How to play

1. Pick one of the 26 garments. Touch it to add pegs, knots or string, and dunk it.
2. Put it on someone: touch them, press their face under the vat, or drag it from its shelf.
3. It's green, and prints on what it touches, until it has had 12 seconds of air. Cloth under another
   layer gets no air, and a hugger's coat flies open.
4. Wait for the family to settle its grudges, or poke someone. Touch a mark to see who made it.
5. Take the portrait, and have everybody undress. Both pictures go in the album, and can be saved.

A spot that a mark wholly surrounds, such as a star, counts as that mark, unless another mark shows there
or clothes cover it. Touching a mark replays it even with a garment in hand, so to dress someone, touch
them elsewhere.

The blue bar suggests mischief to try. "Freeze!" stops both the family and the air. With a keyboard,
the arrow keys and Enter tie the cloth, and "Marks" lists those in sight at that moment. A coat that's open
and a hat that's in the air hide nothing.

"Stripes" counts whenever a wet sleeve prints on an arm, or on what's worn there, and the bracelets on that
arm keep some of its dye off, whatever the ties. So does any print that lands between two bracelets.

In the markings, the laundry and "Marks", lines that read alike are one line with a count, such as "× 4".
It replays the latest, and "Previous" and "Next" go round the others. A count stays with the word before it.

After three minutes with no touch, click or key, the family nods off. The act that's under way finishes
first, as does a sneeze that's owed, and the air goes on working. Any touch, click or key wakes them,
and does its usual job too.

## Oops!

"Oops!" takes back the last change of clothes, which is putting a garment on someone or taking one off.
Moving one between two animals is two changes. Everyone then wears what they wore just before, in the same
order, and whatever was in hand then is in hand again. Each further press takes back the change before, up
to the last ten, and there's no redo. Its tip says what's next. It works frozen or not.

It's disabled when there's nothing to take back, and during a sneeze. It forgets all changes when a sneeze
ends, when the family undresses, and on coming back, by a reload or from another tab.

It takes back only the clothes. Dye, marks, ties and mischief stay. A garment that goes back on meets the
layers on either side of it afresh, so any green prints, as it does whenever two layers meet.

## What's kept

The browser keeps the game by itself: all dye and the air that it needs, every mark and its replay, who
wears what, the ties, the garment in hand, the mischief, the freeze, and whether they're dressing,
admiring or undressed. No time passes while the page is shut. Coming back closes lists, replays and the
album, wakes the family, and drops any act that was under way or owed. It prints nothing, tickles
nobody and repeats no notice.

- Only one tab plays. Opening another stops it, and "Bring them here" goes on from the newest state.
- If storage is full or refused, play goes on and the page says so. What was kept stays whole, and the
  rest is kept once there's room. Only until then does the browser ask before leaving.
- A kept family that can't be read is left in storage, untouched, even if that happens during play. Play
  goes on with the tab's own family, or a new one, and the page says that it isn't being kept. Only a yes to
  "Keep this one instead" replaces the kept one. New album pages are still kept.
- An album page that can't be read is never written over. The page says so, and goes on without it.
- While a long diary is relived, the page says that the family or the picture is on its way. Meanwhile the
  album can be turned or closed, and that page thrown out.

Each portrait adds a page to the album, with its date and a number that's never used again. Undressing
adds the markings to that page, all drawn blue. Neither picture ever changes, and they go only after a
yes to "Throw it out". "Start afresh" leaves them. Their marks replay by touch or from a list, either
can be saved, and time stops while the album is open. In a wide window the two pictures are side by side.

**How much fits.** A browser gives the site about 5 MB, which is some 500 pages of a family with 300 marks.
What's stored is a diary of the steps that changed the family, and each page has its own copy, up to its
portrait. A first page takes about 1 KB, and one with 300 marks 3 to 10 KB. Each dunk that's tied in a new
way adds up to 1 KB or so (3 KB for knots all over) to every later page of that family. So someone who
ties five new patterns for every portrait, and never starts afresh, has room for about 40 pages.

## Its rules, and how they're checked

The proofs are about the game's record of the family: who wears what, and the dye in each cell, which is
about a pixel wide. Three things that every rule relies on are only tested:

- **The picture.** That the page draws what the record says, in the right place and color.
- **The controls and the clock.** That each press, each act on the stage and each second of air makes the
  right change to the record, once, and that nothing else changes or replaces the family or the album.
- **The shapes.** What each garment is made of and covers, which are hats or coats, and where two posed
  animals touch.

| Rule | Proved | Also only tested |
|-|-|-|
| Only green cloth prints. | All dye is from a dunk or a mark. Every mark is from cloth that was there, was green on that side, and had nothing in the way. In an antic, only a hugger's coat is open. | |
| Green cloth does print. | Whatever is brought against green cloth is marked, except the bracelets. That holds for an antic, for a coat that opens or shuts in a hug, and for a garment that goes on from the hand or is pulled out. | That a meeting prints only once, that each hug ends with the coat shut, and that hats print where a sneeze drops them. |
| Blue is there for good. | No dunk, change of clothes, antic, sneeze or airing removes dye, moves it, or turns blue back to green. "Start afresh" acts only after a yes in a dialog. | That the yes was to that question. |
| Hidden cloth stays green. | A second of air leaves covered dye as it was, and brings all the rest a second nearer to blue. Fresh dye needs 12, and nothing else dries it but a sneeze. | |
| A mark matches its contact. | A mark has exactly the shape of the green that touched it, and keeps that shape for good. | |
| Touching a mark replays it. | Each mark has its own record, which never changes. It says what happened and who took part, dressed and dyed as they were. | Which mark a touch finds, and what the replay acts out and says. |
| Every mark in a list can be replayed from it. | Marks that read alike share one line. None is left out or put in the wrong line, and no line is empty or repeated. | Which marks belong in each list, the counts, and stepping through a line's marks from the latest. |
| Another dip deepens the shade. | A dunk puts fresh dye on just the cloth that it reaches. Once that has aired, it has more coats of blue than before. | Which cloth it reaches, past the ties. |
| Another coat is never paler, and never black. | The color that's chosen for more coats is never paler. Its red, green and blue together fall by at least 5 with each coat from the second to the tenth, and go on falling until the 40th. Its blue is always at least 60, and 30 above its red and its green. | Counting the coats to draw, and that one is deeper than none. That the screen has that color, whatever the dye is on. |
| Lace is a stencil, and bracelets block dye. | One layer can't print on another where a third lies between them. There's no dye in the holes of lace, and none on bracelets. | |
| The boa sets off sneezes. | It tickles a new wearer, and anyone who meets its wearer in an antic. Whoever was tickled last sneezes next, and no sneeze starts while it's off. | Noticing who has it, which waits for a freeze to end. The timing, and that its wearer sneezes again now and then. |
| A sneeze blows hats away and blues a sleeve. | All the dye on every layer of the sneezer's right arm turns blue, and no other dye dries. Each hat moves one head along or off the end, and all else stays on, in the same order. | That no hat prints while it's in the air. |
| A sleeping family makes no marks. | Once they start to nod off, nothing begins but a sneeze that's owed. Once they're asleep, nothing does. | The three minutes, and that a touch, click or key wakes them before it can dress anyone. |
| Coming back gives just the family that was left. | In the same version of the page, a diary always leads to exactly the family that it was written for, with its dye, air, marks, replays and clothes. A diary reads back as it was written. | That each change is stored and the newest is read, even if storage fails. All that's kept besides the diary, such as the ties and the freeze. That coming back starts no act, tickle or notice. |
| Other tabs take no blue away. | Very little: a tab has looked at what's stored at least once before it writes. | That it looks before each write and takes in what it can read, that only one tab plays, and that what isn't kept is handed over. |
| What can't be read isn't written over. | Each write is made only after the locker's check has passed for that key. A text is given up only after a yes in a dialog. | That the check passes only for nothing, or for a text that can be read or was given up. That the yes was to that question, and the warning. |
| An album picture never changes. | Adding a page or its markings changes no page's date, diary or poses, and takes no markings away. Throwing out removes just that page, and only after a yes in a dialog. | That the yes was for that page, that each page shows the family from its own diary, and that the album comes back as it was left. |
| A page's number is never used again. | A new page's number is above every one that the album knows of or is told of. The list has every page, highest first. | That it knows of all those in storage, even pages that were thrown out or can't be read. |
| The album's markings are all blue. | Each animal has only its fur, with the same marks in the same places, all dry. | That it's the fur at the undressing, and the percentages. |
| "Oops!" gives everyone what they had before. | Taking back the latest change gives everyone just the garments that they had before it, in the same order, so long as nothing else has changed their clothes. The last ten changes are remembered, in order. | That every change is noted, and all are forgotten if anything else moves a garment. When it's disabled, the garment in hand, the freeze and the tip. |
| A garment is in one place. | It's never on two animals, or on one twice. | That the one in hand is on nobody. |

The proofs say nothing of a call that panics or never ends. Indexes and `require` lines are checked at
run time, where they aren't proved. Those about dialogs and tabs rest on Stet's experimental model of a page.

These tests do much of the rest:

- Every page test checks the family against a tally of its stains after each event, in case something has
  changed it behind the rules' back. That sees dye go, but not blue that turns back to green.
- home.tests finds every button on every screen and presses it, and then touches, drags and types. None
  may take any blue away, but the yes to "Start afresh". A new screen needs a line there.
- keeping.tests and views/album.tests reload, open second tabs, and fill and spoil the storage. They compare
  saved pictures, and whatever can't be read, byte for byte before and after.
- oops.tests presses "Oops!" after each kind of change, and after everything that makes it forget. Every page
  test also checks, after each event, that the family is dressed as the change that's next to go left them.
- rules/saved.tests pins what's stored, and the dye, marks and outlines that four long diaries lead to.
- test/long_wait.py times two long-lived families on each screen, and checks that the page says they're coming.
- rules/stripes.tests checks "Stripes" against the same dressing without the bracelets.
- views/marks_in_sight.tests compares "Marks" with what's drawn on Gordon, through a hug and a sneeze.
- test/full_album.py kills a real browser and opens it again, and times a reload with 342 marks and 20 pages.
- rules/family.tests compares random dunking, dressing and airing with a plain model. With antics and
  sneezes too, it checks that green cloth never lies against a clean layer.
- views/doll.tests reads all 11 antics back from the SVG, with coats and without. Each animal has to be
  marked where the other's green is drawn on it and nowhere else, to within two cells.
- views/cloth.tests works out from the SVG which mark shows at a point or surrounds it, and touches it.
- views/replay.tests compares each antic's replay with the stage, and follows the other four deeds.
- views/dares.tests and views/performer.tests measure that a notice covers no button and no hint, and
  that a noise hides none of those who make it, from a small phone to a desktop.
- test/shades.py reads the pixels of one to five dips, on the stage and in the saved picture.
- test/blue_on_anything.py reads the pixels of dry dye on every fur and garment, and again with those
  repainted in other colors. test/blue_horns.py does so for Gordon's horns, in each picture.
- test/never_black.py looks for black on every screen after 20 coats. slow/sixty_dips.py and
  slow/forty_hugs.py follow the shades of cloth and fur much further.
- slow/much_dye.py checks that no screen has a blank patch after 60 dips.

## Where the brief was silent

- A mark is green at first too, so one on cloth can be passed on. Fur takes dye but never prints.
- Each of the first ten coats is plainly deeper than the last, and later ones only a little. The screen
  stops changing at the 40th coat, which is (10, 22, 78) in red, green and blue.
- A dip soaks through, but a mark stays on the side that was touched. A wet vest marks the inside of a
  coat, and the outside gives nothing away.
- Two layers print once each time that they meet, however long one lies hidden on the other. Two
  animals print once, at the height of an antic.
- An arm on its own wet vest, a face in a wet sleeve, walking past someone and drips print nothing.
- A coat that flies open lets no air in, and as it falls shut it takes dye but gives none.
- A change of clothes steps an animal out of an antic that has already printed.
- A sneeze blues every layer on the arm that it goes into. It blows each hat one head further away, or
  off the end of the row and back to the wardrobe. Changing a hat meanwhile brings them down at once.
- A garment keeps its ties until they're undone, even after it has been worn. They only act in the vat.
- The three minutes count during a freeze too, though an act that's frozen can't finish. Nobody nods off
  while they're undressed, since nobody fidgets then. Scrolling with a wheel wakes nobody.
- A notice of mischief takes the title's place, so it's out of sight on a page that's scrolled down.
  Those that come together take turns. An antic's noise goes beside its speech, over everyone's heads.
- A change that's made during a sneeze is forgotten when it ends, with the rest. "Oops!" steps an animal out
  of an antic as any change of clothes does, and a boa that it puts back tickles again.
- Over the vat, a touch ties the cloth, even on a mark.
- The album is open at one page at a time, with a tab for each. A page's date is the player's own that day.
- Every saved picture has its page's number, as in family-portrait-3.svg, wherever it's saved from.
- Coming back forgets the tool that was chosen, any part of a second of air, and which grudge each poke
  brings out next.
- What storage won't take goes with the family to another tab. If an album page doesn't fit, the family
  isn't kept either until there's room, so that the two stay in step. Throwing out a page makes room.
- Two tabs that open at the same instant may both stop. "Bring them here" works in either.
- If storage is wiped during play, the next change stores everything again.
- An unreadable page stays in storage and keeps its number. The page says so until "Oh well" is pressed. If
  it's spoiled during play, the tab shows its own copy until a reload, but can't keep any change to it.
- A family that's played in place of an unreadable one goes from tab to tab, but is lost on a reload, and the
  browser doesn't ask first. If the kept one can be read again, it comes back in that one's place.
- Only clothes hide a mark from "Marks" or an album's list, and not a relative who's standing in front.
- Mittens aren't sleeves, and bracelets that are worn over the wet sleeve earn no "Stripes" from a relative.
- Dye fades with the control that it's on, such as a disabled button or the shelf of a garment that's worn.

## Limits

- A reload relives the family's whole diary, so it takes longer as that grows. So does an album page's first
  showing, and turning back to it from another family's page. These are the seconds on our machine, whose
  speed varies by about a third. The pile is every garment but the boa on Gordon, tied all over and wet.

  | Family | Wait | Seconds |
  |-|-|-|
  | The pile, after 3 minutes | A reload | 1.2 |
  | The pile, after 10 minutes | A reload | 2.4 |
  | The pile, after 10 minutes | Its album page | 2.5 |
  | Ordinary dressing, 480 garments put on | A reload | 2.4 |
  | Ordinary dressing, 480 garments put on | A reload while they're undressed | 3.3 |

  The last half second or more of each is drawing, during which a press has to wait.
- Diaries are relived by the code of the day. A change to the rules, the poses or the patterns would change
  every kept family and picture, so it has to keep the old ones for old diaries.
- Once "Oops!" has put a garment back, versions of the page from before that button can't read the diary.
- A tab that still runs an older version can write over a family that it can't read.
- A boa that comes off and goes back on the same animal during a freeze doesn't tickle.
- Dropping text or a file on an animal puts the garment in hand on it.
- After a crash, an older state may show for a moment before the newest comes back.
- Every mark is kept for its replay, so the page grows for as long as marks are made.

## The code

The page is all in site/src. rules/ has the dye, the contacts and the family, with their claims.
geometry/ turns outlines into cells and back, and patterns/ has the outlines. home.stet holds the
family, bookshelf.stet the album, game.stet the rest of the page's state, and views/ draws them.
keeping.stet keeps all that, as stored.stet's texts in locker.stet, and other_tabs.stet talks to other tabs.
coming_back.stet brings it back, and reliving.stet sees that a long diary doesn't hold up the page. saved/ is Stet's record of the stored types.

It uses Stet's look, dialogs, tabs, toasts, tooltips and icons. It leaves extra/zoomable, since an album
picture fits its page and a touch on it is for its marks, and storage's slots and records, since the
family and its pages have to be written in order, by one tab.
It also leaves extra/sortable, which could have
reordered an outfit, because layers may change places only by coming off and going on, which prints.
