# Nobody Touch the Goat

Nobody Touch the Goat is a dressing-up game. You dress a fidgety family of five animals for their
portrait, in clothes that are still wet from the indigo vat. Wet cloth is green, and it prints on whatever
it touches until the air turns it blue. So you can hide a wet vest under a coat, wait for the goat to hug
his aunt, and see where the dye ends up.

The game is a web page of HTML and SVG, written in Stet. To start it, you need Stet, and Node 22.15 or
later. Run this in the project's folder, and open the address that it prints, which is on port 8080.

    stet run --watch

Stet's pages are experimental, and this one has been tried only in Chromium.

## A first game

The browser keeps your game, so use a private window if you've played before. You begin with a vest
hanging over the vat, with nine star pegs on it. The goat in the middle of the row is Gordon.

1. Press **Freeze!**, which stops both the family and the air, so that you can take your time. If that
   catches someone in the middle of an antic, reload the page. They go back to their places, still frozen.
2. Press **Dunk it!** The vest comes up green, except under its pegs. The line below the vat says
   "The vest: green for 12 more seconds".
3. Press Gordon's face, which is the middle one of the five under the vat. He now has the vest on, and the
   blue bar says "Quick, put a coat over it before the air turns it blue!"
4. Press **overcoat** on the shelves, and then press Gordon's face again. The coat hides the vest, and the
   bar says "Hidden cloth stays green. Now wait for a hug, or touch the goat."
5. Press the name **Gordon** on the card under him, which pokes him. Nothing moves yet.
6. Read step 7 first, and then press **Freeze!** again. Gordon says "Sorry I ate your wedding hat!", his
   coat flies open, and he hugs Aunt Maud. A notice says "Mischief done: Smuggler!"
7. Press **Take the portrait** as soon as he's back in his place, because the next antic begins about three
   seconds later. The portrait shows a green, starry print on Aunt Maud.
8. Press **Everybody undress!** Gordon is "28% indigo", Aunt Maud is "18% indigo", and the other three are
   "Spotless". Their marks turn blue within 12 seconds.
9. Press **From the vest, when Gordon hugged Aunt Maud**. The hug is replayed, under the words "Gordon
   hugged Aunt Maud, and the vest printed on her fur." Press **I knew it** to close it.
10. Press **Album**. Page 1 has the portrait and the markings, and you can save either one.
11. Press **Close the album**, and then **Dress them again**. Their marks stay, and the bar suggests the
    next mischief: "Lace is a stencil. Put some on bare fur, and something wet on top."

## What is proved, and what is only tested

The proofs are about the game's record of the family, which says who wears what and where the dye is. In
that record, only green cloth prints, hidden cloth stays green, and blue is there for good. A mark has
just the shape of its contact, and another dip always deepens the shade. The game is stored as a diary
of steps, which in the same version of the page leads back to just the family that it was written for.

It's only tested that the page draws that record, and that each press and each second changes it in the
right way. The shapes of the clothes and the poses are only tested too, as are the mischief and nearly
all that's done with storage and other tabs. [The details](#how-each-rule-is-checked) are further down.

## The rules

### Tying and dyeing

- There are 26 garments. Touch the one over the vat to add pegs, knots or string. A touch there always ties
  the cloth, even on a mark. With a keyboard, the arrow keys aim and Enter ties.
- A garment keeps its ties until they're undone, even after it has been worn. They act only in the vat.
- Dye is green until it has had 12 seconds of air. Cloth under another layer gets no air, even while a coat
  flies open.
- Each of the first ten coats of blue is plainly deeper than the last, and later ones only a little. The
  screen stops changing at the 40th coat, which is (10, 22, 78) in red, green and blue.
- Dye fades with the control that it's on, such as a disabled button or the shelf of a garment that's worn.

### Dressing and printing

- To put a garment on someone, touch them, press their face under the vat, or drag it from its shelf.
- Green cloth prints on what it touches. A mark is green at first too, so one on cloth can be passed on.
  Fur takes dye but never prints.
- A dip soaks through, but a mark stays on the side that was touched. A wet vest marks the inside of a
  coat, and the outside gives nothing away.
- Two layers print once each time that they meet, however long one lies hidden on the other.
- Nothing is printed by an arm on its own wet vest, a face in a wet sleeve, walking past someone, or drips.

### Antics, sneezes and sleep

- The family settles its grudges in antics, by itself or when you poke someone. Two animals print once, at
  the height of an antic. Its noise is shown beside its speech, over everyone's heads.
- A hugger's coat flies open. As it falls shut, it takes dye but gives none.
- Any change of clothes, even by "Oops!", steps an animal out of an antic that has already printed.
- The boa tickles whoever is given it, or is given it back by "Oops!", and sets off a sneeze.
- A sneeze blues every layer on the arm that it goes into. It blows each hat one head further away, or off
  the end of the row and back to the wardrobe. Changing a hat meanwhile brings them all down at once.
- "Freeze!" stops both the family and the air.
- After three minutes with no touch, click or key, the family nods off, and the air goes on working. The act
  that's under way finishes first, as does a sneeze that's owed. The minutes count during a freeze too,
  though a frozen act can't finish. Nobody fidgets while they're undressed, so nobody nods off then.
- Any touch, click or key wakes them, and does its usual job too. Scrolling with a wheel wakes nobody.

### Marks and replays

- Touching a mark replays who made it, even with a garment in hand, so to dress someone, touch them
  elsewhere. A spot that a mark wholly surrounds, such as a star, counts as that mark, unless another mark
  shows there or clothes cover it.
- "Marks" lists those in sight at that moment, so that a keyboard can replay them. Only clothes hide a mark
  from that list or an album's. An open coat, a hat in the air and a relative in front hide nothing.
- In the markings, the laundry and "Marks", lines that read alike are one line with a count, such as "× 4",
  which stays with the word before it. The line replays the latest mark, and "Previous" and "Next" go round
  the others.

### Mischief

- The blue bar suggests mischief to try. When some is done, a notice takes the title's place, so it's out
  of sight on a page that's scrolled down. Notices that come together take turns.
- "Stripes" counts whenever a wet sleeve prints on an arm, or on what's worn there, and the bracelets on
  that arm keep some of its dye off, whatever the ties. So does any print that lands between two bracelets.
  Mittens aren't sleeves, and bracelets that are worn over the wet sleeve earn nothing from a relative.

### "Oops!"

- "Oops!" takes back the last change of clothes, frozen or not, and its tip says which that is. A change is
  putting a garment on someone or taking one off, so moving one between two animals is two changes.
- Everyone then wears what they wore just before, in the same order, and whatever was in hand then is in
  hand again. Each further press takes back the change before, up to the last ten, and there's no redo.
- It takes back only the clothes, so dye, marks, ties and mischief stay. A garment that goes back on meets
  the layers on either side of it afresh, and any green prints.
- It's disabled during a sneeze, and when there's nothing to take back. It forgets all changes when a sneeze
  ends, even those made during the sneeze. It also forgets them when the family undresses or comes back.

### Portraits and the album

- Each portrait adds a page to the album, with the player's own date and a number that's never used again.
  Undressing adds the markings to that page, all drawn blue.
- Neither picture ever changes. They go only after a yes to "Throw it out", and "Start afresh" leaves them.
- The album is open at one page at a time, with a tab for each, and time stops while it's open. In a wide
  window the two pictures are side by side. Their marks replay by touch or from a list.
- Either picture can be saved. Its file has the page's number, as in family-portrait-3.svg, wherever it's
  saved from.

### Coming back

The family comes back after a reload, or from another tab.

- The browser keeps all dye and the air that it needs, every mark and its replay, who wears what, the ties,
  the garment in hand, the mischief, the freeze, and whether they're dressing, admiring or undressed. No
  time passes while the page is shut.
- Coming back closes lists, replays and the album, and wakes the family. It prints nothing, tickles nobody
  and repeats no notice. It forgets any act that was under way or owed, the tool that was chosen, any part
  of a second of air, and which grudge each poke brings out next.
- While a long diary is relived, the page says that the family or the picture is on its way. Meanwhile the
  album can be turned or closed, and that page can be thrown out.
- Only one tab plays. Opening another stops it, and "Bring them here" goes on from the newest state. Two
  tabs that open at the same instant may both stop, and then that button works in either.

### When storage goes wrong

- If storage is full or refused, play goes on and the page says so. What was kept stays whole. The rest
  goes with the family from tab to tab, and is kept once there's room. Only until then does the browser ask
  before leaving.
- If an album page doesn't fit, the family isn't kept either until there's room, so that the two stay in
  step. Throwing out a page makes room.
- If storage is wiped during play, the next change stores everything again.
- A kept family that can't be read is left in storage, untouched, even if that happens during play. Only a
  yes to "Keep this one instead" replaces it. If it can be read again, it comes back.
- In its place, play goes on with the tab's own family, or a new one, and the page says that this one isn't
  being kept. It goes from tab to tab, but it's lost on a reload, and the browser doesn't ask first. New
  album pages are still kept.
- An album page that can't be read is never written over, and keeps its number. The album goes on without
  it, and the page says so until "Oh well" is pressed. If it's spoiled during play, the tab shows its own
  copy until a reload, but can't keep any change to it.

## Limits

- A boa that comes off and goes back on the same animal during a freeze doesn't tickle.
- Dropping text or a file on an animal puts the garment in hand on it.
- A tab that still runs an older version can write over a family that it can't read. Once "Oops!" has put a
  garment back, versions from before that button can't read the diary.
- After a crash, an older state may show for a moment before the newest comes back.
- Every mark is kept for its replay, so the page grows for as long as marks are made.
- A browser gives the site about 5 MB, which is some 500 pages of a family with 300 marks. What's stored is
  a diary of the steps that changed the family, and each page has its own copy, up to its portrait. A first
  page takes about 1 KB, and one with 300 marks takes 3 to 10 KB. Each dunk that's tied in a new way adds up
  to 1 KB or so (3 KB for knots all over) to every later page of that family. So someone who ties five new
  patterns for every portrait, and never starts afresh, has room for about 40 pages.
- A reload relives the family's whole diary, so it takes longer as that grows. So does an album page's first
  showing, and turning back to it from another family's page. These are the seconds on our machine, whose
  speed varies by about a third. The pile is every garment but the boa on Gordon, tied all over and wet.

  | Family | Wait | Seconds |
  |-|-|-|
  | The pile, after 3 minutes | A reload | 1.2 |
  | The pile, after 10 minutes | A reload | 2.4 |
  | The pile, after 10 minutes | Its album page | 2.5 |
  | Ordinary dressing, 480 garments put on | A reload | 2.4 |
  | Ordinary dressing, 480 garments put on | A reload while they're undressed | 3.3 |

  The last half second or more of each is drawing, during which a press has to wait.
- Diaries are relived by the code of the day. A change to the rules, the poses or the patterns would change
  every kept family and picture, so it has to keep the old ones for old diaries.

## How each rule is checked

    stet prove
    stet test           # needs Chromium. With --scripts it checks pixels too, which needs Python 3
    slow/much_dye.py    # and the others in slow/, which take minutes, so the gate leaves them out

The record that the proofs are about has the dye in each cell, which is about a pixel wide. Three things
that every rule relies on are only tested:

- **The picture.** That the page draws what the record says, in the right place and color.
- **The controls and the clock.** That each press, each act on the stage and each second of air makes the
  right change to the record, once, and that nothing else changes or replaces the family or the album.
- **The shapes.** What each garment is made of and covers, which are hats or coats, and where two posed
  animals touch.

| Rule | Proved | Also only tested |
|-|-|-|
| Only green cloth prints. | All dye is from a dunk or a mark. Every mark is from cloth that was there, was green on that side, and had nothing in the way. In an antic, only a hugger's coat is open. | |
| Green cloth does print. | Whatever is brought against green cloth is marked, except the bracelets. That holds for an antic, for a coat that opens or shuts in a hug, and for a garment that goes on from the hand or is pulled out. | That a meeting prints only once, that each hug ends with the coat shut, and that hats print where a sneeze drops them. |
| Blue is there for good. | No dunk, change of clothes, antic, sneeze or airing removes dye, moves it, or turns blue back to green. "Start afresh" acts only after a yes in a dialog. | That the yes was to that question. |
| Hidden cloth stays green. | A second of air leaves covered dye as it was, and brings all the rest a second nearer to blue. Fresh dye needs 12, and nothing else dries it but a sneeze. | |
| A mark matches its contact. | A mark has exactly the shape of the green that touched it, and keeps that shape for good. | |
| Touching a mark replays it. | Each mark has its own record, which never changes. It says what happened and who took part, dressed and dyed as they were. | Which mark a touch finds, and what the replay acts out and says. |
| Every mark in a list can be replayed from it. | Marks that read alike share one line. None is left out or put in the wrong line, and no line is empty or repeated. | Which marks belong in each list, the counts, and stepping through a line's marks from the latest. |
| Another dip deepens the shade. | A dunk puts fresh dye on just the cloth that it reaches. Once that has aired, it has more coats of blue than before. | Which cloth it reaches, past the ties. |
| Another coat is never paler, and never black. | The color that's chosen for more coats is never paler. Its red, green and blue together fall by at least 5 with each coat from the second to the tenth, and go on falling until the 40th. Its blue is always at least 60, and 30 above its red and its green. | Counting the coats to draw, and that one is deeper than none. That the screen has that color, whatever the dye is on. |
| Lace is a stencil, and bracelets block dye. | One layer can't print on another where a third lies between them. There's no dye in the holes of lace, and none on bracelets. | |
| The boa sets off sneezes. | It tickles a new wearer, and anyone who meets its wearer in an antic. Whoever was tickled last sneezes next, and no sneeze starts while it's off. | Noticing who has it, which waits for a freeze to end. The timing, and that its wearer sneezes again now and then. |
| A sneeze blows hats away and blues a sleeve. | All the dye on every layer of the sneezer's right arm turns blue, and no other dye dries. Each hat moves one head along or off the end, and all else stays on, in the same order. | That no hat prints while it's in the air. |
| A sleeping family makes no marks. | Once they start to nod off, nothing begins but a sneeze that's owed. Once they're asleep, nothing does. | The three minutes, and that a touch, click or key wakes them before it can dress anyone. |
| Coming back gives just the family that was left. | In the same version of the page, a diary always leads to exactly the family that it was written for, with its dye, air, marks, replays and clothes. A diary reads back as it was written. | That each change is stored and the newest is read, even if storage fails. All that's kept besides the diary, such as the ties and the freeze. That coming back starts no act, tickle or notice. |
| Other tabs take no blue away. | Very little: a tab has looked at what's stored at least once before it writes. | That it looks before each write and takes in what it can read, that only one tab plays, and that what isn't kept is handed over. |
| What can't be read isn't written over. | Each write is made only after the locker's check has passed for that key. A text is given up only after a yes in a dialog. | That the check passes only for nothing, or for a text that can be read or was given up. That the yes was to that question, and the warning. |
| An album picture never changes. | Adding a page or its markings changes no page's date, diary or poses, and takes no markings away. Throwing out removes just that page, and only after a yes in a dialog. | That the yes was for that page, that each page shows the family from its own diary, and that the album comes back as it was left. |
| A page's number is never used again. | A new page's number is above every one that the album knows of or is told of. The list has every page, highest first. | That it knows of all those in storage, even pages that were thrown out or can't be read. |
| The album's markings are all blue. | Each animal has only its fur, with the same marks in the same places, all dry. | That it's the fur at the undressing, and the percentages. |
| "Oops!" gives everyone what they had before. | Taking back the latest change gives everyone just the garments that they had before it, in the same order, so long as nothing else has changed their clothes. The last ten changes are remembered, in order. | That every change is noted, and all are forgotten if anything else moves a garment. When it's disabled, the garment in hand, the freeze and the tip. |
| A garment is in one place. | It's never on two animals, or on one twice. | That the one in hand is on nobody. |

The proofs say nothing of a call that panics or never ends. Indexes and `require` lines are checked at
run time, where they aren't proved. Those about dialogs and tabs rest on Stet's experimental model of a page.

These tests do much of the rest:

- After each event, every page test checks a tally of the family's stains, and that "Oops!" has the right
  change next. The tally sees dye go, but not blue that turns back to green.
- app.tests plays the first game above. home.tests presses every button on every screen, and none may take
  any blue away but the yes to "Start afresh". A new screen needs a line there.
- coming_back.tests, other_tabs.tests, keeping.tests, unreadable.tests and views/album.tests reload, open
  second tabs, and fill and spoil the storage. They compare saved pictures and unreadable texts byte for byte.
- rules/family.tests compares random play with a plain model. rules/saved.tests pins what's stored, and what
  four long diaries lead to. rules/stripes.tests tries each dressing with the bracelets and without.
- The tests in views/ read the SVG back. They check where all 11 antics print, to within two cells, which
  mark a touch finds, what "Marks" lists, and that each replay matches the stage. They also measure that
  notices and noises cover nothing that matters, from a small phone to a desktop.
- The scripts in test/ and slow/ read the pixels of dye on every fur and garment and after up to 60 dips.
  They also kill a real browser and time long reloads. Each one's first lines say what it checks.

## The code

The page is all in site/src, and saved/ is Stet's record of the stored types.

| Where | What it has |
|-|-|
| rules/ | The dye, the contacts, the family, its diary and the mischief, with their claims. |
| geometry/ and patterns/ | The code that turns outlines into cells and back, and the outlines themselves. |
| home.stet, bookshelf.stet and game.stet | The family, the album, and the rest of the page's state. |
| views/ | All that draws that state. |
| other_tabs.stet | The task that fetches the family when the page opens, and the talk between tabs. |
| coming_back.stet and reliving.stet | How a stored game comes back, without holding up the page. |
| keeping.stet | When the game is stored, and what happens if the browser refuses. |
| stored.stet | How the game and the album become texts, and are read from them. |
| locker.stet | The only code that writes to storage. rules/slot.stet lists the states of a key. |
| The files whose names end in helpers.tests | What the page tests share. |

The page uses Stet's look, dialogs, tabs, toasts, tooltips and icons. It leaves extra/zoomable, since an
album picture fits its page and a touch on it is for its marks. It leaves storage's slots and records, since
the family and its pages have to be written in order, by one tab. It also leaves extra/sortable, which could
have reordered an outfit, because layers may change places only by coming off and going on, which prints.
