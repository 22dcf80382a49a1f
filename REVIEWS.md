# Reviews

## 2027-01-09, at 247a0cd

Three bugs were found. None loses work or breaks a claim.

Points are those of the wide sheet, in a fresh browser. "The line" is Start over and then a stroke from (170, 330) to (1100, 330). Each bug was seen on the built page, in Chromium.

### Bugs, worst first

**1. A loop is refused for want of a leash when there are leashes to spare.**

- Input: draw the line, a branch from (700, 330) to (760, 600), and then (260, 330), (300, 510), (720, 510), (660, 330).
- Right answer: the loop is made. It runs from the trunk back to the trunk, and ends at Mochi's fork, with four dogs beyond. SPEC.md refuses a branch when no strand is available, and README.md lets a join move up to 128 to find room. The same stroke is accepted if it ends at (650, 330) or (670, 330).
- What happened: nothing is drawn, and the page says "No leash can be spared for that branch. It needs more dogs beyond the place where it joins." Ending at (655, 330) or (665, 330) does the same. So does a loop that comes straight up, by (660, 510) to (665, 330).

**2. Strands pass through each other where a thin leash was bent and later grows wide.**

- Input: draw the line, and branches from (800, 330) to (860, 600), from (700, 330) to (720, 600) and from (600, 330) to (580, 600). Draw (280, 330), (340, 200), (1220, 130), which brings Angus. In Reshape, drag his leash from (450, 195) to (250, 560), and cut the stretch at (520, 330), which leaves him alone. Turn Reshape off. For i from 0 to 10, draw from (1120 − 30i, 150) to (1220 − 40i, y), where y is 400 for an even i and 20 for an odd one.
- Right answer: a braid of twelve in which no strand passes through another, as SPEC.md says. README.md only lets a braid turn this tightly if it "could never have more than nine leashes". Neither of its two accepted flaws applies, since no junction or other braid is near.
- What happened: the drag and every stroke are accepted. Near (248, 368), the inside of the turn folds over itself, and the yellow and orange strands cut through the white one. The tests' own `piercings` finds 4 there, with eleven dogs and with twelve.

**3. The sides of a join aren't shared evenly when one of them has a loop of its own.**

- Input: draw the line, the loop (300, 330), (340, 170), (660, 170), (700, 330), and on top of that the loop (400, 170), (430, 70), (530, 70), (560, 170). Add five dogs beyond them: (900, 330) to (900, 100), (880, 330) to (900, 560), (850, 330) to (800, 90), (840, 330) to (800, 600), and (900, 480) to (1020, 600). Press Counts.
- Right answer: the big loop's sides have 4 and 4, and the small loop's 2 and 2. README.md says that "the two sides of a join get shares that are as even as they can be", and here both joins can be exactly even.
- What happened: they have 3 and 5, and 2 and 1, so both are uneven. With eleven dogs, the big loop's sides have 4 and 7. The test that compares with a search of every sharing doesn't notice.

### For the owner to decide

- **A second touch on a lit dog can send it home.** The buttons come up over the top of the picture, and may cover the dog. On a phone of 390 by 664, whose sheet is the tall one, draw (165, 125), (330, 300), (330, 900), and then (330, 400), (450, 250), (280, 80). Touch Mochi twice, which elsewhere puts the light out. She goes home, though Undo brings her back. At 320 by 568, the buttons also hide the walker and the hand.
- **A touch that slips a little doesn't light its dog.** On that phone, a slip of 7 pixels gets "That line didn't get far enough". With the phone turned on its side, 4 pixels is enough.
- **Sending the last dog home doesn't put the doodle by,** though cutting its leash does. A long drawing of one leash is then gone after a reload.
- **Backspace doesn't send a dog home.** It's the key that a Mac's keyboard labels "delete".
- **A tab that misses another's change saves over it.** With a write that the tab doesn't hear (`is_heard: false`), its Undo replaced the other tab's doodle with a blank page, and nothing was put by. Start over and Change dog guard against this. It couldn't be brought about in real Chromium, where a frozen tab and one from the back/forward cache both caught up.

### What else was tried, and held

- 900 generated sessions of 120 strokes, drags, cuts, changes and dogs sent home. None panicked, every doodle opened again as it was saved, every join braided, and no two dogs came within 42.
- 260 random steps on the page, to try the proved rules there. The strands' colors matched the dogs, a light ran from the hand to the collar, a drag kept the connections, a cut sent home the marked dogs, and a chosen dog sat in the lit one's place.
- Two tabs, a full browser, Undo across Surprise me, keys while a dialog is open, a held Enter, a double click on a choice, a stroke let go outside the picture, the saved SVG by itself, and phones from 320 wide.
- A scribble of 40 sweeps, and a braid of twelve that goes round 30 times. No step took 2 seconds.

## 2027-01-09, a second review, at 4db4f52

This one looked where the first didn't, and found three more bugs. None loses work or breaks a claim. The code hasn't changed, so the first review's three still stand.

Points and "the line" are as above. Each bug was seen with the built page, in Chromium.

### Bugs, worst first

**4. Outside a browser, a saved picture can have no leashes.**

- Input: on the opening sample, press Save picture. Open the file with librsvg, the library behind GNOME's image viewer and thumbnails: `gdk-pixbuf-thumbnailer -s 1280 braids-that-branch.svg out.png`. That was version 2.54.7, and no other program was tried.
- Right answer: the picture that was on the page, with nine colored leashes. README.md offers "an SVG file", and it's the only way to take a doodle out of the browser. It says that the page has only been tried in Chromium, but not that the file needs a browser.
- What happened: not one leash is painted. Only their gray shadows are left, and the grass shows through them. Every bandana is black, and the dogs and the walker have lost their outlines. The rest has its colors, and there's no error.

**5. A stroke that starts or ends on a braid can be given to a leash that's hidden under it.**

- Input: draw the line, and then (300, 330), (400, 120), (600, 120), (600, 600). Draw from (880, 330) to (900, 100), from (860, 330) to (900, 600), and from (830, 330) to (810, 90). Mochi's leash now passes under a basket weave of six. Then draw either of these:
  - A branch from (600, 315) to (730, 170).
  - A loop by (350, 330), (400, 520), (500, 500) and (600, 345).
- Right answer: the branch forks from the weave, and the loop joins it. Both points are on the weave, which is what's seen there, and a touch at them lights its violet and pink strands. The loop has six dogs beyond it, and SPEC.md only refuses a branch that has no strand available.
- What happened: the branch forks from Mochi's leash, above the weave. Her leash becomes a twist, and Waffles's then passes under the weave without being part of it. The loop is refused with "No leash can be spared for that branch", though it's made if it ends at (590, 345) or (610, 345). Unlike in bug 1, no junction is near.

**6. One leash often crosses another without casting its shadow.**

- Input: draw the line, a branch from (310, 330) to (710, 600), and one from (830, 330) to (600, 620).
- Right answer: a dark shadow on the pink leash, where the green one crosses it at a right angle near (646, 557). README.md says that "the one on top casts a shadow on what it crosses", and only excuses angles of less than about 25 degrees.
- What happened: there's just the faint halo that a leash has everywhere. If the second branch ends at (590, 620) or (610, 620), the shadow is there on both sides. Of 1,355 generated crossings of two single leashes, all at 44 degrees or more, 98 had none. It's still clear which is on top.

### For the owner to decide

- **Counts can put one braid's number on another.** Draw the line, and then (300, 330), (360, 200), (500, 200), (500, 600), (660, 600). The three-strand plait has a "1" on it as well as its "3". That's the only label of Mochi's leash, which passes underneath.
- **Cut can come back with Reshape off.** Draw the line and a branch from (400, 330) to (500, 120), turn Reshape on, and touch (600, 330). In a second tab, press Start over and then Undo. The first tab has left Reshape, but the stretch is selected again, and Delete sends three dogs home.
- **A double click on Change dog or Earlier doodles seems to do nothing.** With a mouse, the second click closes the dialog that the first one opened.
- **The smallest screens overflow.** At 568 by 320, the page is up to 21 pixels too wide, and a long sentence overflows the line under the picture. At 320 by 256, which is a window of 1280 by 1024 zoomed to 400%, it's about 150 too wide.

### What else was tried, and held

- 14 crowded doodles that were drawn on the page as it was at 3523cf9, before joins had to braid. Each opened with its dogs in place, took drags and cuts, and was the same after a reload.
- One dog, handle or stretch dragged 25 times over, in 240 doodles. Each shape opened again once saved, and no strand passed through another in every fifth shape, which was painted.
- Each dog sent home from 2,000 doodles full of loops. None unpicked more loops than a search found that it had to, and Add a dog was never refused while a leash was spare.
- 5,000 first lines in every direction, and dogs dragged back along long, winding leashes.
- Smears, in 2,000 doodles of a few strokes. 26 had a dark shadow far from any crossing. Three were looked at on the page, and in each a dog sat on it.
- Storage that's really full, or is blocked, through Change dog, Surprise me, Start over and Undo. The page always said what wasn't saved.
- Shortcuts after the focused button has gone, with Caps Lock, and on a Russian keyboard. Also dark mode, forced colors, and 17 sizes of window.
- A doodle of 70 stretches, in which no stroke or drag held the page for more than a tenth of a second at a time.
