# Reviews

## 2027-01-09, at 247a0cd

Three bugs were found. None loses work or breaks a claim.

Points are those of the wide sheet, in a fresh browser. "The line" is Start over and then a stroke from (170, 330) to (1100, 330). Each bug was seen on the built page, in Chromium.

### Bugs, worst first

**1. A loop is refused for want of a leash when there are leashes to spare.**

- Input: draw the line, a branch from (700, 330) to (760, 600), and then (260, 330), (300, 510), (720, 510), (660, 330).
- Right answer: the loop is made. It runs from the trunk back to the trunk, and ends at Mochi's fork, with four dogs beyond. SPEC.md refuses a branch when no strand is available, and README.md lets a join move up to 128 to find room. The same stroke is accepted if it ends at (650, 330) or (670, 330).
- What happened: nothing is drawn, and the page says "No leash can be spared for that branch. It needs more dogs beyond the place where it joins." Ending at (655, 330) or (665, 330) does the same. So does a loop that comes straight up, by (660, 510) to (665, 330).

**2. Strands pass through each other where a thin leash was bent and later grows wide.**

- Input: draw the line, and branches from (800, 330) to (860, 600), from (700, 330) to (720, 600) and from (600, 330) to (580, 600). Draw (280, 330), (340, 200), (1220, 130), which brings Angus. In Reshape, drag his leash from (450, 195) to (250, 560), and cut the stretch at (520, 330), which leaves him alone. Turn Reshape off. For i from 0 to 10, draw from (1120 − 30i, 150) to (1220 − 40i, y), where y is 400 for an even i and 20 for an odd one.
- Right answer: a braid of twelve in which no strand passes through another, as SPEC.md says. README.md only lets a braid turn this tightly if it "could never have more than nine leashes". Neither of its two accepted flaws applies, since no junction or other braid is near.
- What happened: the drag and every stroke are accepted. Near (248, 368), the inside of the turn folds over itself, and the yellow and orange strands cut through the white one. The tests' own `piercings` finds 4 there, with eleven dogs and with twelve.

**3. The sides of a join aren't shared evenly when one of them has a loop of its own.**

- Input: draw the line, the loop (300, 330), (340, 170), (660, 170), (700, 330), and on top of that the loop (400, 170), (430, 70), (530, 70), (560, 170). Add five dogs beyond them: (900, 330) to (900, 100), (880, 330) to (900, 560), (850, 330) to (800, 90), (840, 330) to (800, 600), and (900, 480) to (1020, 600). Press Counts.
- Right answer: the big loop's sides have 4 and 4, and the small loop's 2 and 2. README.md says that "the two sides of a join get shares that are as even as they can be", and here both joins can be exactly even.
- What happened: they have 3 and 5, and 2 and 1, so both are uneven. With eleven dogs, the big loop's sides have 4 and 7. The test that compares with a search of every sharing doesn't notice.

### For the owner to decide

- **A second touch on a lit dog can send it home.** The buttons come up over the top of the picture, and may cover the dog. On a phone of 390 by 664, whose sheet is the tall one, draw (165, 125), (330, 300), (330, 900), and then (330, 400), (450, 250), (280, 80). Touch Mochi twice, which elsewhere puts the light out. She goes home, though Undo brings her back. At 320 by 568, the buttons also hide the walker and the hand.
- **A touch that slips a little doesn't light its dog.** On that phone, a slip of 7 pixels gets "That line didn't get far enough". With the phone turned on its side, 4 pixels is enough.
- **Sending the last dog home doesn't put the doodle by,** though cutting its leash does. A long drawing of one leash is then gone after a reload.
- **Backspace doesn't send a dog home.** It's the key that a Mac's keyboard labels "delete".
- **A tab that misses another's change saves over it.** With a write that the tab doesn't hear (`is_heard: false`), its Undo replaced the other tab's doodle with a blank page, and nothing was put by. Start over and Change dog guard against this. It couldn't be brought about in real Chromium, where a frozen tab and one from the back/forward cache both caught up.

### What else was tried, and held

- 900 generated sessions of 120 strokes, drags, cuts, changes and dogs sent home. None panicked, every doodle opened again as it was saved, every join braided, and no two dogs came within 42.
- 260 random steps on the page, to try the proved rules there. The strands' colors matched the dogs, a light ran from the hand to the collar, a drag kept the connections, a cut sent home the marked dogs, and a chosen dog sat in the lit one's place.
- Two tabs, a full browser, Undo across Surprise me, keys while a dialog is open, a held Enter, a double click on a choice, a stroke let go outside the picture, the saved SVG by itself, and phones from 320 wide.
- A scribble of 40 sweeps, and a braid of twelve that goes round 30 times. No step took 2 seconds.
