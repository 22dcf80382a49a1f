# Braids That Branch

This is a web page for doodling with dog leashes. You draw a line from a dog walker's hand, and it becomes a braid of colored leashes. When you add branches, the leashes part among them, and a dog sits at each loose end. Touching a dog lights its leash all the way back to the hand.

The page is made of HTML and SVG, and is written in Stet. Stet's pages are experimental, and this one has only been tried in Chromium.

## Make your first doodle

You need Stet, and Node 22.15 or later. Run this in the folder that has this file, and leave it running:

    stet run --watch

Open http://127.0.0.1:8080 in a window that's wider than it's tall. The page opens with a sample of nine dogs, and tells you what's happening in the line under the picture.

1. **Clear the page.** Press Start over. The page says "Start at the walker’s hand, and draw a line."
2. **Draw a braid.** Drag from the walker's hand straight to the right, most of the way across the grass, and let go. Three dogs appear, and the page says "Off they go! Now draw a branch from anywhere along it."
3. **Add a branch.** Start on the braid, about two thirds of the way along it, and drag down most of the way to the bottom of the grass. The page says "Mochi the shiba takes the green leash. The walker now holds 4, in a flat sennit."
4. **Add a loop.** Start on the braid a little to the right of the hand, and draw a high arch that comes down on the braid again, well before Mochi's branch. Let go when a tag says "Join here". The page says "The leashes part, and braid together again."
5. **Light a leash.** Click Mochi, the dog at the end of your branch. Her leash lights up from the hand to her collar, and the page's words begin "Mochi the shiba is on the green leash. It passes 2 forks and 1 join". Press Escape to put the light out.

## Words used here

- The walker has twelve *leashes*, each with its own color and its own dog. A leash in a braid is also called a *strand*, and one whose dog isn't out is *spare*.
- A braid's *count* is how many strands it has. Each count from one to twelve has its own *plait*, a pattern in which neighbors cross, one *row* at a time.
- A braid divides at a *fork*, and two braids become one at a *join*. Both are *junctions*.
- A *stroke* is what you draw. It adds a *branch*, which ends at a new dog, or else rejoins a braid and is a *loop*.
- A *stretch* is the braid from the hand or a junction to the next junction or dog. The *trunk* is the stretch at the hand.
- Distances are in the picture's own units. The picture is 1280 by 700, or 640 by 1040 if it was begun in an upright window.

## What is proved, and what is only tested

The proofs are about which strand lies beside which, and which goes over which, in the braids that the page lays out (layout.stet). None covers a position on the page or what's painted, so a strand can still seem to cut into another in a tight turn or a crowded place.

**These are proved** for every doodle:

- The strands that leave a fork or a join are those that entered it, in the same number, colors and order (weave.stet).
- No strand changes color. If you follow one from any point, you come to the dog of that color (tracing.stet).
- The hand holds exactly one leash for each dog, and no others. Each takes one unbroken route to its dog (uniqueness.stet, weave.stet).
- No strand of a plait passes through another. When two change places, one goes over and the other goes under (plait.stet).
- Every stretch has from one to twelve strands, and one that ends at a dog has just that dog's leash (braid.stet, weave.stet).
- A new dog is refused once all twelve leashes have one (doodle.stet).
- If a join has 40 of braid before the next junction, a strand from one side crosses one from the other (layout.stet, braid.stet). A doodle that was saved before this rule is excused, until a junction is added or taken out. That no other doodle is excused, and that new and dragged junctions leave this room, are only tested.
- Dragging a braid into a new shape keeps the dogs, the way the branches connect and each stretch's count (dragging.stet).
- Changing a dog puts the chosen one in the lit one's place, and swaps the two if both were out. It keeps every other dog, every line, the way the branches connect and each stretch's count (doodle.stet). As long as the plaits stay the same, which is only tested, the two colors swap from end to end and no other strand changes (tracing.stet).
- The dogs that cutting a stretch picks to send home are just those that the hand can no longer reach (cutting.stet). That they go, and no others, is checked on every cut.
- When a doodle is added to the list of earlier ones, the rest keep their order, and one is only pushed out if it has five newer ones and isn't being opened (shelf.stet). That holds while the browser has room. When it's full, any of them may be dropped.

For the last four, the page's own part is only tested. That's acting on the stretch or dog that you chose, marking the dogs that would go home, knowing which doodles to keep, and saving the result.

**Two things are checked** whenever a branch is added or taken out, and when a doodle is opened. The branches have to connect without going in a circle, and their counts have to add up and leave none empty (network.stet, sharing.stet). A change that fails either check isn't made, and the proofs rely on that.

**Everything else is only tested.** That includes what a stroke or a touch is taken to mean, that a branch which could be made is accepted, that a join's sides are even, where lines and dogs lie, what's painted on top, and the page's controls and saving. [How it's tested](#how-its-tested) says how far the tests go.

## The controls

| To | Do this |
|-|-|
| Begin | Press **Start over**, and draw from the walker's hand |
| Add a dog | Draw out from any braid, or press **Add a dog** (A) |
| Make a loop | Draw from a braid to another, or to the same one further on |
| Lead a dog on | Drag it, and its leash grows |
| Light a leash | Touch its dog, its strand or its face in the row below the picture. Escape puts it out |
| Choose which dog sits where | Light a dog, and press **Change dog** (D) |
| Remove a dog | Light it, and press **Send home** (Delete) |
| Bend a braid, or move a dog or a junction | Turn on **Reshape** (R), and drag it |
| Lose a loop or a branch | With Reshape on, touch a stretch, and press **Cut** (Delete) |
| Have the page doodle a *surprise* | Press **Surprise me** (S) |
| Label each braid that has room with its count and plait | Press **Counts** (C) |
| Take a change back, or make it again | Press **Undo** or **Redo** |
| Get a doodle back | Press **Earlier doodles**, and choose its picture |
| Download an SVG file | Press **Save picture** |

Send home, Change dog and Cut take the title's place while they're offered, so they never cover the picture, and it doesn't move for them.

## The rules in detail

### Strokes

- The first line frays to three dogs, so that it's a braid from the start. If it's very short, it gets one.
- A new branch brings the first spare dog in the row of faces. No stroke loses or recolors a dog.
- A line only joins where it ends, and dragging a dog never makes a join. Anywhere else it passes over or under the braids that it meets.
- Leashes only run away from the hand, so a line that's drawn against them is turned round.
- A line goes where it was drawn, but sharp corners are rounded to a radius of 52, since a wide braid can't take them. A hairpin may become a *curl*, which is a line that crosses itself or turns through three quarters of a circle.
- Where braids overlap, a touch, a drag or either end of a stroke means the one that's seen there. If that stretch is too short for a junction, a stroke gets the nearest one that it meets.
- A stroke that gets well clear of the braids is only refused for want of a leash or of room.

### Loops and junctions

- A loop brings no dog, so it borrows leashes from the dogs beyond its join. The two sides of a join get shares that are as even as they can be. If there aren't enough for every branch to have one, the loop is refused.
- A loop that starts or ends within 48 of a junction is made if any braid that meets there can take it. Junctions less than 40 apart count as one, so its join may go to the start of a run of close forks. A loop that ends further along a dog's own leash is refused.
- A branch is refused if no stretch is long enough to fork, and so is a loop that has both ends on one very short stretch.
- After a join, a strand from one side crosses one from the other before the next junction. That takes 48 of braid, and a tight turn is given more if there's more to be had. So a new junction may move up to 128 along its braid, even past another junction, and a loop may swing back to reach it. If there's no such place, the stroke is refused as having no room.
- A loop comes in from the side where it was drawn, if any place within 128 allows that without the loop crossing itself or missing a corner of the stroke by 80.
- Braids are *nudged* aside near a junction, so that its two arms can lie side by side.

### Dogs

- A dog that's drawn, dragged or added, or that comes with a surprise, sits at least 60 from every other, collar to collar. If it would land nearer, it walks straight on, just until it's clear.
- A touch on a dog, or just beside it, means that dog, even if a strand shows there.
- A new branch, a drag or a cut may change a leash's place in the plait, or which side of a loop it takes, but never its color.
- Sending a dog home or cutting a stretch also unpicks any branch that's left without a leash. Of a loop's two sides, that may be the one that was drawn first.

### Change dog

While a dog is lit, with Reshape on or off, Change dog shows all twelve, each with its face, name and color.

- The chosen dog takes the lit dog's place, and its color runs from there back to the hand. It's then lit, its face in the row has the focus, and the line under the picture names them both.
- If the chosen dog is already in the picture, the two swap places. Otherwise the dog that it replaced goes home, and that leash is spare.
- Nothing else moves. Every stretch keeps its shape, its count and its crossings.
- Escape, closing the choice or choosing the lit dog changes nothing, and leaves that dog lit. If another tab changes the doodle, the choice closes.

### Reshape

Reshape stays on until it's pressed again, the page is blank or it's reloaded. While it's on, a drag draws nothing, and only changes shapes.

- A stretch bends, with its ends where they were. On a long stretch, only the part near the pointer bends.
- A dog's leash shortens or grows. A dog that's dragged back along its leash takes it up.
- A junction is dragged by its *handle*, which junctions less than 40 apart along a braid share. Its stretches follow it, and it turns as they swing. A touch on a handle selects the stretch under it.
- While you drag, the strands of the stretches that move lie slack, and keep their colors. They're plaited again when you let go.
- In too tight a turn, a braid's strands *bunch* up on the inside. Dogs come and go, so even a single leash is only bent as a braid of twelve could be, to a radius of 67. A turn that was drawn at 52 may stay so, and a leash that's taken round behind its fork turns as a drawn one does.
- A drag stops short of bunching a braid, adding a curl or leaving a join no room to plait. It also brings no junction within 40 of another, 72 of the hand or 56 of a dog. The last good shape is kept, and the line under the picture says why. A flaw that was already there blocks no drag.
- Escape, or an interrupted drag, changes nothing, and nor does a drag during which another tab changes the doodle.
- A cut sends home the dogs that the hand can no longer reach, which are marked beforehand and named afterward. Nothing that's left moves, apart from nudges. Cutting the trunk is the same as Start over, and so is any other cut that leaves no dog.

### The picture

- Each leash is painted unbroken from the hand to its dog, and the light follows all that's painted in its color and nothing else.
- Every plait holds together, and where two strands cross, just one is on top. A wide braid's rows are longer in a tight turn.
- A braid that passes over another, or over itself, casts a shadow on it and not on the lawn. A leash that only lies beside another keeps its color.
- A saved picture shows what the page showed, lit or not, and with Counts on or off. It leaves out Reshape's handles and marks.

### Saving, and earlier doodles

- The doodle and the list of earlier ones are kept in the browser. They outlast a reload, and are the same in every tab.
- Each drag, cut, change of dog or choice of an earlier doodle is one step of Undo, and is saved.
- A doodle is *your own* once you've drawn on it, reshaped it, cut it, added a dog, changed one or sent one home. So is one that was saved before there was a list. A blank page, the untouched sample and an untouched surprise aren't.
- When Start over, Surprise me or an earlier doodle replaces your own, it's *put by* in the list. The last five are kept, newest first, and one that's already there moves to the front.
- Choosing one leaves it in the list. If you choose the oldest of five, and your own doodle is put by for it, the list has six until the next is put by.
- If the browser has no room, the doodle on the page is saved first, the oldest are dropped, and the line under the picture says so. None is dropped if that wouldn't make enough room. This is the only way in which Undo or Redo can change the list.
- A doodle that was saved before these rules opens as it was, even with a join whose sides don't cross or one dog on another. The exception is a turn that's tighter than 52, which is opened out to that once its braid has seven leashes. No dog or junction moves for it.

## Limits

- The keyboard doesn't draw. It can add, light, change and remove dogs, but it can't choose where a branch goes, rejoin two braids, move a dog, or drag or select a stretch.
- Backspace doesn't act as Delete, though it's the key that a Mac labels "delete".
- A touch that slips about 7 pixels on a phone doesn't light its dog.
- A double click on Change dog or Earlier doodles closes the dialog that it opened.
- The page overflows screens of 568 by 320 and 320 by 256.
- Undo goes back 200 steps, and only until the page is reloaded or another tab makes a change.
- Sending the last dog home doesn't put the doodle by, though cutting its leash does.
- A tab that misses another's change can save over it.
- Another tab's Undo can bring back Cut with Reshape off.
- A short stretch can't bend far, so a junction with close neighbors can't be dragged far either. In a surprise, about half of a handle's drags go a full 30, and one in eight goes 100.
- A low loop that turns down beyond the last place for a join may still curl in from the far side. That was 8 of 8,000 generated loops.
- A loop that has a loop of its own may be shared unevenly. Eight leashes may go 3 and 5, where 4 and 4 would do.
- A dog that's within 240 of its fork is pulled along when that fork is nudged aside. So a later branch can leave two dogs nearer than 60, and so can sending one home or dragging a neighbor. In 2,000 crowded doodles of 25 strokes, one branch moved a dog by at most 23 and one drag by 4, and no two came nearer than 45.
- A leash that crosses another at less than about 25 degrees counts as lying beside it, so there's no dark shadow there.
- One single leash may cross another without a dark shadow, even at a right angle. That was 98 of 1,355 generated crossings.
- A run of close forks may stay flat, with its strands side by side.
- Counts can put one braid's number on another that crosses it.
- If an old saved doodle has a very tight turn in a short stretch, there may be no room to open that out, and a wide braid bunches there.
- A saved picture has only been tried in Chromium and in librsvg 2.54, the library behind GNOME's thumbnails and image viewer.

**Where the picture still falls short.** The strands' order is right in both of these, but one can seem to cut into another. No stroke is refused for them, and a change mustn't make them commoner.

- Braids are nudged aside to make room at their junctions. Where many crowd together, or one is in a turn that was drawn as tight as can be, that can bend a wide braid too tightly for any length of row, and its strands bunch up.
- Where a braid crosses a junction in a very crowded doodle, there may be no order of painting that suits every crossing.

Of 24,000 deliberately crowded doodles of 25 strokes (`tangle` in tangles.tests, from seed 0), 13 had the first flaw and 5 had the second. After ten random drags and cuts each (`reshaped` in drags.tests), it was 2 and 7, and with the reshaping after the fifth stroke, it was 6 and 5. None of 8,000 surprises had either, before or after reshaping.

## For the next programmer

    stet test           # needs Chromium too
    stet test --scripts # also opens saved pictures with gdk-pixbuf-thumbnailer
    stet prove
    stet release        # writes the site to site/dist

Apart from the tests, each folder of site/src imports only from those above it in this table. The code calls a stretch a *span*, and a loop's new line a *link*. Most of the page's sentences are in words.stet.

| Folder | What it has |
|-|-|
| rules/ | Leashes, the network of spans, sharing, plaits, the order of the strands, cuts and the list of earlier doodles, with most of the proofs |
| geometry/ | Points, curves, steering a smooth line along a pointer's trail, and pulling one like a wire |
| doodle/ | What's been drawn, where its braids lie, how tightly they may turn (turns.stet), and what a drag or a cut does |
| picture/ | Strands as SVG paths, the order of painting (ordering.stet), and what's under the pointer (picking.stet) |
| drawing/ | What a stroke does, the search for a loop's place (linking.stet), the sample and surprises |
| state/ | What the page knows, and the changes that a visitor can make (changes.stet) |
| views/ | What the page shows |
| testing/ | The tests' shared helpers, and the model of painting |

The *weave* is the order of the strands in every row. It's worked out backward, from the dogs to the hand. Each span only has to deliver the order that the next ones begin with, so no plait is ever interrupted to sort its strands.

A braid is painted in short *patches*. Each place where braids cross is decided as a whole, with one side over the other, and the patches are then stacked to agree. A braid's later patches go over its earlier ones, unless no stacking can agree that way.

A drag treats a line as a wire that bends and stretches as little as it can. Each shape is made afresh from the doodle as it was when the drag began. If that shape breaks a rule (snags.stet), the drag looks for the furthest one that doesn't.

The page uses Stet's look, icons, dialog, tooltips, shortcuts and extra/undo. It leaves out extra/zoomable and extra/gestures, because a drag here has to draw or reshape, and the view draws back by itself to fit the doodle. Change dog is a dialog of plain buttons, which Tab goes through, and not a menu or a combobox, because all twelve faces have to show at once on a phone, and another tab has to be able to close it. Toasts would cover the place where someone is drawing, so refusals go beside the pen and in the line under the picture. Nothing asks "Are you sure?", since there's Undo.

### How it's tested

Most rules are tried on generated doodles. The page's own tests cover its controls, touch, interrupted gestures, held keys, saving, a second tab, a full browser, damaged data, long scribbles and a phone's screen. These are the models that the tests compare with, and the margins that they allow:

- **Sharing** is compared with a search of every sharing, which doesn't notice the uneven loop within a loop. A loop may only be refused for want of a leash if no braid that it could mean has one, leaving out stretches of 80 or less.
- **A new line** has to come within 80 of each corner of its stroke and within 125 of the rest, or 197 if the stroke goes through the walker. That leaves out the stroke's ends, while they're within 80 of a braid.
- **Joins** have to cross on the page as dogs come and go, and after drags and cuts. In the samples, each strand crosses at least twice after the join.
- **A drag** has to bring what's held within 15 of the pointer, unless it says why not. No other dog or junction may move by 5, no line may have a radius under 50, and the doodle has to open again once it's saved. The braid is then grown to twelve, and no strand may pass through another.
- **A cut's** dogs are compared with a walk along every way from the hand, and **the earlier doodles** with a model of random presses and reloads.
- **Changing a dog** has to leave every painted path and shadow as it was, apart from two colors, and a touch on the new dog's face has to find it.
- **What's on top** is found by a model that reads the SVG paths in the order that they're painted, and a page test checks that order. Each crossing has to have the right strand on top, no strand may go from under another to over it while they overlap, and a touch or a stroke has to meet what's seen. That's tried on doodles of up to eight strokes, on wide braids at sharp corners, and on some fixed doodles of 25 strokes. The model goes by the strands' middles, and leaves out their shadows. Their edges are only tested between one row and the next.
- **Shadows** are looked for at a few crossings. In surprises, the darkest has to be within 35 of a place where two braids' strands cross, and the palest within 85.
- **Send home, Change dog and Cut** have to be on the screen and clear of the picture, on 90 sizes of screen from 320 to 1920 wide.
- **A saved picture** in librsvg is compared with the page in squares of 10, for the sample with Counts and a light, and with each of twelve leashes lit (site/test/saved_picture.mjs).
