# Braids That Branch

Draw a line from a dog walker's hand, and it becomes a braid of colored leashes. Add branches, and the leashes part among them, in a different plait for each count from one to twelve. A dog sits at each loose end, and touching it lights its leash all the way back to the hand.

It's a web page of HTML and SVG, written in Stet. Stet's pages are experimental, and this one has only been tried in Chromium.

    stet run --watch    # serves it at http://127.0.0.1:8080
    stet test           # needs Node 22.15 or later, and Chromium
    stet test --scripts # also opens saved pictures with gdk-pixbuf-thumbnailer
    stet prove
    stet release        # writes the site to site/dist

## How to use it

| To | Do this |
|-|-|
| Begin | Press **Start over**, and draw from the walker's hand |
| Add a dog | Draw out from any braid, or press **Add a dog** (A) |
| Rejoin | Draw from a braid to another, or to the same one further on |
| Lead a dog on | Drag it, and its leash grows |
| Light a leash | Touch its dog, its strand or its face below the picture. Escape puts it out |
| Choose which dog sits where | Light a dog, and press **Change dog** (D) |
| Remove a dog | Light it, and press **Send home** (Delete) |
| Bend a braid, or move a dog or a junction | Turn on **Reshape** (R), and drag it |
| Lose a loop or a branch | With Reshape on, touch a stretch, and press **Cut** (Delete) |
| Get a doodle back | Press **Earlier doodles**, and choose its picture |

**Surprise me** (S) doodles by itself, and **Counts** (C) labels each braid that has room with its count and its plait. There's Undo and Redo, and the picture can be saved as an SVG file. The doodle is kept in the browser, and is the same in every tab.

Send home, Change dog and Cut take the title's place while they're offered. So they never cover the picture, and it doesn't move for them.

A saved picture shows what the page showed, lit or not, and with Counts on or off. It's been tried in Chromium, and in librsvg 2.54 by way of `gdk-pixbuf-thumbnailer`. That's the library behind GNOME's thumbnails and image viewer. No other program has been tried.

## Change dog

While a dog is lit, with Reshape on or off, Change dog shows all twelve, each with its face, name and color.

- The chosen dog takes the lit dog's place, and its color runs from there back to the hand. It's then lit, its face in the row has the focus, and the line under the picture names them both.
- If the chosen dog is already in the picture, the two swap places, since each dog has just one leash. Otherwise the dog that it replaced goes home, and that leash is spare.
- Nothing else moves. Every stretch keeps its shape, its count and its crossings.
- A change is one step of Undo, and is saved. Escape, closing the choice or choosing the lit dog changes nothing, and leaves that dog lit. If another tab changes the doodle, the choice closes.
- A new branch brings the first spare dog in the row, whichever dogs have been chosen.

## Reshape

Reshape stays on until it's pressed again, the page is blank or it's reloaded. While it's on, a drag draws nothing. A *stretch* is the braid from the hand or a junction to the next junction or dog. The code calls it a span.

- A stretch bends, with its ends where they were. Where stretches overlap, you get the one on top. On a long stretch, only the part near the pointer bends.
- A dog's leash shortens or grows, and the dog still lands 60 from the others. Dragged back along its leash, a dog takes it up, and stops 56 from its fork.
- A junction has a handle, and its stretches follow it. It turns as they swing. Junctions less than 40 apart along a braid share one, and a drag brings no others that close, nor any within 72 of the hand or 56 of a dog. A touch on a handle selects the stretch under it.
- A drag changes only shapes. The dogs, the way the branches connect and each stretch's count stay the same. While you drag, the strands of the stretches that move lie slack, and keep their colors. They're plaited again when you let go.
- A drag stops short of bunching a braid, adding a curl or leaving a join no room to plait. The last good shape is kept, and the line under the picture says why. A flaw that was already there blocks no drag.
- Dogs come and go, so even a single leash is only bent as a braid of twelve could be, to a radius of 67. A turn that was drawn at 52 may stay so, and a leash that's taken round behind its fork turns as a drawn one does. A turn that was saved tighter still is opened out to 52 once its braid has seven leashes, and no dog or junction moves for that. A line is curled if it crosses itself, or turns through three quarters of a circle.
- A cut sends home just the dogs that the hand can no longer reach, which are marked beforehand and named afterward. Whatever is left without a leash is unpicked. Cutting the stretch at the hand is the same as Start over, and so is any other cut that leaves no dog.
- Each drag or cut is one step of Undo, and is saved. Escape, or an interrupted drag, changes nothing, and nor does a drag during which another tab changes the doodle. Handles and marks aren't in a saved picture.

## Earlier doodles

- A doodle is your own once you've drawn on it, reshaped it, cut it, added a dog, changed one or sent one home. So is one that was saved before there was a list. A blank page, the untouched sample and an untouched surprise aren't.
- When Start over, Surprise me or an earlier doodle replaces your own, it's put by. The last five are kept, newest first, and one that's already there moves to the front. The list outlasts a reload, and is the same in every tab.
- Choosing one leaves it in the list, and Undo takes the choice back. If you choose the oldest of five, and your own doodle is put by for it, the list has six until the next is put by. Otherwise one would go before it had five newer ones.
- If the browser has no room, the doodle on the page is saved first, the oldest are dropped, and the line under the picture says so. None is dropped if that wouldn't make enough room. This is the only way in which Undo or Redo can change the list.

## What the brief left open

- Each dog has one leash, so the trunk has as many strands as there are dogs. The first line frays to three dogs, so that it's a braid from the start. If it's very short, it gets one.
- A branch that rejoins brings no dog, so it borrows leashes from the dogs beyond the join. The two sides of a join get shares that are as even as they can be, unless one has a loop of its own (see Limits). If there aren't enough for every branch to have one, the new branch is refused, and so is a thirteenth dog.
- Junctions need some room. A branch is refused if no stretch of braid is long enough to fork, and so is a loop that has both ends on one very short stretch.
- After a join, a strand from one side crosses a strand from the other before the next fork or join. That takes 48 of braid, and a tight turn is given more if there's more to be had. So a new junction may move up to 128 along its braid, even past another junction, and a loop may swing back to reach it. If there's no such place, the stroke is refused as having no room.
- A loop comes in from the side where it was drawn, if any place within 128 allows that without the loop crossing itself or missing a corner of the stroke by 80.
- A dog never changes color, but a new branch, a drag or a cut may change its leash's place in the plait, or which side of a loop it takes.
- Where braids overlap, the start or end of a stroke means the one that's seen there, as a touch does. If that stretch is too short for a junction, it's the nearest one that it meets.
- A loop that starts or ends within 48 of a junction is made if any braid that meets there can take it. Junctions that share a handle count as one, so its join may go to the start of a run of close forks. One that ends further along a dog's own leash is refused.
- A line only joins where it ends. Anywhere else it passes over or under the braids that it meets, and the one on top casts a shadow on what it crosses, with the exceptions under Limits. A leash that only lies beside another keeps its color. Dragging a dog never makes a join.
- Leashes only run away from the hand, so a line that's drawn against them is turned round. Sharp corners are rounded, since a wide braid can't take them, and a hairpin may become a curl. A wide braid's rows are longer in a tight turn.
- Sending a dog home also unpicks any branch that's left without a leash. Of a loop's two sides, that may be the one that was drawn first.
- A dog that's drawn, dragged or added, or that comes with a surprise, sits at least 60 from every other, collar to collar. If it would land nearer, it walks straight on until it's clear.
- A touch on a dog, or just beside it, means that dog, even if a strand shows there.

## The rules, and how they're kept

The rules are in site/src/rules. The proofs are about which strand lies beside which, and which goes over which, in the braids that the page lays out (layout.stet). None covers a position on the page or what's painted, so a strand can still seem to cut into another in a tight turn or a crowded place.

**Proved,** for every doodle:

- The strands that leave a fork or a join are those that entered it: the same number, in the same colors and the same order (weave.stet).
- No strand changes color. Follow one from any point, and you come to the dog of that color (tracing.stet).
- The hand holds exactly one leash for each dog, and no others. Each leash takes one unbroken route from the hand to its dog (uniqueness.stet, weave.stet).
- No strand of a plait passes through another. When two change places, one goes over and the other goes under (plait.stet).
- Every stretch has from one to twelve strands, and one that ends at a dog has just that dog's leash (braid.stet, weave.stet).
- A new dog is refused once all twelve leashes have one (doodle.stet).
- If a join has 40 of braid before the next junction, a strand from one side crosses one from the other (layout.stet, braid.stet). A doodle that was saved before this rule is excused, until a junction is added or taken out. That no other doodle is excused, and that new and dragged junctions leave this room, are only tested.
- A drag in Reshape keeps the dogs, the way the branches connect and each stretch's count (dragging.stet).
- Change dog puts the chosen dog in the lit one's place, and swaps the two if both were out. It keeps every other dog, every line, the way the branches connect and each stretch's count (doodle.stet). As long as the plaits stay the same, which is only tested, the two colors swap from end to end and no other strand changes (tracing.stet).
- The dogs that a cut picks to send home are just those that the hand can no longer reach (cutting.stet). That they go, and no others, is checked on every cut.
- When a doodle is put by, the earlier ones keep their order, and one is only pushed out if it has five newer ones and isn't being opened (shelf.stet). That's while the browser has room. When it's full, any of them may be dropped.

For the last four, the page's own part is only tested: acting on the stretch or dog that you chose, marking the dogs that would go home, knowing which doodles to put by, and saving the result.

**Checked whenever a branch is added or taken out,** and when a doodle is opened: that the branches connect without going in a circle, and that their counts of strands add up and leave none empty. A change that fails either check isn't made, and the proofs above rely on that (network.stet, sharing.stet). They don't say that a branch which could be made is accepted, or that a join's sides are even.

**Only tested:**

- That a branch is refused for want of a strand only when no sharing would do, and that joins are shared evenly. Both are compared with a search of every sharing, on generated networks. The comparison doesn't notice the uneven loop within a loop, which is under Limits.
- That a stroke which gets well clear of the braids is only refused for want of a leash or of room, and that no stroke loses or recolors a dog.
- That every plait holds together.
- That the sides of each join cross on the page, in generated doodles and surprises, as dogs come and go, and after drags and cuts. In the samples, each strand crosses at least twice after the join.
- That a dog which is drawn, dragged or added, or comes with a surprise, sits at least 60 from the others, and walks no further than it has to.
- The shapes that drags give, on generated doodles. What's held comes within 15 of the pointer unless the drag says why not, and no other dog or junction moves by 5. No junctions come within 40, no line that wasn't curled is curled, and the doodle opens again once it's saved.
- That a braid which was dragged can grow to twelve with no strand passing through another. In generated doodles, all the dogs but one are sent home or cut off, and eleven are added beyond it. And no drag leaves any line with a radius under 50.
- That a cut moves nothing that's left, apart from nudges. Its dogs are compared with a walk along every way from the hand.
- That changing a dog leaves every painted path and shadow as it was, apart from two colors, and that a touch on the chosen dog's face finds it. Both are tried on generated doodles.
- That a stroke meets the braid that's on top. That's tried where braids overlap in generated doodles, against the model of painting.
- That a loop is only refused for want of a leash if no braid that's seen at its ends, or that meets at a junction there, has one to spare. That's tried on generated doodles too, and leaves out stretches of 80 or less.
- That a plain loop stays on the side where it was drawn.
- The earlier doodles. Random presses and reloads are compared with a model, and there are examples for a second tab, a full browser and damaged data.
- All of the drawing, on generated doodles. Each leash is unbroken from the hand to its dog, also after drags and cuts, and wherever two strands of a braid cross on the page, just one is on top.
- What ends up on top. A model reads the SVG paths in the order that they're painted, and a page test checks that order. In the model, each crossing of each plait has the right strand on top. And no strand goes from under another to over it while they overlap. That's tried on generated doodles of up to eight strokes, on braids of up to twelve that go round sharp corners, and on some fixed doodles of 25 strokes. The model goes by the strands' middles, and leaves out their shadows. Their edges are only tested between one row of a plait and the next.
- That a braid which lies over another, or over itself, shades it and not the lawn. That's tried on a few crossings, and the second part on generated doodles too.
- That a leash which only lies beside another isn't shaded. In generated surprises, the darkest shadow is within 35 of a place where two braids' strands cross, and the palest within 85.
- That the light follows all that's painted in its leash's color and nothing else, and that touching a strand or any part of a dog lights the one that's seen there.
- That Send home, Change dog and Cut are on the screen and clear of the picture, on 90 sizes of screen from 320 to 1920 wide.
- That a saved picture looks in librsvg as the page did, give or take its edges. The two are compared in squares of 10, for the sample with Counts and a light, and with each of twelve leashes lit (site/test/saved_picture.mjs).
- That a new line goes where it was drawn, whether it ends at a dog or rejoins. On a sheet that's 1280 wide, it comes within 80 of each corner of the stroke and within 125 of the rest, or 197 if the stroke goes through the walker. That leaves out the stroke's ends, while they're within 80 of a braid.
- What a stroke is taken to mean, and the page itself: drawing, reshaping, lighting, changing a dog, touch, interrupted gestures, held keys, Undo, saving, long scribbles and a phone's screen.

## Limits

- The keyboard doesn't draw. It can add, light, change and remove dogs, but it can't choose where a branch goes, rejoin two braids, move a dog, or drag or select a stretch.
- Undo goes back 200 steps, and only until the page is reloaded or another tab makes a change.
- A short stretch can't bend far, so a junction with close neighbors can't be dragged far either. In a surprise, about half of a handle's drags go a full 30, and one in eight goes 100.
- A low loop that turns down beyond the last place for a join may still curl in from the far side. That was 8 of 8,000 generated loops.
- A leash that crosses another at less than about 25 degrees counts as lying beside it, so there's no dark shadow there.
- One single leash may cross another without a dark shadow, even at a right angle. That was 98 of 1,355 generated crossings.
- A loop that has a loop of its own may be shared unevenly. Eight leashes may go 3 and 5, where 4 and 4 would do.
- A run of close forks may stay flat, with its strands side by side.
- A doodle that was saved before these rules opens as it was, even with a flat join or one dog on another. If it has a very tight turn in a short stretch, there may be no room to open that out, and a wide braid bunches there.
- A dog that's within 240 of its fork is pulled along when that fork is nudged aside. So a later branch can leave two dogs nearer than 60, and so can sending one home or dragging a neighbor. In 2,000 crowded doodles of 25 strokes, one branch moved a dog by at most 23 and one drag by 4, and no two came nearer than 45.
- A touch that slips about 7 pixels on a phone doesn't light its dog.
- Sending the last dog home doesn't put the doodle by, though cutting its leash does.
- Backspace doesn't act as Delete, though it's the key that a Mac labels "delete".
- A tab that misses another's change can save over it.
- Counts can put one braid's number on another that crosses it.
- Another tab's Undo can bring back Cut with Reshape off.
- A double click on Change dog or Earlier doodles closes the dialog that it opened.
- The page overflows screens of 568 by 320 and 320 by 256.

**Where the picture still falls short.** The strands' order is right in both of these, but one can seem to cut into another. No stroke is refused for them, and a change mustn't make them commoner.

- Braids are nudged aside to make room at their junctions. Where many crowd together, or one is in a turn that was drawn as tight as can be, that can bend a wide braid too tightly for any length of row, and its strands bunch up.
- Where a braid crosses a junction in a very crowded doodle, there may be no order of painting that suits every crossing.

Of 24,000 deliberately crowded doodles of 25 strokes (`tangle` in strokes.tests, from seed 0), 13 had the first flaw and 5 had the second. After ten random drags and cuts each (`reshaped` in drags.tests), it was 2 and 7, and with the reshaping after the fifth stroke, it was 6 and 5. None of 8,000 surprises had either, before or after reshaping.

## The code

| In site/src | |
|-|-|
| rules/ | Leashes, the network of spans, sharing, plaits, the weave, what a cut strands and which earlier doodles are kept, with their proofs |
| geometry/ | Points, curves, steering a smooth line along a pointer's trail, and pulling one like a wire |
| doodle/ | What's been drawn, what a stroke, a drag or a cut does to it, and where the braids and their rows lie |
| picture/ | Strands as curves and SVG paths, and the order in which they're painted |
| state/, views/ | The page |

The weave is worked out backward, from the dogs to the hand. Each span only has to deliver the order that the next ones begin with, so no plait is ever interrupted to sort its strands.

A braid is painted in short patches. Each place where braids cross is decided as a whole, with one side over the other, and the patches are then stacked to agree (picture/stacking.stet). A braid's later patches go over its earlier ones, unless no stacking can agree that way (picture/seams.stet).

A drag treats a line as a wire that bends and stretches as little as it can (geometry/wire.stet). Each shape is made afresh from the doodle as it was when the drag began, and is then checked for snags. If it has one, the drag looks for the furthest shape that hasn't.

The page uses Stet's look, icons, dialog, tooltips, shortcuts and extra/undo. It leaves out extra/zoomable and extra/gestures, because a drag here has to draw or reshape, and the view draws back by itself to fit the doodle. It leaves out menus and combobox for Change dog, because all twelve faces have to show at once on a phone, and another tab has to be able to close the choice. So that's a dialog of plain buttons, which Tab goes through. It leaves out toasts, because they'd cover the place where someone is drawing, so refusals go beside the pen and in the line under the picture. Nothing asks "Are you sure?" in a dialog, since there's Undo.
