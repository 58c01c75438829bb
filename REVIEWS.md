# Reviews

Bugs 1 to 4 have since been fixed, and a link now picks a scrap that fits. On the other questions the
owner chose to leave the page as it is, and README.md gives each limit.

## 2027-01-08, after links were added (5afc37a)

Two bugs. Each input was tried on the built page, in Chromium, from a first visit. The counts of
generated balls come from running the same code outside the browser.

### Bugs

**1. After Go ahead on Make it rounder, the cobbler can cut out and sew back one panel forever.**

- **Input.** New ball, Begin with a square, Stitch 7 times, and Finish it. Then do this twice: Scissors,
  Turn left 6 times, Cut out, and Finish it. The sum reads 16 − 27 + 13 = 2. Press Make it rounder. He
  "would cut 4 and add 10, to take it from 65% to 72% round". Press Go ahead.
- **Right answer.** Four cuts, ten additions, and a ball of 19 panels that pumps to 72%. README.md says
  that he "cuts only the panels that he chalked, adds as many as he said", and ends in a ball.
- **What it did.** The panels went 12, 11, 10, 9, 10, 9, 10, 9 and so on, under "He's at work". Another
  sewing of this ball was still going after two minutes, and over 120 cuts. Stop ended it with an open
  shell, and Undo brought the old ball back.
- **A second input,** for which he says "cut 2 and add 3" and then goes 9, 8, 9, 8. Add this to the
  page's address, and press Make it rounder and Go ahead:

      #shell1000a0j0504050404050505090q02040307050b060e090h0d0l0j0p0q0m0g080o0f0n0i0c0t100r010u0011120a130k140s150v4f7f8a14

  That was the only one among about 2,400 generated balls, with up to four alterations each.

**2. Pumping a ball replaces one on the shelf that was sewn alike, but has another pattern.** It's minor.

- **Input.** New ball, Samosa, Stitch, Stitch, Turn left, Pinch, Stitch, pump it and kick it. Then New ball,
  Begin with a triangle, the same five presses, and pump it. Open the shelf.
- **Right answer.** Two balls, one of them "Not kicked yet". README.md says that two shells are the same
  if they have the same "panels, dyes, seams and pattern", and that shelving a ball "loses no other ball".
- **What it did.** The shelf has one ball, with the Samosa's best kick. Pick it and cut a panel out, and
  its pattern is "Your own". If such balls are meant to count as one, it's README.md that's wrong.

### For the owner to decide

- **Should a friend's ball pump to the sender's figure?** README.md warns that "a large, knotted ball" may
  not. But it happens at 20 panels, in the plainest play. New ball, Begin with a square, Stitch 16 times
  and Finish it pumps to 3%, and its link pumps to 21%. With 18 stitches, Finish it and then Make it
  rounder, the sender gets 27% and the friend 2%. Both were long tubes, which pump up knotted. Of 1,000
  balls closed from random stitches, only one differed by more than a point.
- **Should a link pick a scrap that fits?** In the ticket's case 1 the friend has a hexagon in hand, so
  the page opens on a red "There's no room: a corner would have 30° too much leather", and Stitch is
  refused until she picks another scrap or edge.
- **Should two links that are opened at once both be kept?** In six tries out of six, with a new tab for
  each, one shell ended up on neither the bench nor the shelf. The player's own sewing was kept, and
  the link can be opened again. README.md names this gap as two saves within a few milliseconds.

### What else was tried, and held

- **Links.** One's own link, the same link twice, Undo past them, Back and Forward, a tab that was
  frozen or came back from the browser's cache, another tab at the pump or with the cobbler at work,
  full storage, a refused or missing clipboard, the keyboard, and a phone's size. No real phone or chat app.
- **The proved rules, as the browser runs them.** Seventy shells from random keys with every tool came
  back from their links unchanged, and their sums and "Pump it up" agreed with a separate model. Of 400
  links with one number changed and a good checksum, each was refused or held a shell that the model allows.
- **The largest input.** Four tangles of 120 panels each opened in under a second, and had a plan in two.
- **Outside the browser.** The cobbler's plans for over 12,000 open shells all ended as he said, and
  1,000 random balls all rolled to a stop.

## 2027-01-08, a second look (a0ec210)

This one looked at the street, the pump, the mouse and the finger. It found two more bugs, which are
numbered on from those above. Each input was tried on the built page, in Chromium, from a first visit.

### Bugs

**3. A long, thin ball flies into the sky when it's kicked, scores, and sets a record of hundreds of paces.**

- **Input.** New ball, Begin with a triangle, and pick Square. Press the S key and then the right arrow,
  44 times over, and Finish it. That's a straight tube, three squares round, whose sum reads
  48 − 93 + 47 = 2. Pump it, to 7%, take it to the street, and kick it.
- **Right answer.** It tumbles a few paces and stops short of the goal, as shorter tubes do. SPEC.md has a
  ball "rolled down the street, wobbling as its shape deserves", and the page says that a rounder ball rolls
  farther. A Football of 99% goes about 25 paces.
- **What it did.** It shot out of the top of the picture, and left only its shadow. Six kicks went 225.5,
  −214.3, 126.1, −24.8, 139.4 and 268.9 paces, with wobbles from 74100% to 232939%. Four were called
  "Goal!", including the one of −24.8. After a reload the shelf said "Best: 268.9 paces".
- **How widely.** Every one of 20 kicks of such tubes with 56 and 116 panels went wrong too, with a best of
  723.1 paces. Outside the browser, it began at 35 panels for a tube that's three squares round, and at
  about 100 for one that's five round.

**4. A double click on a tile also stitches or cuts the shell that it puts on the bench.** It's minor,
since Undo takes the move back.

- **Input.** In a window of 1280 by 800, finish and pump a Dice, and then a Dozen. Go back to the bench,
  pick Scissors, open the shelf, and double-click the middle of the Dice's tile. The clicks were 120 ms
  and one pixel apart. Or choose New ball, and double-click Dice in the same way.
- **Right answer.** The whole Dice is on the bench, at 8 − 12 + 6 = 2, or the new Dice has one square. The
  player asked for no cut or stitch, and the mat, Give away and Throw away all ignore a second click.
- **What it did.** The ball arrived with a panel cut out, at 8 − 8 + 5 = 5, though the shelf's copy was
  whole. The new Dice had two squares. Seven of the ten patterns gained a panel that way.

### For the owner to decide

- **Should the cobbler offer a ball that's less round than the one that the player has just rated?** New
  ball, Begin with a square, Stitch 44 times and Finish it pumps to 9%. Make it rounder then offers "from 1%
  to 4%". Go ahead gives 4%. Leave it and pump again, and the shelf's 9% becomes 1%. README.md says that a
  knotted ball's rating depends on how it hung. None of 600 balls closed from random stitches moved by
  more than a point at a second pumping, outside the browser.
- **Should Escape leave an offer after the shell has been dragged?** Help says that Escape leaves it, but
  it does nothing once the player has dragged the mat to see the crosses. At the pump, Shift with the
  arrows likewise stops working after a click on the ball.
- **Is the Quilt meant to be the twisted one?** Its ball has one cap turned by 45°, so only two squares are
  surrounded by squares, where the usual solid has six. The counts are the same. This was seen outside
  the browser.
- **Is a tenth enough for the cobbler to keep?** README.md says that a wild tangle "may keep only a
  quarter". Of a tangle of 111 pentagons, he would cut 100.

### What else was tried, and held

- **Random play.** About 6,700 clicks, taps, drags, pinches, keys and reloads, on a desktop and at a
  phone's size, in one tab and in two, raised no error. No real phone was tried.
- **The cobbler's promise.** Two knotted balls pumped to his figure after Undo and Redo, in a second tab,
  and after a reload. He had a plan for over 1,300 large tangles, outside the browser. On the page he
  answered in under two seconds for nine shells of 107 to 120 panels, two of which were balls.
- **The street.** The ten patterns, and eleven lumpy balls of up to 120 panels, all came to rest at
  believable distances, outside the browser.
- **The rest.** A shelf of 30 of the largest shells opened in under a second. Tab reaches Get it back, which
  works after the shelf is closed. The bench's keys do nothing behind a dialog, and links work from an
  address with a query.
