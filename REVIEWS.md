# Reviews

## 2027-01-08, after links were added (5afc37a)

Two bugs. Each input was tried on the built page, in Chromium, from a first visit. The counts of
generated balls come from running the same code outside the browser.

### Bugs

**1. After Go ahead on Make it rounder, the cobbler can cut out and sew back one panel forever.**

- **Input.** New ball, Begin with a square, Stitch 7 times, and Finish it. Then do this twice: Scissors,
  Turn left 6 times, Cut out, and Finish it. The sum reads 16 − 27 + 13 = 2. Press Make it rounder. He
  "would cut 4 and add 10, to take it from 65% to 72% round". Press Go ahead.
- **Right answer.** Four cuts, ten additions, and a ball of 19 panels that pumps to 72%. README.md says
  that he "cuts only the panels that he chalked, adds as many as he said", and ends in a ball.
- **What it did.** The panels went 12, 11, 10, 9, 10, 9, 10, 9 and so on, under "He's at work". Another
  sewing of this ball was still going after two minutes, and over 120 cuts. Stop ended it with an open
  shell, and Undo brought the old ball back.
- **A second input,** for which he says "cut 2 and add 3" and then goes 9, 8, 9, 8. Add this to the
  page's address, and press Make it rounder and Go ahead:

      #shell1000a0j0504050404050505090q02040307050b060e090h0d0l0j0p0q0m0g080o0f0n0i0c0t100r010u0011120a130k140s150v4f7f8a14

  That was the only one among about 2,400 generated balls, with up to four alterations each.

**2. Pumping a ball replaces one on the shelf that was sewn alike, but has another pattern.** It's minor.

- **Input.** New ball, Samosa, Stitch, Stitch, Turn left, Pinch, Stitch, pump it and kick it. Then New ball,
  Begin with a triangle, the same five presses, and pump it. Open the shelf.
- **Right answer.** Two balls, one of them "Not kicked yet". README.md says that two shells are the same
  if they have the same "panels, dyes, seams and pattern", and that shelving a ball "loses no other ball".
- **What it did.** The shelf has one ball, with the Samosa's best kick. Pick it and cut a panel out, and
  its pattern is "Your own". If such balls are meant to count as one, it's README.md that's wrong.

### For the owner to decide

- **Should a friend's ball pump to the sender's figure?** README.md warns that "a large, knotted ball" may
  not. But it happens at 20 panels, in the plainest play. New ball, Begin with a square, Stitch 16 times
  and Finish it pumps to 3%, and its link pumps to 21%. With 18 stitches, Finish it and then Make it
  rounder, the sender gets 27% and the friend 2%. Both were long tubes, which pump up knotted. Of 1,000
  balls closed from random stitches, only one differed by more than a point.
- **Should a link pick a scrap that fits?** In the ticket's case 1 the friend has a hexagon in hand, so
  the page opens on a red "There's no room: a corner would have 30° too much leather", and Stitch is
  refused until she picks another scrap or edge.
- **Should two links that are opened at once both be kept?** In six tries out of six, with a new tab for
  each, one shell ended up on neither the bench nor the shelf. The player's own sewing was kept, and
  the link can be opened again. README.md names this gap as two saves within a few milliseconds.

### What else was tried, and held

- **Links.** One's own link, the same link twice, Undo past them, Back and Forward, a tab that was
  frozen or came back from the browser's cache, another tab at the pump or with the cobbler at work,
  full storage, a refused or missing clipboard, the keyboard, and a phone's size. No real phone or chat app.
- **The proved rules, as the browser runs them.** Seventy shells from random keys with every tool came
  back from their links unchanged, and their sums and "Pump it up" agreed with a separate model. Of 400
  links with one number changed and a good checksum, each was refused or held a shell that the model allows.
- **The largest input.** Four tangles of 120 panels each opened in under a second, and had a plan in two.
- **Outside the browser.** The cobbler's plans for over 12,000 open shells all ended as he said, and
  1,000 random balls all rolled to a stop.
