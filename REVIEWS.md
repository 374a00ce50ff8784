# Reviews

## 2027-01-09, after `--step` (at 381337a)
One small bug, in a refusal's advice. I found no wrong figure, unsafe tip, panic or lost file.

### Bug: a refusal can advise a hole that's larger than the guide
- **Input:** `squarehole out.svg --sides 3 --guide 3 --hole 1.5 --play 0.5`
- **Right answer:** exit 2, with advice that can be followed. NOTES.md says that the message gives the
  most play that would do, or if none would, the smallest hole. Here no hole would do with this play,
  and no play with this hole, so it should say that both have to change. `--hole 3 --play 0.348` works.
- **What it did:** it said `--hole must be at least 3.527 mm with this --play`. That hole is then refused
  with `--hole can't be larger than --guide`. `--guide 10 --hole 1 --play 5` likewise advises 11.548 mm.
  Nothing is saved, so it only costs a few tries.

### For the owner to decide
These all follow NOTES.md, but could hurt a user.
1. **Should a sheet be made for a bit that cuts nothing?** In
   `--guide 1.5 --step 1 --tip 0.9@0 --sheet bit.svg`, the tip passes the hole by 0.034 mm. The program
   suggests `--tip 0@0`, saves a sheet for that, and exits with 0. The report shows 100.00% uncut, but
   nothing says that the step is too coarse, and the template has no warning.
2. **Should a tip that just touches the hole's side lose a whole step?** `--rounding 100 --step 1` rounds
   9.999 down to `9@0`, which leaves 36.39% uncut, and says that no safe tips were found that leave less.
   Yet `--tip 10@0` is on the step and nearer, leaves 21.45%, has `Outside: nothing`, and is accepted for
   a sheet. It's passed over only for the margin of 0.000001 mm.
3. **Should the search suit the step?** NOTES.md asks this, and here is what it costs. In the usual square,
   `--step 1` leaves 10.97% and suggests nothing. `--tip 11@4.5 --tip 11@115.5 --tip 11@240` is safe, is
   on the step, and leaves 6.82%. With `--guide 12 --step 0.5`, it's 13.72%, against 8.40% for
   `--tip 6.5@6 --tip 6.5@114 --tip 6.5@240`.

### What I tried
- 1,000 random commands, of which 39 were refused, with 3 to 64 sides, guides of 1 to 10000 mm, 10 to 45
  cells, and all kinds of hole, rounding, play, step and tips. A separate model, written for this review,
  agreed on every count of cells, the center's wander, and the area and depth outside. Each default or
  suggested tip was safe, on the step, and as long as it could be. No step changed the report of given tips.
- 135 rotors rebuilt from the printed table. Each was closed, and fitted within 0.00012 mm at six random
  headings.
- Odd spellings and limits of `--step`, `--tip` and `--play`.
- Saving through links, to one file by two names, and to folders, missing folders, devices and a pipe.
  Printing to a full disk and a closed pipe.
- 28 large or awkward runs, such as small holes, 63 tips and 1000 cells. The slowest was
  `--sides 20 --hole 4 --cells 1000`, at 36 seconds with three others running.
- Six animations, stopped partway or at the end of a turn, and five sheets, in Chromium.

## 2027-01-09, a second look (at 9ef7b40)
I found no new bug. The one above, in a refusal's advice, is still there.

### For the owner to decide
Neither breaks NOTES.md, but each could hurt a user.
1. **Should a suggestion ever be worse than the default tips?** With a step it can be far worse, and it
   goes on the sheet with no warning. `--sides 3 --rounding 20 --step 0.5 --tip 8@20 --tip 8@200 --sheet bit.svg`
   suggests `--tip 7.5@356.25 --tip 7.5@183.75`, which leaves 16.68% uncut. With no `--tip`, the same
   command gives `8@0` and `8@180`, which leave 6.98%. Typing the suggestion back in gets "No safe tips
   were found that leave less uncut". With `--guide 10 --step 1 --tip 4@20 --tip 4@200`, it's 54.64%
   against 6.98%. This bears on question 3 above, but here the program already has the better tips.
   I never saw it without a step.
2. **Should the Outside line's depth count the corners?** It's measured square to the hole's sides, which
   the line doesn't say. `--sides 3 --hole 18 --tip 8.66@0` reports "up to 0.578 mm past the hole", but
   the tip goes 1.155 mm past each corner. With `--hole 14`, it's 1.732 mm against 3.464, and the picture
   shows the larger figure in red. Someone who checks the depth against a nearby wall could be misled.
   The two measures agreed in the squares, the pentagon and the hexagon that I tried.

### What I tried
- Fine grids, since the last model stopped at 45 cells. A new model agreed on the cut, uncut and outside
  cells of 80 sets of tips, on 333 to 1000 cells. For two of them it had to sample the turn more finely.
- 255 ordinary commands on 199 to 400 cells. Each picture and sheet was well-formed, and each picture had
  just the report's cells. In those that took under 4 seconds, each suggestion cut the same when it was
  typed back in, and a sheet for the default tips changed nothing else.
- A 1 mm hole in 496 guides of 25.4 to 10000 mm, with every number of sides. For the 299 that were
  refused, I followed the advice to the digit. Each then ran, and ended with safe tips.
- 592 setups in which I compared a suggestion with the default tips. And 24 suggestions from grids of
  10 to 100 cells, none of which was worse than the default tips on 400.
- 15 awkward runs, with up to 360 tips. The slowest was `--sides 64 --guide 10000 --hole 3 --cells 1000`,
  at 50 seconds with others running, which README.md warns of.
- A save cut short by a limit on file size, runs that were interrupted, and four runs saving to one file
  at once. The file was always whole, and nothing was left beside it. Also odd file names, repeated
  options, and saving to standard output.
- Four animations at extreme sizes, and two sheets printed to PDF, in Chromium. Its default print shrank
  the sheet for `--guide 60` by 2%, so README.md's advice to print at 100% and measure the bar matters.
