# Reviews

## 2027-01-09, after `--step` (at 381337a)
One small bug, in a refusal's advice. I found no wrong figure, unsafe tip, panic or lost file.

### Bug: a refusal can advise a hole that's larger than the guide
- **Input:** `squarehole out.svg --sides 3 --guide 3 --hole 1.5 --play 0.5`
- **Right answer:** exit 2, with advice that can be followed. NOTES.md says that the message gives the
  most play that would do, or if none would, the smallest hole. Here no hole would do with this play,
  and no play with this hole, so it should say that both have to change. `--hole 3 --play 0.348` works.
- **What it did:** it said `--hole must be at least 3.527 mm with this --play`. That hole is then refused
  with `--hole can't be larger than --guide`. `--guide 10 --hole 1 --play 5` likewise advises 11.548 mm.
  Nothing is saved, so it only costs a few tries.

### For the owner to decide
These all follow NOTES.md, but could hurt a user.
1. **Should a sheet be made for a bit that cuts nothing?** In
   `--guide 1.5 --step 1 --tip 0.9@0 --sheet bit.svg`, the tip passes the hole by 0.034 mm. The program
   suggests `--tip 0@0`, saves a sheet for that, and exits with 0. The report shows 100.00% uncut, but
   nothing says that the step is too coarse, and the template has no warning.
2. **Should a tip that just touches the hole's side lose a whole step?** `--rounding 100 --step 1` rounds
   9.999 down to `9@0`, which leaves 36.39% uncut, and says that no safe tips were found that leave less.
   Yet `--tip 10@0` is on the step and nearer, leaves 21.45%, has `Outside: nothing`, and is accepted for
   a sheet. It's passed over only for the margin of 0.000001 mm.
3. **Should the search suit the step?** NOTES.md asks this, and here is what it costs. In the usual square,
   `--step 1` leaves 10.97% and suggests nothing. `--tip 11@4.5 --tip 11@115.5 --tip 11@240` is safe, is
   on the step, and leaves 6.82%. With `--guide 12 --step 0.5`, it's 13.72%, against 8.40% for
   `--tip 6.5@6 --tip 6.5@114 --tip 6.5@240`.

### What I tried
- 1,000 random commands, of which 39 were refused, with 3 to 64 sides, guides of 1 to 10000 mm, 10 to 45
  cells, and all kinds of hole, rounding, play, step and tips. A separate model, written for this review,
  agreed on every count of cells, the center's wander, and the area and depth outside. Each default or
  suggested tip was safe, on the step, and as long as it could be. No step changed the report of given tips.
- 135 rotors rebuilt from the printed table. Each was closed, and fitted within 0.00012 mm at six random
  headings.
- Odd spellings and limits of `--step`, `--tip` and `--play`.
- Saving through links, to one file by two names, and to folders, missing folders, devices and a pipe.
  Printing to a full disk and a closed pipe.
- 28 large or awkward runs, such as small holes, 63 tips and 1000 cells. The slowest was
  `--sides 20 --hole 4 --cells 1000`, at 36 seconds with three others running.
- Six animations, stopped partway or at the end of a turn, and five sheets, in Chromium.
