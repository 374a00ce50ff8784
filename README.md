# squarehole

Shows how a turning bit can drill a hole with corners. It builds a rounded rotor that turns snugly
in a regular polygon, solves the path of its center, and works out what its cutting tips remove.
Then it looks for tips that leave less uncut, prints a report and saves a looping SVG. Open that in
a browser to watch the material disappear and the leftover corners light up. It can also give you a
sheet to make the bit from.

## Running it
Build it with `stet build -o squarehole`, and then try:

    ./squarehole square.svg
    ./squarehole timid.svg --tip 9@0 --tip 9@120 --tip 9@240
    ./squarehole lens.svg --sides 3 --rounding 20
    ./squarehole gouged.svg --sides 6 --hole 18 --tip 17.5@0
    ./squarehole real.svg --play 0.05 --sheet bit.svg

The first is the classic Reuleaux triangle, which misses about 1.2% of its square. The next three
also get suggested tips, which are drawn alongside and printed as options that you can paste back in.
The last allows 0.05 mm of clearance at each side of the guide, and saves a template.

| Option | Meaning | Default |
|-|-|-|
| `--sides N` | The guide's sides, 3 to 64. The rotor has one corner fewer. | 4 |
| `--guide MM` | The length of a side of the guide, 1 to 10000. | 20 |
| `--hole MM` | The length of a side of the requested hole, from 1 up to the guide's. | the guide's |
| `--rounding PERCENT` | The rotor's corners, from 0 (sharp) to 100 (a circle). | 0 |
| `--tip MM@DEGREES` | A tip's distance from the rotor's center, and its angle counterclockwise from the first corner. Repeat it for more tips. | one toward each corner, as long as is safe |
| `--cells N` | How many cells span the hole's inscribed circle, 10 to 1000. | 400 |
| `--play MM` | How much farther out each side of the real opening is than the guide's, 0 to 10. Every tip counts as reaching that much farther. | 0 |
| `--step MM` | The finest step that you can measure, in whole micrometers from 0.001 to 1. Default and suggested tips are rounded down to a multiple of it. | 0.001 |
| `--sheet FILE` | Saves a full-size template of the opening and the rotor, as SVG, and ends the report with their table. | none |

The "Outside" line says how far any tip gets from the nearest point of the hole, with the play. Past a
corner, that can be up to twice as far as it gets past a side.

The hole has the guide's shape and center. The rotor's sides are arcs, and it only steers and cuts nothing.
Each tip is the end of a straight cutting edge that starts at the rotor's center. Areas are counted
in cells, so more cells give finer figures. Most runs take a second or two. A hole that's a tenth of
its guide or less can take 10 seconds, and on 1000 cells that, or dozens of tips, can take a minute
or more. It exits with 2 for bad options, and 1 if it can't write.

## Making the bit
If your calipers read to 0.05 mm, add `--step 0.05`, and the usual square's tips are 11.5 mm and not
11.547. They're always rounded down, since the multiple above wouldn't be safe, so a tip that's shorter
than one step becomes 0. The report, the animation and the sheet are those of the rounded tips. Tips
that you give are used as you typed them, and no angle or other length is rounded to the step.

The search doesn't look for angles that suit the step, so with a coarse one, other angles can do much
better than it does. In the usual square, `--step 1` leaves 10.97% uncut, while
`--tip 11@4.5 --tip 11@115.5 --tip 11@240` leaves 6.82%.

The sheet's table names the tips to make. They're yours unless they cut outside, and then the suggested
ones. If you gave none, they're the suggested ones, or else the default ones. It then gives the side of
the opening, with the play, and the rotor's outline as counterclockwise arcs, in millimeters. The
rotor's center is 0,0, and its first corner is on the positive x axis. If those tips would all be at
distance 0, the bit would cut nothing, so the command is refused and neither file is saved.

Print the template at 100%, not fitted to the paper, and measure its scale bar. Its page grows with the
guide, and fits on A4 up to a square of about 60 mm. Parts made to the table's very digits could carry a
tip out by a few times 0.0001 mm, so ask for a slightly smaller hole if your shop's tolerance calls for it.

## What's certain
**Proved,** for any run that finishes. A tip is *safe* here if it clears the hole's sides by the play and
0.000001 mm more. Tips *cut outside* if they remove a cell outside the hole, or with the play pass its
side by more than 0.000001 mm.
- As the rotor turns, a removed cell never returns, and no cell enters or leaves the hole.
- The counts of cut and uncut cells always add up to the hole's starting total.
- A turn follows every tip through every quarter of a degree, and removes just the cells that it finds
  under an edge. Of the cells that it looks at, it always finds one whose center is on the edge as a
  move starts, and never one that stays well clear. Which cells it looks at, and what it finds for
  those in between, are only tested.
- Default and suggested tips are safe, and their distances are whole multiples of `--step`.
- Your own tips are drilled just as you gave them, whatever the step.
- The sheet has your tips if they don't cut outside, and the suggested ones if they do. No tip on it
  passes the hole's side by more than 0.000001 mm, even with the play.
- A sheet always has a tip whose distance is more than 0.
- You always get a suggestion if your tips cut outside.
- A suggestion has at least one tip, and no more than the ones that it replaces. Its cells are those
  that its tips cut.
- The suggestion, or your own tips if there's none, leaves no more uncut than your angles would, each
  taken once, with the safe lengths that the program finds for them. Nor does it leave more than the
  default tips would, on your step, taking them in order and no more of them than you gave.
- If a cell outside the hole is removed, the "Outside" line never says "nothing". Its figures are only
  tested.
- If the options are refused because they don't fit together, neither file is saved. The report isn't
  printed until each file has been saved.
- With a sheet, nothing is saved until the program has found that the two are different files. That it
  finds this rightly, through links too, is only tested.

Those proofs share three gaps, which are only tested:
- **The formula.** How near a tip comes to the hole's sides is worked out by one formula for the whole
  turn. The proofs take it as right.
- **The way in and out.** Most of the proofs are about one part of the work. They don't show that each
  part gets the guide, hole, play and tips that it should, or that its answer is then printed and drawn
  rightly, under the right heading.
- **A useful length.** A tip of length 0 is safe and on every step, so the proofs would allow it, unless
  it left a sheet with no edge. They don't show that a default or suggested tip is as long as it could
  be.

**Checked on every run,** before anything is saved or printed:
- The rotor touches every side and crosses none, within 0.000001 mm, all the way round. Three headings
  for each arc settle those in between, by an argument in src/motion.stet that isn't proved.
- The plate is large enough for every cut, so that none is lost off its border.
- A suggestion removes no cell outside the hole.
- A suggestion leaves fewer cells uncut than your tips do, unless yours cut outside the hole.
- A hole or play that a refusal advises passes the very test that refused yours.

If one of the first three failed, the program would stop. If the fourth fails, nothing is suggested. If
the last fails, the advice moves by a micrometer and is tried again.

**Only tested:**
- The geometry that those proofs and checks rely on, and that the checks don't stop a valid run.
- That every cell whose center an edge really passes over is removed, and no other. The tests aim
  edges at cells, at any moment of the turn, and compare with a slow model, for several tips and holes
  of any size. They also use a round rotor's exact circle and the Reuleaux triangle's known area.
- The bound on how far an edge strays within a quarter of a degree. It's worked out from the rotor's
  arcs, and tested on guides with every number of sides.
- Which cells are in the hole, including the one on a triangle's apex, and which holes are refused.
- That a refusal's advice is within the options' limits, and is accepted when you type it in.
- That a tip cuts the same cells at 0, 360 and -360 degrees.
- That a rounded tip is at the nearest safe multiple of the step, and is printed with no stray digits.
  And that the step changes nothing that's reported of your own tips, or of the rotor and the opening.
- That no two suggested tips share an angle, and that dropping the repeats loses no cut.
- That a suggestion cuts the same when you type it back in.
- That the report and the picture show the cells that were counted. The tests count the cells in the
  saved picture, and compare them with the printed report, and with the plate where a tip grazes it.
- That the animation keeps the rotor, its center and its contacts on their paths, between frames too.
  That it draws each tip where it is, and keeps the cells in time with the rotor.
- That the play is as far as rattling can carry a tip toward a side, against a model that shifts the
  rotor into each corner of its opening. And that it changes neither the path nor the cells.
- That the "Outside" line's depth is the farthest that any tip gets from the hole, corners included,
  against a model that measures to each side with the rotor in each corner of its opening.
- That a rotor made from the printed table alone is closed, and touches every side of the exact guide
  and crosses none, within 0.001 mm. The tests read the table back, on guides of any size.
- That the template shows that same rotor at full size, with nothing off the page or overlapping, and
  that asking for it changes nothing else.

The search tries a fixed set of angles, and rounds to the step only afterward, so its tips may not be
the best possible.
