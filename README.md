# squarehole

This command shows how a turning bit can drill a hole with corners. You choose a regular polygon as the
*guide*, and say where the cutting *tips* are. It builds a rounded *rotor* that turns snugly in the guide,
works out what the tips remove, and looks for tips that leave less uncut. It prints a report, and saves a
looping SVG in which the material disappears and the leftover corners light up. It can also give you a
sheet to make the bit from.

The rotor's sides are arcs, and it only steers. The cutting is done by a straight edge from the rotor's
center to each tip. The hole that you ask for has the guide's shape and center, and may be smaller.

## An example
Build the program, and drill a 20 mm square with one tip that's 13 mm from the rotor's center:

    stet build -o squarehole
    ./squarehole square.svg --tip 13@0

It prints this report:

    Guide:   4 sides of 20 mm
    Rotor:   3 corners, 11.547 mm from its center
    Fit:     touches every side and crosses none, within 0.000001 mm
    Center:  wanders up to 1.631 mm from the middle
    Hole:    4 sides of 20 mm

    Your tips: --tip 13@0
      Cut:     400.000 mm² (100.00%), 160000 cells
      Uncut:   0.000 mm² (0.00%), 0 cells
      Total:   400.000 mm² (100.00%), 160000 cells
      Outside: 107.190 mm², up to 1.453 mm past the hole

    Suggested tips: --tip 11.547@0
      Cut:     395.100 mm² (98.78%), 158040 cells
      Uncut:   4.900 mm² (1.22%), 1960 cells
      Total:   400.000 mm² (100.00%), 160000 cells
      Outside: nothing

The first five lines describe the setup. In a square the rotor is the Reuleaux triangle, and its center
has to wander as it turns. Each set of tips then has four lines:
- **Cut** and **Uncut** say how much of the hole a whole turn removes, and how much it leaves. Areas are
  counted in small square cells, so more cells give finer figures.
- **Total** is the whole hole, which those two add up to.
- **Outside** gives the area that's cut beyond the hole, and how far any tip gets from the nearest point
  of the hole, with any play. Past a corner, that can be up to twice as far as it gets past a side.

Here your tip clears the whole square, but cuts 1.453 mm into its walls. The suggested one stays inside,
and misses 1.22% of the square, in its corners. It's printed as an option that you can paste back in. Open
square.svg in a browser to watch the two side by side.

## Options
| Option | Meaning | Default |
|-|-|-|
| `--sides N` | The guide's sides, 3 to 64. The rotor has one corner fewer. | 4 |
| `--guide MM` | The length of a side of the guide, 1 to 10000. | 20 |
| `--hole MM` | The length of a side of the requested hole, from 1 up to the guide's. | the guide's |
| `--rounding PERCENT` | The rotor's corners, from 0 (sharp) to 100 (a circle). | 0 |
| `--tip MM@DEGREES` | A tip's distance from the rotor's center, and its angle counterclockwise from the first corner. Repeat it for more tips. | one toward each corner, as long as is safe |
| `--cells N` | How many cells span the hole's inscribed circle, 10 to 1000. | 400 |
| `--play MM` | How much farther out each side of the real opening is than the guide's, 0 to 10. Every tip counts as reaching that much farther. | 0 |
| `--step MM` | The finest step that you can measure, in whole micrometers from 0.001 to 1. Default and suggested tips are rounded down to a multiple of it. | 0.001 |
| `--sheet FILE` | Saves a full-size template of the opening and the rotor, as SVG, and ends the report with their table. | none |

These commands drill the classic square, a triangle with a rounded lens, and a hexagon that's smaller than
its guide. The last one allows 0.05 mm of clearance at each side of the guide, and saves a template.

    ./squarehole classic.svg
    ./squarehole lens.svg --sides 3 --rounding 20
    ./squarehole gouged.svg --sides 6 --hole 18 --tip 17.5@0
    ./squarehole real.svg --play 0.05 --sheet bit.svg

Most runs take a second or two. A hole that's a tenth of its guide or less can take 10 seconds, and on
1000 cells that, or dozens of tips, can take a minute or more. The command exits with 2 for bad options,
and with 1 if it can't write. NOTES.md has the finer rules.

## Making the bit
If your calipers read to 0.05 mm, add `--step 0.05`, and the usual square's tips are 11.5 mm and not
11.547. They're always rounded down, since the multiple above wouldn't be safe, so a tip that's shorter
than one step becomes 0. The report, the animation and the sheet are those of the rounded tips. Tips
that you give are used as you typed them, and no angle or other length is rounded to the step.

The search doesn't look for angles that suit the step, so with a coarse one, other angles can do much
better than it does. In the usual square, `--step 1` leaves 10.97% uncut, while
`--tip 11@4.5 --tip 11@115.5 --tip 11@240` leaves 6.82%.

The sheet's table names the tips to make. They're yours unless they cut outside, and then the suggested
ones. If you gave none, they're the suggested ones, or else the default ones. It then gives the side of
the opening, with the play, and the rotor's outline as counterclockwise arcs, in millimeters. The
rotor's center is 0,0, and its first corner is on the positive x axis. If those tips would all be at
distance 0, the bit would cut nothing, so the command is refused and neither file is saved.

Print the template at 100%, not fitted to the paper, and measure its scale bar. Its page grows with the
guide, and fits on A4 up to a square of about 60 mm. Parts made to the table's very digits could carry a
tip out by a few times 0.0001 mm, so ask for a slightly smaller hole if your shop's tolerance calls for it.

## What's certain
A rule is *proved* if it holds for every run that finishes. It's *checked* if the program tries it on
every run, before anything is saved or printed. Otherwise it's only *tested*, on many inputs.

A tip is *safe* if it clears the hole's sides by the play and 0.000001 mm more. Tips *cut outside* if they
remove a cell outside the hole, or with the play pass its side by more than 0.000001 mm.

### The three promises
1. **The rotor touches every side of the guide and crosses none, within 0.000001 mm.** This is checked,
   and the program would stop if it failed. Three headings for each arc settle all the others, by an
   argument in src/motion.stet that isn't proved.
2. **A removed cell never returns, and cut plus uncut cells always equal the starting total.** This is
   proved, and so is that no cell enters or leaves the hole.
3. **A suggested tip never cuts outside the requested hole.** It's proved that suggested and default tips
   are safe. It's also checked that a suggestion removes no cell outside, and the program would stop if
   one did.

### What every proof leaves out
These gaps are only tested, as is the geometry that the proofs and checks rely on, and that the checks
never stop a valid run.
- One formula says how near a tip comes to the hole's sides in a whole turn, and the proofs take it as right.
- Most proofs are about one part of the work. They don't show that each part gets the guide, hole, play and
  tips that it should, or that its answer is then printed and drawn rightly, under the right heading.
- The proofs don't show that a default or suggested tip is as long as it could be. A tip of length 0 is
  safe and on every step, so they would allow it, unless it left a sheet with no edge.

### The cut
It's proved that a turn follows every tip through every quarter of a degree, and removes just the cells
that it finds under an edge. Of the cells that it looks at, it always finds one whose center is on the edge
as a move starts, and never one that stays well clear. It's checked that the plate of cells is large enough
for every cut, and the program would stop if it weren't.

Which cells it looks at, and what it finds for those in between, are only tested, along with the bound on
how far an edge strays within a move. The tests compare the cut with slow models, a round rotor's exact
circle and the Reuleaux triangle's known area. It's also only tested which cells are in the hole, and that
a tip cuts the same cells at 0, 360 and -360 degrees.

### Suggestions
It's proved that you always get a suggestion if your tips cut outside. It has at least one tip, and no more
than the ones that it replaces, and its cells are those that its tips cut. If yours don't cut outside, it's
checked that a suggestion leaves less uncut, or else nothing is suggested.

It's also proved that the suggestion, or your own tips if there's none, leaves no more uncut than your
angles would, each taken once, with the safe lengths that the program finds for them. Nor does it leave
more than the default tips would, on your step, taking them in order and no more of them than you gave.

It's only tested that a suggestion cuts the same when you type it back in, that no two of its tips share
an angle, and that dropping the repeats loses no cut. The search tries a fixed set of angles, and rounds to
the step only afterward, so its tips may not be the best possible.

### The step and the play
It's proved that default and suggested distances are whole multiples of the step, and that your own tips
are drilled just as you gave them. It's only tested that a rounded tip is at the nearest safe multiple and
has no stray digits, and that the step changes nothing that's reported of your tips, the rotor or the
opening. It's only tested that the play is as far as rattling can carry a tip toward a side, and that it
changes neither the path nor the cells.

### The report and the animation
It's proved that the Outside line never says "nothing" if a cell outside the hole is removed. Its figures
are only tested, the depth against a model that puts the rotor in each corner of its opening. It's only
tested that the report and the picture show the cells that were counted, and that the animation keeps the
rotor, its center, its contacts and its tips on their paths, and the cells in time with them.

### The sheet
It's proved that the sheet has your tips if they don't cut outside, and the suggested ones if they do. No
tip on it passes the hole's side by more than 0.000001 mm, even with the play, and at least one has a
distance of more than 0.

It's only tested that a rotor made from the printed table is closed, and fits the exact guide within
0.001 mm. So is that the template shows that same rotor at full size, with nothing off the page or
overlapping, and that asking for it changes nothing else.

### Refusals and files
It's proved that neither file is saved if the options don't fit together, and that the report isn't printed
until each file has been saved. With a sheet, nothing is saved until the program has found that the two are
different files. That it finds this rightly, through links too, is only tested.

It's checked that an advised hole or play passes the very test that refused yours, or else the advice moves
by a micrometer and is tried again. It's only tested which holes are refused, and that the advice is within
the options' limits and is accepted when you type it in.

## Working on it
src/main.stet is the command, and src/findings.stet has the steps of a run. Each module's tests are beside
it, and those of the whole command are in src/command/, by subject. Before a change lands, it has to pass
`stet prove --thorough` and `stet test --thorough --scripts`.
