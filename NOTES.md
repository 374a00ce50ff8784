# Notes

## Open questions about the spec
- **What should the Outside line say of a tip that only grazes the sides, but goes farther past a corner?**
  `--sides 3 --play 0.0000009 --tip 8.660254@0` passes the sides by under 0.000001 mm, so it doesn't cut
  outside, but it gets 0.0000018 mm past a corner, so "nothing" would break rule 15. The line says
  "0.000 mm², up to 0.001 mm". The tip isn't replaced for that, and may go on a sheet.
- **Should a refusal's advice leave room for a tip?** It gives the very limit, where the longest safe tip
  can be under 0.001 mm. So `--rounding 100 --play 10 --sheet bit.svg` advises `--play 9.999`. That play is
  accepted, as rule 18 asks, but the sheet is then refused under rule 16.

## Rules that must always hold
1. The rotor touches every side of the guide and crosses none, within 0.000001 mm, all the way round.
2. A removed cell never returns.
3. Cut plus uncut cells always equal the starting total.
4. No default or suggested tip, and no tip on a sheet, typed in just as it's printed, ever cuts outside
   the requested hole, however the rotor rattles within its play.
5. A suggestion leaves less uncut than my tips do, unless mine cut outside the hole.
6. The picture shows the very cells that the report counts.
7. After a whole turn, no cell that a cutting edge has passed over is still there, inside the hole or
   outside it.
8. A tip cuts the same cells at 0, 360 and -360 degrees.
9. A rotor made from the printed table alone is a closed outline that turns in the exact guide, touching
   every side and crossing none, within 0.001 mm. The sheet's drawing shows that same rotor.
10. A refusal writes neither file, and no report is printed unless every file was written.
11. Asking for a sheet changes nothing in the animation or the rest of the report.
12. The distance of every default or suggested tip is a whole multiple of the step, wherever it's
    printed or drawn.
13. The step never changes a tip that I gave, or what's reported of it.
14. The suggestion, or my tips if there's none, never leaves more uncut than as many of the default
    tips would.
15. No tip ever gets more than 0.000001 mm farther from the hole than its Outside line says.
16. No sheet has all its tips at distance 0.
17. No two suggested tips share an angle.
18. A hole or play that a refusal advises is accepted when I type it in.

## Other rules
- A tip is the outer end of a straight cutting edge from the rotor's center. The rotor itself only
  steers, and cuts nothing.
- The requested hole has the guide's shape and center, and may be smaller.
- The rotor's sides are arcs, and its corners are sharp unless I ask for rounding.
- The rotor starts with its first corner up, and turns clockwise. The guide stands on a side.
- A cell belongs to the hole if its center does. A center that's exactly on the outline, as on a
  triangle's apex with an odd `--cells`, doesn't.
- A cell is removed when an edge passes over its center. Touching counts, even with the very tip, and
  so does coming within 0.00000001 mm.
- A tip at distance 0 has no edge, and cuts nothing.
- Tips that cut outside the hole are still drilled. That area is drawn in red and reported apart, and
  is no part of the total. Passing the hole's side by 0.000001 mm or less only counts as outside if it
  removes a cell there, such as the one on a triangle's apex. That's reported as up to 0.001 mm.
- A tip is refused if it's farther out than twice the distance from the hole's center to a corner,
  rounded up to a millimeter.
- Every tip counts as reaching farther toward each side of the hole by the play. The rotor, its fit, its
  path, the cells and the animation follow the exact guide, so a tip can cut outside by an area of
  0.000 mm².
- The Outside line's depth is the farthest that any tip gets from the nearest point of the hole, at any
  moment of the turn, wherever the play lets the rotor be. It's rounded up to 0.001 mm, after taking off
  0.000001 mm. Whether a tip is safe, or cuts outside, is measured square to the hole's sides.
- A hole is refused if the rotor's center would wander out of it, or the play could carry it out, since
  no tip could then be safe. The message gives the most play that would do, or if none would, the
  smallest hole, in whole micrometers. If that hole would be larger than the guide, it says that both
  must change, and gives the guide's length and the most play for it, as options to paste.
- A small hole gets no view of its own, and may take a long wait.
- A suggestion never has more tips than were given, and may have fewer if the rest would add nothing.
- Default and suggested tips clear the hole's sides by the play and 0.000001 mm more, even where that
  costs a whole step.
- Where suggested tips would share an angle, only the first is kept, with its angle as I typed it. Angles
  that differ by whole turns are the same. My own tips all stay.
- A default or suggested tip is rounded to the nearest multiple of the step that's safe, which is never
  above it. One that's shorter than a step becomes 0, and cuts nothing.
- The search finds its angles without the step. Three sets are then rounded and compared: mine made as
  long as is safe, the search's, and the first of the default tips, up to as many as I gave. On a tie
  the earlier set wins. If none meets rule 5 once it's rounded, nothing is suggested.
- Tips on a sheet get no wider margin, so parts made to the table's very digits could carry one out by
  a few times 0.0001 mm. I ask for a slightly smaller hole when my shop's tolerance calls for it.
- A turn takes 12 seconds. The animation loops after one turn, or two if the cutting takes more than
  half a turn, and starts again on a fresh plate. A viewer that can't animate shows the finished hole.
- The picture and the sheet each replace any file of that name. The picture is saved first, and stays
  if the sheet then can't be.
- A sheet is refused if it's the animation's file, by any spelling or link.
- A sheet is refused if its tips would all be at distance 0, whoever's they are. The message names
  `--step` too if they aren't mine, and the same command on the finest step would get a sheet.
- A sheet has the tips that I gave, unless they cut outside, and then the suggested ones. If I gave none,
  it has the suggested ones if there are any, or else the default ones.
- The table runs counterclockwise from the rotor's first corner, on the positive x axis, or from where
  that corner's arc ends. Neighboring pieces of one circle are one arc, a sharp corner has no line, and
  a round rotor is one arc from the x axis. Lengths are to the nearest 0.0001 mm, and never -0.0000.
- The sheet's page is as large as its contents at full size, and isn't split to suit a printer. On a
  large page, the captions, the scale bar and the lines are larger too.
