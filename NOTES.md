# Notes

## Rules that must always hold
1. The rotor touches every side of the guide and crosses none, within 0.000001 mm, all the way round.
2. A removed cell never returns, and cut plus uncut cells always equal the starting total.
3. No default or suggested tip, and no tip on a sheet, typed in just as it's printed, ever cuts outside
   the requested hole, however the rotor rattles within its play.
4. A suggestion leaves less uncut than my tips do, unless mine cut outside the hole. The suggestion, or
   my tips if there's none, never leaves more uncut than as many of the default tips would.
5. No two suggested tips share an angle, and angles that differ by whole turns are the same. Only the
   first tip at an angle is kept, with its angle as I typed it. My own tips all stay.
6. The distance of every default or suggested tip, wherever it's printed or drawn, is rounded down to
   the longest multiple of the step that's safe. That means clearing the hole's sides by the play and
   0.000001 mm more, even where it costs a whole step or leaves 0. The step never changes a tip that I
   gave, or what's reported of it.
7. After a whole turn, no cell that a cutting edge has passed over is still there, inside the hole or
   outside it.
8. A tip cuts the same cells at 0, 360 and -360 degrees.
9. The picture shows the very cells that the report counts.
10. No tip ever gets more than 0.000001 mm farther from the hole than its Outside line says.
11. A sheet has the tips that I gave, unless they cut outside, and then the suggested ones. If I gave
    none, it has the suggested ones if there are any, or else the default ones. It's refused if those
    would all be at distance 0, whoever's they are.
12. A rotor made from the printed table alone is a closed outline that turns in the exact guide, touching
    every side and crossing none, within 0.001 mm. The sheet's drawing shows that same rotor.
13. Asking for a sheet changes nothing in the animation or the rest of the report.
14. A refusal writes neither file, and no report is printed unless every file was written.
15. A hole or play that a refusal advises is accepted when I type it in.

## Other rules

### Cutting
- The rotor starts with its first corner up, and turns clockwise. The guide stands on a side.
- A cell belongs to the hole if its center does. A center that's exactly on the outline, as on a
  triangle's apex with an odd `--cells`, doesn't.
- A cell is removed when an edge passes over its center. Touching counts, even with the very tip, and
  so does coming within 0.00000001 mm. A tip at distance 0 has no edge, and cuts nothing.

### Outside the hole
- Tips that cut outside the hole are still drilled. That area is drawn in red and reported apart, and
  is no part of the total.
- Whether a tip is safe, or cuts outside, is measured square to the hole's sides. Passing one by
  0.000001 mm or less only counts if it removes a cell there, such as the one on a triangle's apex.
- The rotor, its fit, its path, the cells and the animation follow the exact guide, without the play.
  So a tip can cut outside by an area of 0.000 mm².
- The Outside line's depth is rounded up to 0.001 mm, after taking off 0.000001 mm, and is never less
  than 0.001 mm.
- A tip that only grazes the sides, but goes farther past a corner, gets its figures on the Outside line.
  It isn't replaced for that, and may go on a sheet.

### Suggestions
- The search finds its angles without the step. Three sets are then rounded and compared: mine made as
  long as is safe, the search's, and the first of the default tips, up to as many as I gave. On a tie
  the earlier set wins. If none meets rule 4 once it's rounded, nothing is suggested.
- A suggestion may have fewer tips than I gave, if the rest would add nothing.

### Refusals
- A tip is refused if it's farther out than twice the distance from the hole's center to a corner,
  rounded up to a millimeter.
- A hole is refused if the rotor's center would wander out of it, or the play could carry it out, since
  no tip could then be safe. The message gives the most play that would do, or if none would, the
  smallest hole, in whole micrometers. If that hole would be larger than the guide, it says that both
  must change, and gives the guide's length and the most play for it, as options to paste.
- Advice gives the very limit, even if that leaves no room for a tip.
- A sheet is refused if it's the animation's file, by any spelling or link.
- A refusal under rule 11 names `--step` too if the tips aren't mine, and the same command on the finest
  step would get a sheet.

### The files
- The picture and the sheet each replace any file of that name. The picture is saved first, and stays
  if the sheet then can't be.
- A turn takes 12 seconds. The animation loops after one turn, or two if the cutting takes more than
  half a turn, and starts again on a fresh plate. A viewer that can't animate shows the finished hole.
- The table starts at the rotor's first corner, or where that corner's arc ends. Neighboring pieces of
  one circle are one arc, a sharp corner has no line, and a round rotor is one arc from the x axis.
  Lengths are to the nearest 0.0001 mm, and never -0.0000.
- The sheet's page is as large as its contents at full size, and isn't split to suit a printer. On a
  large page, the captions, the scale bar and the lines are larger too.
