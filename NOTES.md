# Notes

## Open questions about the spec
- **Should a small hole get a view of its own?** The main view always holds the whole guide, so a hole
  that's a fiftieth of it hides under the center's dot, as with `--sides 12 --guide 50 --hole 1`. Only
  the close-up of one corner then shows any material. A view that's fitted to the hole would show the
  cut, but not the rotor touching its guide.
- **Is a long wait acceptable for a small hole?** The spec sets no time. The search is slow when many
  tips each cut something new, as they do in a small hole: `--sides 30 --guide 100 --hole 1` takes about
  10 seconds, and 45 with `--cells 1000`. Searching on fewer cells would be quicker, but would change
  the suggestions.

## Rules that must always hold
1. The rotor touches every side of the guide and crosses none, within 0.000001 mm, all the way round.
2. A removed cell never returns.
3. Cut plus uncut cells always equal the starting total.
4. A suggested tip, typed in just as it's printed, never cuts outside the requested hole.
5. A suggestion leaves less uncut than my tips do, unless mine cut outside the hole.
6. The picture shows the very cells that the report counts.
7. After a whole turn, no cell that a cutting edge has passed over is still there, inside the hole or
   outside it.
8. A tip cuts the same cells at 0, 360 and -360 degrees.

## Other rules
- A tip is the outer end of a straight cutting edge from the rotor's center. The rotor itself only
  steers, and cuts nothing.
- The requested hole has the guide's shape and center, and may be smaller.
- The rotor's sides are arcs, and its corners are sharp unless I ask for rounding.
- The rotor starts with its first corner up, and turns clockwise. The guide stands on a side.
- A cell belongs to the hole if its center does. A center that's exactly on the outline, as on a
  triangle's apex with an odd `--cells`, doesn't.
- A cell is removed when an edge passes over its center. Touching counts, even with the very tip, and
  so does coming within 0.00000001 mm.
- A tip at distance 0 has no edge, and cuts nothing.
- Tips that cut outside the hole are still drilled. That area is drawn in red and reported apart, and
  is no part of the total. Passing the hole's side by 0.000001 mm or less only counts as outside if it
  removes a cell there, such as the one on a triangle's apex. That's reported as up to 0.001 mm.
- A tip is refused if it's farther out than twice the distance from the hole's center to a corner,
  rounded up to a millimeter.
- A hole is refused if the rotor's center would wander out of it, since no tip could then be safe.
- A suggestion never has more tips than were given, and may have fewer if the rest would add nothing.
  Its distances are whole micrometers, and clear the hole's sides by at least 0.000001 mm.
- A turn takes 12 seconds. The animation loops after one turn, or two if the cutting takes more than
  half a turn, and starts again on a fresh plate. A viewer that can't animate shows the finished hole.
- The picture replaces any file of that name.
