# Notes

## Open questions about the spec
- **What does a tip cut?** A point cuts no area. Here each tip is the outer end of a straight
  cutting edge that starts at the rotor's center, like the lip of a twist drill. The rotor itself
  only steers, and cuts nothing.
- **What is "the requested hole"?** It has the guide's shape and center. It's as large as the guide
  unless the machinist asks for a smaller one.
- **How rounded is the rotor?** Its sides are always arcs. Its corners are sharp unless she asks to
  round them too, since sharp ones leave the least uncut.

## Rules that must always hold
1. The rotor touches every side of the guide and crosses none, within 0.000001 mm, all the way round.
2. A removed cell never returns.
3. Cut plus uncut cells always equal the starting total.
4. A suggested tip, typed in just as it's printed, never cuts outside the requested hole.
5. A suggestion leaves less uncut than my tips do, unless mine cut outside the hole.
6. The picture shows the very cells that the report counts.

## Other rules
- The rotor starts with its first corner up, and turns clockwise. The guide stands on a side.
- A cell belongs to the hole if its center does, and is removed when an edge crosses its center.
- Tips that cut outside the hole are still drilled. That area is drawn in red and reported apart, and
  is no part of the total. Passing the hole's side by 0.000001 mm or less isn't counted as outside.
- A tip is refused if it's farther out than twice the distance from the hole's center to a corner,
  rounded up to a millimeter.
- A hole is refused if the rotor's center would wander out of it, since no tip could then be safe.
- A suggestion never has more tips than were given, and may have fewer if the rest would add nothing.
  Its distances are whole micrometers, and clear the hole's sides by at least 0.000001 mm.
- A turn takes 12 seconds. The animation loops after one turn, or two if the cutting takes more than
  half a turn, and starts again on a fresh plate. A viewer that can't animate shows the finished hole.
- The picture replaces any file of that name.
