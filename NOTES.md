# Notes

## Open questions about the spec
- **What does a tip cut?** A point cuts no area. Here each tip is the outer end of a straight
  cutting edge that starts at the rotor's center, like the lip of a twist drill. The rotor itself
  only steers, and cuts nothing.
- **What is "the requested hole"?** It has the guide's shape and center. It's as large as the guide
  unless the machinist asks for a smaller one.
- **How rounded is the rotor?** Its sides are always arcs. Its corners are sharp unless she asks to
  round them too, since sharp ones leave the least uncut.

## Rules that must always hold
1. The rotor touches every side of the guide and crosses none, within 0.000001 mm, all the way round.
2. A removed cell never returns.
3. Cut plus uncut cells always equal the starting total.
4. A suggested tip, typed in just as it's printed, never cuts outside the requested hole.
5. A suggestion leaves less uncut than my tips do, unless mine cut outside the hole.
6. The picture shows the very cells that the report counts.
