# squarehole

Shows how a turning bit can drill a hole with corners. It builds a rounded rotor that turns snugly
in a regular polygon, solves the path of its center, and works out what its cutting tips remove.
Then it looks for tips that leave less uncut, prints a report and saves a looping SVG. Open that in
a browser to watch the material disappear and the leftover corners light up.

## Running it
Build it with `stet build -o squarehole`, and then try:

    ./squarehole square.svg
    ./squarehole timid.svg --tip 9@0 --tip 9@120 --tip 9@240
    ./squarehole lens.svg --sides 3 --rounding 20
    ./squarehole gouged.svg --sides 6 --hole 18 --tip 17.5@0

The first is the classic Reuleaux triangle, which misses about 1.2% of its square. The others also
get suggested tips, which are drawn alongside and printed as options that you can paste back in.

| Option | Meaning | Default |
|-|-|-|
| `--sides N` | The guide's sides, 3 to 64. The rotor has one corner fewer. | 4 |
| `--guide MM` | The length of a side of the guide, 1 to 10000. | 20 |
| `--hole MM` | The length of a side of the requested hole, from 1 up to the guide's. | the guide's |
| `--rounding PERCENT` | The rotor's corners, from 0 (sharp) to 100 (a circle). | 0 |
| `--tip MM@DEGREES` | A tip's distance from the rotor's center, and its angle counterclockwise from the first corner. Repeat it for more tips. | one toward each corner, as long as is safe |
| `--cells N` | How many cells span the hole's inscribed circle, 10 to 1000. | 400 |

Each tip is the end of a straight cutting edge that starts at the rotor's center. Areas are counted
in cells, so more cells give finer figures. Most runs take a second or two, but dozens of tips on
1000 cells can take a minute or more, and a hole that's thousands of times smaller than its guide is
slow on that many cells too. It exits with 2 for bad options, and 1 if it can't write.

## What's certain
**Proved:**
- As the rotor turns, a removed cell never returns.
- The counts of cut and uncut cells always add up to the hole's starting total.

**Checked on every run,** before anything is saved or printed:
- The rotor touches every side and crosses none, within 0.000001 mm, at each quarter of a degree.
- A suggested tip stays inside the hole, by a formula that covers the whole turn, and removes no cell
  outside it.
- A suggestion leaves fewer cells uncut than your tips do, unless yours cut outside the hole. In that
  case you always get one.

**Only tested:**
- The geometry that those checks rely on, and the fit between the quarter degrees.
- That every cell whose center an edge passes over is removed, and no other. The tests aim edges at
  cells, at any moment of the turn, and compare with a slow model, a round rotor's exact circle and
  the Reuleaux triangle's known area.
- That a tip cuts the same cells at 0, 360 and -360 degrees.
- That a suggestion cuts the same when you type it back in.
- That the report and the picture show the cells that were counted.

The search tries a fixed set of angles, so its tips may not be the best possible.
