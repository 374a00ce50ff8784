// What the Outside line says of a tip that leaves the hole.
import server/scenarios
import ../main { checked_report, drill, pictured_report, with_tool }
import ../readback { entry }

test "reports a tip that cuts outside, even by less than a cell" with scenarios {
  with_tool(() => {
    expect drill("--cells 40 --tip 3@0 --tip 13@0").stdout.contains("up to 1.453 mm past")
    expect drill("--cells 40 --tip 11.5471@0").stdout
      .contains("Outside: 0.000 mm², up to 0.001 mm past the hole")
  })
}

// The first tip stops just short of the cell on the apex, and the others remove it. Only the last
// passes the hole's side by more than the tolerance.
test "a cell outside the hole is counted and drawn, even if a tip only grazes it" with scenarios {
  (tip, outside) = each(
    ("8.660254@0", "nothing"),
    ("8.660254037844386@0", "0.109 mm², up to 0.001 mm past the hole"),
    ("8.660255@0", "0.109 mm², up to 0.001 mm past the hole"),
    ("8.660256@0", "0.109 mm², up to 0.001 mm past the hole"),
  )

  with_tool(() => {
    report = pictured_report("--sides 3 --cells 35 --tip {tip}")
    expect entry(report, "Outside") == outside
    expect report.contains("Suggested tips: --tip 8.66@0\n") == (outside != "nothing")
  })
}

test "the depth counts how far a tip goes past a square's corner" with scenarios {
  with_tool(() => {
    report = checked_report("--hole 14 --cells 25 --tip 11.547@0")
    expect entry(report, "Outside") == "186.906 mm², up to 3.279 mm past the hole"
  })
}

test "a tip goes twice as far past a smaller triangle's corners as past its sides" with scenarios {
  with_tool(() => {
    expect drill("--cells 20 --sides 3 --hole 18 --tip 8.66@0").stdout
      .contains(", up to 1.155 mm past the hole\n")
  })
}

test "the play carries a tip twice as far past a triangle's corner" with scenarios {
  with_tool(() => {
    report = checked_report("--sides 3 --cells 20 --play 0.1 --tip 8.66@0")
    expect entry(report, "Outside") == "0.000 mm², up to 0.200 mm past the hole"
  })
}

// It passes the sides by 0.0000009 mm, which doesn't count as cutting outside.
test "a tip that grazes the sides, but goes farther past a corner, is told so and kept"
    with scenarios {
  with_tool(() => {
    report =
      checked_report("--cells 10 --sides 3 --play 0.0000009 --tip 8.660254@0 --sheet bit.svg")
    expect entry(report, "Outside") == "0.000 mm², up to 0.001 mm past the hole"
    expect report.contains("\nNo safe tips were found") and report.contains("\nSheet for your tips")
  })
}
