// What the report says that some tips cut.
import server/scenarios { CommandResult }
import ../main { checked_report, drill, recorded_report, with_tool }
import ../readback { entry }

test "reports the classic square drill" with scenarios {
  with_tool(() => {
    report = checked_report("")
    expect entry(report, "Default tips") == "--tip 11.547@0 --tip 11.547@120 --tip 11.547@240"
    expect entry(report, "Uncut") == "4.900 mm² (1.22%), 1960 cells"
  })
}

test "one tip leaves only the corners, whichever corner it's on" with scenarios {
  tip = "--tip 11.547@{each(0, 120, 360, -360)}"
  stdout = recorded_report("--cells 101 --tip 11.547@0").replace("--tip 11.547@0", tip)
  with_tool(() => {
    expect drill("--cells 101 {tip}") == CommandResult { stdout }
  })

  expect entry(stdout, "Uncut") == "4.862 mm² (1.22%), 124 cells"
}

test "a tip that overshoots the square leaves nothing uncut" with scenarios {
  with_tool(() => {
    report = checked_report("--cells 25 --tip 13@0")
    expect entry(report, "Uncut") == "0.000 mm² (0.00%), 0 cells"
  })
}

test "a tip that overshoots a smaller hexagon leaves nothing uncut" with scenarios {
  with_tool(() => {
    report = checked_report("--sides 6 --hole 18 --tip 17.5@0 --cells 35")
    expect entry(report, "Uncut") == "0.000 mm² (0.00%), 0 cells"
  })
}

test "a round rotor leaves nothing on the diagonal where its edge starts" with scenarios {
  with_tool(() => {
    report = checked_report("--rounding 100 --cells 40 --tip 15@45")
    expect entry(report, "Uncut") == "0.000 mm² (0.00%), 0 cells"
  })
}

test "a short tip in a triangle cuts all that it passes over" with scenarios {
  with_tool(() => {
    report = checked_report("--sides 3 --cells 35 --tip 4@0")
    expect entry(report, "Cut") == "69.551 mm² (40.14%), 639 cells"
  })
}

test "a tip cuts the cells whose centers are exactly on its path" with scenarios {
  // A circle of 5 cells' radius holds 81 cell centers, and 12 of them are on its rim.
  with_tool(() => {
    expect drill("--rounding 100 --cells 25 --tip 4@{each(0, 10)}").stdout
      .contains("Cut:     51.840 mm² (12.96%), 81 cells")
  })
}
