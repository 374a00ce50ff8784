// What --play changes. How far it carries a tip past a corner is in outside.tests.
import server/scenarios { CommandResult }
import ../main { checked_report, drill, expect_picture_matches, saved, with_tool }
import ../readback { entry, without_table }

test "the play has a line unless it's 0, however little it is" with scenarios {
  with_tool(() => {
    expect drill("--cells 10 --play {each("0", "-0")}") == drill("--cells 10")
    expect drill("--cells 10 --play 1e-7").stdout.contains("\nPlay:    0.0000001 mm at each side\n")
  })
}

test "a play of -0 has no sign on the sheet" with scenarios {
  with_tool(() => {
    expect drill("--cells 10 --play -0 --sheet bit.svg").exit_code == 0
    expect saved("bit.svg").contains(">Play: 0 mm at each side<")
  })
}

test "play lets a tip cut outside, and the suggestion and the sheet allow for it" with scenarios {
  options = "--cells 40 --tip 11.547@0 --play 0.05"
  with_tool(() => {
    report = checked_report("{options} --sheet bit.svg")
    expect entry(report, "Outside") == "0.000 mm², up to 0.050 mm past the hole"
    expect entry(report, "Sheet for suggested tips") == "--tip 11.489@0"

    stdout = without_table(report)
    expect drill(options) == CommandResult { stdout }
    expect_picture_matches(stdout)
  })
}

test "default tips allow for the play, and the sheet's opening has it" with scenarios {
  with_tool(() => {
    report = checked_report("--sides 5 --guide 12 --cells 24 --play 0.1 --sheet bit.svg")
    expect entry(report, "Default tips")
      == "--tip 8.782@0 --tip 8.782@90 --tip 8.782@180 --tip 8.782@270"
    expect entry(report, "Opening") == "5 sides of 12.1453 mm"
  })
}
