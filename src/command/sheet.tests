// Which tips go on the sheet, and what its table says. A sheet that's refused is in refusals.tests.
import server/scenarios { CommandResult, read_file }
import ../geometry { Polygon }
import ../main { checked_report, drill, no_edge, saved, with_tool }
import ../model
import ../readback { entry, printed_tips }
import ../rotor { Rotor, Rounding }
import ../setups { FewSides }

test "the sheet has the default tips if none are suggested" with scenarios {
  with_tool(() => {
    report = checked_report("--cells 25 --sheet bit.svg")
    expect entry(report, "Sheet for default tips")
      == "--tip 11.547@0 --tip 11.547@120 --tip 11.547@240"
  })
}

test "the sheet takes the suggested tips in place of the default ones" with scenarios {
  with_tool(() => {
    report = checked_report("--sides 3 --rounding 20 --cells 20 --sheet bit.svg")
    expect entry(report, "Sheet for suggested tips") == "--tip 7.975@356.25 --tip 7.975@183.75"
  })
}

test "the sheet keeps her tips, though better ones are suggested" with scenarios {
  with_tool(() => {
    report = checked_report("--cells 25 --tip 9@0 --play 0 --sheet bit.svg")
    expect entry(report, "Suggested tips") == "--tip 11.547@0"
    expect entry(report, "Sheet for your tips") == "--tip 9@0"
  })
}

test "her tip gets a sheet, though the step would leave a default one no length" with scenarios {
  with_tool(() => {
    report = checked_report("--guide 1.5 --cells 25 --step 1 --tip 0.8@0 --sheet bit.svg")
    expect entry(report, "Sheet for your tips") == "--tip 0.8@0"
  })
}

test "one tip with a length is enough for a sheet" with scenarios {
  with_tool(() => {
    expect drill("--cells 10 --tip 0@0 --tip 0.0001@90 --sheet bit.svg").stdout
      .contains("Sheet for your tips: --tip 0@0 --tip 0.0001@90\n")
  })
}

test "a round rotor's sheet has one arc" with scenarios {
  with_tool(() => {
    report = checked_report("--rounding 100 --cells 20 --play 0.25 --sheet bit.svg")
    expect report.count("Arc:") == 1
    expect entry(report, "Arc") == "to 10.0000,0.0000 radius 10.0000 center 0.0000,0.0000"
  })
}

test "a sheet changes nothing else, and its tips are drawn and stay in the hole" (
  sides: FewSides,
  rounding: Rounding,
  shrink: u8,
  looseness: u8,
  spots: [(u8, u8); 2],
) with scenarios {
  // Any rotor's center stays in these holes, with this much play.
  (hole, play) = (20.0 - F64(shrink) / 100.0, F64(looseness) / 200.0)
  given = spots[..each(0, 2)].map(spot => " --tip {F64(spot.0) / 15.0}@{spot.1}").join("")
  options = "--sides {sides} --rounding {rounding} --cells 10 --hole {hole} --play {play}{given}"
  with_tool(() => {
    plain = drill(options)
    picture = saved("out.svg")
    expect plain.exit_code == 0 and read_file("bit.svg") is none

    sheeted = drill("{options} --sheet bit.svg")
    expect read_file("out.svg") == picture
    if not given.is_empty() and spots.all(spot => spot.0 == 0) {
      expect sheeted == CommandResult { exit_code: 2, stderr: "{no_edge}\n" }
      return
    }

    stdout = sheeted.stdout
    printed = stdout.strip_prefix("{plain.stdout}\nSheet for ") else panic("the report has changed")
    drawn = saved("bit.svg")
    tips = printed_tips(printed)
    expect tips.size > 0 and drawn.count("<circle") == tips.size

    rotor = Rotor(Polygon { sides, side_length: 20.0 }, rounding)
    for tip in tips {
      expect printed.contains("--tip {tip}") and drawn.contains("{tip}")
      expect model.rattled_past_sides(rotor, Polygon { sides, side_length: hole }, play, tip)
        <= 1e-6
    }
  })
}
