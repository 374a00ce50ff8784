// What --step rounds, and what it leaves alone. A step that's refused is in refusals.tests.
import server/scenarios { CommandResult, read_file }
import ../main {
  checked_report, drill, expect_edges_end_at, expect_picture_matches, no_edge, recorded_report,
  saved, with_tool,
}
import ../model
import ../readback { between, entry, printed_tips, without_table }
import ../rotor { Rounding }
import ../setups { FewSides }
import ../tip { TipStep }

test "default tips are rounded to the step" with scenarios {
  with_tool(() => {
    report = checked_report("--cells 25 --step 0.1")
    expect entry(report, "Default tips") == "--tip 11.5@0 --tip 11.5@120 --tip 11.5@240"
  })
}

test "rounded default tips allow for the play in a hexagon" with scenarios {
  with_tool(() => {
    report = checked_report("--sides 6 --guide 12 --cells 25 --play 0.05 --step 0.05")
    expect entry(report, "Default tips").starts_with("--tip 10.8@0 --tip 10.8@72 ")
  })
}

test "her tip stays off the step, on the sheet too, and the suggestion is on it" with scenarios {
  with_tool(() => {
    report = checked_report("--guide 12.7 --cells 40 --tip 6.234@0 --step 0.25 --sheet bit.svg")
    expect entry(report, "Suggested tips") == "--tip 7.25@0"
    expect entry(report, "Sheet for your tips") == "--tip 6.234@0"
  })
}

test "a rounded suggestion allows for the play, and goes on the sheet" with scenarios {
  with_tool(() => {
    report = checked_report("--cells 24 --tip 11.5@120 --play 0.1 --step 0.1 --sheet bit.svg")
    expect entry(report, "Sheet for suggested tips") == "--tip 11.4@120"
  })
}

test "the coarsest step rounds the sheet's tips, and none of its other lengths" with scenarios {
  with_tool(() => {
    report = checked_report("--hole 18.5 --rounding 100 --cells 20 --step 1 --sheet bit.svg")
    expect entry(report, "Sheet for default tips") == "--tip 9@0 --tip 9@120 --tip 9@240"
    expect entry(report, "Hole") == "4 sides of 18.5 mm"
  })
}

test "a step that's longer than any safe tip leaves the hole uncut" with scenarios {
  with_tool(() => {
    report = checked_report("--guide 1 --cells 10 --step 1")
    expect entry(report, "Default tips") == "--tip 0@0 --tip 0@120 --tip 0@240"
    expect entry(report, "Cut") == "0.000 mm² (0.00%), 0 cells"
  })
}

test "the finest step suggests whole micrometers" with scenarios {
  stdout = without_table(recorded_report("--cells 25 --tip 9@0 --play 0 --sheet bit.svg"))
  with_tool(() => {
    expect drill("--cells 25 --tip 9@0 --step 0.001") == CommandResult { stdout }
    expect_picture_matches(stdout)
  })

  expect entry(stdout, "Suggested tips") == "--tip 11.547@0"
}

test "the finest step, however it's spelled, is the same as none" with scenarios {
  options = "--cells 20 --rounding 30 --sheet bit.svg" + each("", " --tip 9.0005@10")
  with_tool(() => {
    plain = (drill(options), read_file("out.svg"), read_file("bit.svg"))
    stepped = drill("{options} --step {each("0.001", "0.0010", "1e-3")}")
    expect (stepped, read_file("out.svg"), read_file("bit.svg")) == plain
  })
}

test "every tip that's printed or drawn is on the step, but hers are left as they were" (
  sides: FewSides,
  rounding: Rounding,
  looseness: u8,
  spots: [(u8, u8); 2],
  step: TipStep,
) with scenarios {
  given = spots[..each(0, 2)].map(spot => " --tip {F64(spot.0) / 15.0}@{spot.1}").join("")
  play = F64(looseness) / 200.0
  options = "--sides {sides} --rounding {rounding} --cells 10 --play {play} --sheet bit.svg{given}"
  with_tool(() => {
    plain = drill(options).stdout
    stepped = drill("{options} --step {step}")
    if not given.is_empty() and spots.all(spot => spot.0 == 0) {
      expect stepped == CommandResult { exit_code: 2, stderr: "{no_edge}\n" }
      return
    }

    stdout = stepped.stdout
    picture = saved("out.svg")
    panels = picture.split_text("<g id=\"cells").list()
    for index, section in stdout.split_text("\n\n").list() {
      if index == 0 { expect plain.starts_with(section) }
      if not section.contains("tips: ") { continue }

      tips = printed_tips(section)
      if section.lower_ascii().contains("your tips: ") {
        expect section.contains("tips:{given}\n") and plain.contains(section)
      } else {
        expect tips.all(tip => model.rounded_down(tip, step) == tip)
      }

      if section.starts_with("Sheet") {
        drawn = saved("bit.svg")
        expect_edges_end_at(drawn, "<path class=\"edge\"", tips)
        expect between(section, "Opening:", "\n\n") == between(plain, "Opening:", "\n\n")
      } else {
        // A panel draws its tips in the main view, and again in the close-up.
        expect_edges_end_at(panels[index], "<path", tips + tips)
      }
    }
  })
}
