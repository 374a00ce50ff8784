// Helpers for the tests in command/, which run the real main on a simulated machine. That folder
// has a file for each subject.
import server/scenarios { CommandResult, read_file, run_command, write_file }
import ./material
import ./model
import ./readback { between, decimal, paints, point_of, printed_tips, whole }
import ./setups { FewSides, GuideSize }

// Each command that's recorded here is followed by the whole report that it prints.
const transcript: Str = embed "command/reports.txt"

pub const no_edge =
  "squarehole: --sheet would have every tip at distance 0, so the bit would cut nothing"

pub fn with_tool(scene: fn()) { scenarios.run(main, autostart: false, scene) }

pub fn drill(options: Str) -> CommandResult { run_command("out.svg {options}") }

pub fn saved(name: Str) -> Text { read_file(name) else panic("{name} wasn't saved") }

pub fn recorded_report(options: Str) -> Text {
  command = "$ squarehole out.svg {options}".trim_end() + "\n"
  between(transcript, command, "\n$ ")
}

// Runs a command that's in the transcript, and compares its whole report with that one, and with
// the picture. It returns the report, so that a test can point to the lines that it's about.
pub fn checked_report(options: Str) -> Text {
  stdout = recorded_report(options)
  expect drill(options) == CommandResult { stdout }
  expect_picture_matches(stdout)
  stdout
}

// Runs any command, and compares its report with the picture.
pub fn pictured_report(options: Str) -> Text {
  ran = drill(options)
  expect ran.exit_code == 0
  expect_picture_matches(ran.stdout)
  ran.stdout
}

// Counts the cells of each color in each of the saved picture's panels, and compares them and the
// panel's legend with the report.
pub fn expect_picture_matches(report: Str) {
  outcomes = report.split_text("\n\n").filter(section => section.contains("  Cut:"))
  panels = saved("out.svg").split_text("<g id=\"cells").map(panel => "{panel}")[1..]
  expect panels.size == outcomes.size
  for index, outcome in outcomes {
    panel = panels[index]
    width = whole("{-2.0 * decimal(between(panel, ") translate(", " "))}")
    colors = paints(panel.cut_text("</g>").0, width).values().map(paint => paint.color)
    for (name, legend, color) in [
      ("Cut:", "Cut", material.cut_color),
      ("Uncut:", "Left uncut", material.leftover_color),
    ] {
      amount = between(between(panel, ">{legend}</text>", "/text>"), ">", "<")
      cells = colors.count(each => each == color)
      expect between(outcome, name, "\n").trim() == "{amount}, {cells} cells"
    }

    red = colors.count(color => color == material.gouge_color)
    outside = between(outcome, "Outside: ", "\n").cut(',').0
    expect between(between(panel, "outside the hole</text>", "/text>"), ">", "<") == outside
    if outside == "nothing" {
      expect red == 0
    } else {
      cell_size = decimal(between(panel, "scale(", ")"))
      expect outside == "{(F64(red) * cell_size * cell_size).to_fixed(3)} mm²"
    }
  }
}

// `tag` is how an edge's markup begins.
pub fn expect_edges_end_at(drawing: Str, tag: Str, tips: [Tip]) {
  ends = drawing.split_text("{tag} d=\"M0 0L").list()[1..].map(edge => point_of(edge.cut('"').0))
  expect ends.size == tips.size
  for index, tip in tips { expect (ends[index] - tip.point()).length() < 1e-5 }
}

table Mistake | arguments: Str                              | message: Str {
  large_hole  | "--hole 21"                                 | "--hole can't be larger than --guide"
  small_hole  | "--hole 2"                                  | "--hole must be at least 3.095 mm, or the rotor's center would wander out of it"
  far_tip     | "--tip 40@0"                                | "--tip 40@0 is far outside the hole: the limit is 29 mm"
  barely_far  | "--tip 29.001@0"                            | "--tip 29.001@0 is far outside the hole: the limit is 29 mm"
  bad_tip     | "--tip 5"                                   | "--tip must be MM@DEGREES, as in 11.5@120, with an angle from -360 to 360 (see --help)"
  few_sides   | "--sides 2"                                 | "--sides must be 3 to 64 (see --help)"
  no_guide    | "--guide 0"                                 | "--guide: must be from 1 to 10000 mm (see --help)"
  tight_play  | "--play -0.01"                              | "--play: must be from 0 to 10 mm (see --help)"
  wide_play   | "--guide 100 --play 10.01"                  | "--play: must be from 0 to 10 mm (see --help)"
  loose_rotor | "--sides 3 --hole 13 --cells 20 --play 0.4" | "--play must be at most 0.299 mm, or it could carry the rotor's center out of the hole"
  loose_small | "--hole 2 --play 0.1"                       | "--hole must be at least 3.295 mm with this --play, or the rotor's center would wander out of it"
  no_step     | "--cells 20 --step 0"                       | "--step: must be from 0.001 to 1 mm (see --help)"
  wide_step   | "--step 1.001"                              | "--step: must be from 0.001 to 1 mm (see --help)"
  split_step  | "--cells 20 --step 0.0015"                  | "--step has to be a number with at most 3 decimal places (see --help)"
  near_step   | "--step 0.10000000000000000001"             | "--step has to be a number with at most 3 decimal places (see --help)"
}

test "refuses options that can't work" with scenarios {
  mistake = each(Mistake.all)
  with_tool(() => {
    expect drill(mistake.arguments + each("", " --sheet bit.svg"))
      == CommandResult { exit_code: 2, stderr: "squarehole: {mistake.message}\n" }
    expect read_file("out.svg") is none and read_file("bit.svg") is none
  })
}

test "the limits that a refusal gives are accepted" with scenarios {
  options = each("--sides 3 --hole 13 --play 0.299", "--hole 3.295 --play 0.1")
  with_tool(() => { expect drill("--cells 10 {options}").exit_code == 0 })
}

test "saves a picture with a panel for each set of tips" with scenarios {
  with_tool(() => {
    expect drill("--cells 40 --tip 8@30").exit_code == 0
    picture = saved("out.svg")
    expect picture.contains(">Your tips<") and picture.contains(">Suggested tips<")
  })
}

type FewCells = Int where 10 <= it <= 25

test "the picture shows the cells that the report counts" (
  sides: FewSides,
  rounding: Rounding,
  cells: FewCells,
  shrink: u8,
  spots: [(u8, u8); 2],
) with scenarios {
  // Any rotor's center stays in these holes, and the longest of the tips is within their limit.
  hole = 20.0 - F64(shrink) / 50.0
  tips = spots[..each(1, 2)].map(spot => "--tip {F64(spot.0) / 15.0}@{spot.1}").join(" ")
  with_tool(() => {
    _ = pictured_report(
      "--sides {sides} --rounding {rounding} --cells {cells} --hole {hole} {tips}"
    )
  })
}

// Chance seldom makes a tip graze the hole, so these end within a few tolerances of a lens's own
// corner. That runs along the sides, and on an odd grid it meets the cell on the apex.
test "the picture shows every removed cell as gone, however slightly a tip leaves the hole" (
  size: GuideSize,
  fewest: FewCells,
  excess: i8,
) with scenarios {
  cells = fewest + each(0, 1)
  side_length = size.side_length
  job = Job(Rotor(Polygon { sides: 3, side_length }, 0), side_length, cells)
  tip = Tip { distance: side_length * 3.0.sqrt() / 4.0 + F64(excess) * 2e-8, degrees: 0.0 }
  plate = job.drill([tip])
  with_tool(() => {
    _ = pictured_report("--sides 3 --guide {side_length} --cells {cells} --tip {tip}")
    picture = saved("out.svg")
    painted = paints(between(picture, "<g id=\"cells0\">", "</g>"), plate.width)
    for index, cell in plate.cells {
      is_gone = painted.get(index) is some(paint) and paint.color != material.leftover_color
      expect is_gone == cell.is_removed()
    }
  })
}

test "refuses a sheet that's the animation's file, and leaves that as it was" with scenarios {
  (sheet, exists) = (each("out.svg", "./out.svg", "/here/out.svg"), each(false, true))
  with_tool(() => {
    if exists { write_file("out.svg", "earlier") }
    before = read_file("out.svg")
    stderr = "squarehole: --sheet can't be the animation's file too\n"
    expect drill("--cells 20 --sheet {sheet}") == CommandResult { exit_code: 2, stderr }
    expect read_file("out.svg") == before
  })
}

test "an earlier sheet and picture are replaced, even if they're alike" with scenarios {
  with_tool(() => {
    for name in ["out.svg", "bit.svg"] { write_file(name, "earlier") }
    expect drill("--cells 10 --sheet bit.svg").exit_code == 0
    expect read_file("out.svg") is some(picture) and picture.contains("<animate")
    expect read_file("bit.svg") is some(sheet) and sheet.contains("id=\"rotor\"")
  })
}

test "prints no report if either file can't be saved" with scenarios {
  files = each("missing/file.svg --sheet bit.svg", "out.svg --sheet missing/file.svg")
  with_tool(() => {
    stderr = "squarehole: \"missing/file.svg\": no such file or folder\n"
    expect run_command("{files} --cells 10") == CommandResult { exit_code: 1, stderr }
  })
}

test "the animation stays if the sheet then can't be saved" with scenarios {
  with_tool(() => {
    expect drill("--cells 10 --sheet missing/bit.svg").exit_code == 1
    expect read_file("out.svg") is some(picture) and picture.ends_with("</svg>\n")
  })
}

test "says when the picture can't be saved" with scenarios {
  with_tool(() => {
    stderr = "squarehole: \"missing/out.svg\": no such file or folder\n"
    expect run_command("missing/out.svg --cells 10") == CommandResult { exit_code: 1, stderr }
  })
}

test "default tips are rounded to the step" with scenarios {
  stdout = """
    Guide:   4 sides of 20 mm
    Rotor:   3 corners, 11.547 mm from its center
    Fit:     touches every side and crosses none, within 0.000001 mm
    Center:  wanders up to 1.631 mm from the middle
    Hole:    4 sides of 20 mm

    Default tips: --tip 11.5@0 --tip 11.5@120 --tip 11.5@240
      Cut:     397.440 mm² (99.36%), 621 cells
      Uncut:   2.560 mm² (0.64%), 4 cells
      Total:   400.000 mm² (100.00%), 625 cells
      Outside: nothing

    No safe tips were found that leave less uncut.

    """
  options = "--cells 25 --step 0.1"
  with_tool(() => {
    expect drill(options) == CommandResult { stdout }
    _ = pictured_report(options)
  })
}

test "her tip stays off the step, on the sheet too, and the suggestion is on it" with scenarios {
  stdout = """
    Guide:   4 sides of 12.7 mm
    Rotor:   3 corners, 7.332 mm from its center
    Fit:     touches every side and crosses none, within 0.000001 mm
    Center:  wanders up to 1.036 mm from the middle
    Hole:    4 sides of 12.7 mm

    Your tips: --tip 6.234@0
      Cut:     116.129 mm² (72.00%), 1152 cells
      Uncut:   45.161 mm² (28.00%), 448 cells
      Total:   161.290 mm² (100.00%), 1600 cells
      Outside: nothing

    Suggested tips: --tip 7.25@0
      Cut:     158.871 mm² (98.50%), 1576 cells
      Uncut:   2.419 mm² (1.50%), 24 cells
      Total:   161.290 mm² (100.00%), 1600 cells
      Outside: nothing

    Sheet for your tips: --tip 6.234@0
      Opening: 4 sides of 12.7000 mm
      Start:   7.3323,0.0000
      Arc:     to -3.6662,6.3500 radius 12.7000 center -3.6662,-6.3500
      Arc:     to -3.6662,-6.3500 radius 12.7000 center 7.3323,0.0000
      Arc:     to 7.3323,0.0000 radius 12.7000 center -3.6662,6.3500

    """
  options = "--guide 12.7 --cells 40 --tip 6.234@0 --step 0.25 --sheet bit.svg"
  with_tool(() => {
    expect drill(options) == CommandResult { stdout }
    _ = pictured_report(options)
  })
}

test "a rounded suggestion allows for the play, and goes on the sheet" with scenarios {
  stdout = """
    Guide:   4 sides of 20 mm
    Rotor:   3 corners, 11.547 mm from its center
    Fit:     touches every side and crosses none, within 0.000001 mm
    Play:    0.1 mm at each side
    Center:  wanders up to 1.631 mm from the middle
    Hole:    4 sides of 20 mm

    Your tips: --tip 11.5@120
      Cut:     397.222 mm² (99.31%), 572 cells
      Uncut:   2.778 mm² (0.69%), 4 cells
      Total:   400.000 mm² (100.00%), 576 cells
      Outside: 0.000 mm², up to 0.060 mm past the hole

    Suggested tips: --tip 11.4@120
      Cut:     391.667 mm² (97.92%), 564 cells
      Uncut:   8.333 mm² (2.08%), 12 cells
      Total:   400.000 mm² (100.00%), 576 cells
      Outside: nothing

    Sheet for suggested tips: --tip 11.4@120
      Opening: 4 sides of 20.2000 mm
      Start:   11.5470,0.0000
      Arc:     to -5.7735,10.0000 radius 20.0000 center -5.7735,-10.0000
      Arc:     to -5.7735,-10.0000 radius 20.0000 center 11.5470,0.0000
      Arc:     to 11.5470,0.0000 radius 20.0000 center -5.7735,10.0000

    """
  options = "--cells 24 --tip 11.5@120 --play 0.1 --step 0.1 --sheet bit.svg"
  with_tool(() => {
    expect drill(options) == CommandResult { stdout }
    _ = pictured_report(options)
  })
}

test "rounded default tips allow for the play in a hexagon" with scenarios {
  stdout = """
    Guide:   6 sides of 12 mm
    Rotor:   5 corners, 10.867 mm from its center
    Fit:     touches every side and crosses none, within 0.000001 mm
    Play:    0.05 mm at each side
    Center:  wanders up to 0.480 mm from the middle
    Hole:    6 sides of 12 mm

    Default tips: --tip 10.8@0 --tip 10.8@72 --tip 10.8@144 --tip 10.8@216 --tip 10.8@288
      Cut:     367.027 mm² (98.15%), 531 cells
      Uncut:   6.912 mm² (1.85%), 10 cells
      Total:   373.939 mm² (100.00%), 541 cells
      Outside: nothing

    No safe tips were found that leave less uncut.

    """
  options = "--sides 6 --guide 12 --cells 25 --play 0.05 --step 0.05"
  with_tool(() => {
    expect drill(options) == CommandResult { stdout }
    _ = pictured_report(options)
  })
}

test "the coarsest step rounds the sheet's tips, and none of its other lengths" with scenarios {
  stdout = """
    Guide:   4 sides of 20 mm
    Rotor:   3 corners, 10.000 mm from its center
    Fit:     touches every side and crosses none, within 0.000001 mm
    Center:  wanders up to 0.000 mm from the middle
    Hole:    4 sides of 18.5 mm

    Default tips: --tip 9@0 --tip 9@120 --tip 9@240
      Cut:     256.688 mm² (75.00%), 300 cells
      Uncut:   85.563 mm² (25.00%), 100 cells
      Total:   342.250 mm² (100.00%), 400 cells
      Outside: nothing

    No safe tips were found that leave less uncut.

    Sheet for default tips: --tip 9@0 --tip 9@120 --tip 9@240
      Opening: 4 sides of 20.0000 mm
      Start:   10.0000,0.0000
      Arc:     to 10.0000,0.0000 radius 10.0000 center 0.0000,0.0000

    """
  options = "--hole 18.5 --rounding 100 --cells 20 --step 1 --sheet bit.svg"
  with_tool(() => {
    expect drill(options) == CommandResult { stdout }
    _ = pictured_report(options)
  })
}

test "the finest step suggests whole micrometers" with scenarios {
  stdout = """
    Guide:   4 sides of 20 mm
    Rotor:   3 corners, 11.547 mm from its center
    Fit:     touches every side and crosses none, within 0.000001 mm
    Center:  wanders up to 1.631 mm from the middle
    Hole:    4 sides of 20 mm

    Your tips: --tip 9@0
      Cut:     231.040 mm² (57.76%), 361 cells
      Uncut:   168.960 mm² (42.24%), 264 cells
      Total:   400.000 mm² (100.00%), 625 cells
      Outside: nothing

    Suggested tips: --tip 11.547@0
      Cut:     397.440 mm² (99.36%), 621 cells
      Uncut:   2.560 mm² (0.64%), 4 cells
      Total:   400.000 mm² (100.00%), 625 cells
      Outside: nothing

    """
  options = "--cells 25 --tip 9@0 --step 0.001"
  with_tool(() => {
    expect drill(options) == CommandResult { stdout }
    _ = pictured_report(options)
  })
}

test "the finest step, however it's spelled, is the same as none" with scenarios {
  options = "--cells 20 --rounding 30 --sheet bit.svg" + each("", " --tip 9.0005@10")
  with_tool(() => {
    plain = (drill(options), read_file("out.svg"), read_file("bit.svg"))
    stepped = drill("{options} --step {each("0.001", "0.0010", "1e-3")}")
    expect (stepped, read_file("out.svg"), read_file("bit.svg")) == plain
  })
}

test "a step that's longer than any safe tip leaves the hole uncut" with scenarios {
  stdout = """
    Guide:   4 sides of 1 mm
    Rotor:   3 corners, 0.577 mm from its center
    Fit:     touches every side and crosses none, within 0.000001 mm
    Center:  wanders up to 0.082 mm from the middle
    Hole:    4 sides of 1 mm

    Default tips: --tip 0@0 --tip 0@120 --tip 0@240
      Cut:     0.000 mm² (0.00%), 0 cells
      Uncut:   1.000 mm² (100.00%), 100 cells
      Total:   1.000 mm² (100.00%), 100 cells
      Outside: nothing

    No safe tips were found that leave less uncut.

    """
  options = "--guide 1 --cells 10 --step 1"
  with_tool(() => {
    expect drill(options) == CommandResult { stdout }
    _ = pictured_report(options)
  })
}

test "every tip that's printed or drawn is on the step, but hers are left as they were" (
  sides: FewSides,
  rounding: Rounding,
  looseness: u8,
  spots: [(u8, u8); 2],
  step: TipStep,
) with scenarios {
  given = spots[..each(0, 2)].map(spot => " --tip {F64(spot.0) / 15.0}@{spot.1}").join("")
  play = F64(looseness) / 200.0
  options = "--sides {sides} --rounding {rounding} --cells 10 --play {play} --sheet bit.svg{given}"
  with_tool(() => {
    plain = drill(options).stdout
    stepped = drill("{options} --step {step}")
    if not given.is_empty() and spots.all(spot => spot.0 == 0) {
      expect stepped == CommandResult { exit_code: 2, stderr: "{no_edge}\n" }
      return
    }

    stdout = stepped.stdout
    picture = saved("out.svg")
    panels = picture.split_text("<g id=\"cells").list()
    for index, section in stdout.split_text("\n\n").list() {
      if index == 0 { expect plain.starts_with(section) }
      if not section.contains("tips: ") { continue }

      tips = printed_tips(section)
      if section.lower_ascii().contains("your tips: ") {
        expect section.contains("tips:{given}\n") and plain.contains(section)
      } else {
        expect tips.all(tip => model.rounded_down(tip, step) == tip)
      }

      if section.starts_with("Sheet") {
        drawn = saved("bit.svg")
        expect_edges_end_at(drawn, "<path class=\"edge\"", tips)
        expect between(section, "Opening:", "\n\n") == between(plain, "Opening:", "\n\n")
      } else {
        // A panel draws its tips in the main view, and again in the close-up.
        expect_edges_end_at(panels[index], "<path", tips + tips)
      }
    }
  })
}

table BluntBit | arguments: Str                                        | is_for_step: Bool {
  suggested    | "--guide 1.5 --cells 25 --step 1 --tip 0.9@0"         | true
  default      | "--guide 1 --cells 10 --step 1"                       | true
  hers         | "--guide 1 --cells 10 --step 1 --tip 0@0 --tip -0@90" | false
  no_room      | "--rounding 100 --cells 10 --play 9.999"              | false
  nor_if_finer | "--rounding 100 --cells 10 --play 9.999 --step 1"     | false
  // No step gives a length to a tip at her angle, but a finer one lets the search move it.
  moved        | "--sides 3 --hole 11.962 --cells 25 --step 1 --tip 5@90" | true
}

test "refuses a sheet for a bit that cuts nothing, and says if the step is why" with scenarios {
  blunt = each(BluntBit.all)
  hint = if blunt.is_for_step { ": try a finer --step" } else { "" }
  stderr = "{no_edge}{hint}\n"
  with_tool(() => {
    expect drill("{blunt.arguments} --sheet bit.svg") == CommandResult { exit_code: 2, stderr }
    expect read_file("out.svg") is none and read_file("bit.svg") is none
    expect drill(blunt.arguments).exit_code == 0
  })
}

table BothWrong | guide: Str                 | refused: Str            | advised: Str {
  triangle      | "--sides 3 --guide 3"      | "--hole 1.5 --play 0.5" | "--hole 3 --play 0.348"
  square        | "--guide 10"               | "--hole 1 --play 5"     | "--hole 10 --play 4.226"
  // The smallest hole is 4.3094 mm, which is only too large once it's rounded up.
  barely        | "--sides 3 --guide 4.3095" | "--hole 1.5 --play 0.5" | "--hole 4.3095 --play 0.5"
}

test "says that both must change, if no hole would do with this play" with scenarios {
  wrong = each(BothWrong.all)
  stderr = "squarehole: --hole and --play must both change, or the rotor's center would wander out of the hole: try {wrong.advised}\n"
  with_tool(() => {
    expect drill("--cells 20 {wrong.guide} {wrong.refused}")
      == CommandResult { exit_code: 2, stderr }
    expect drill("--cells 20 {wrong.guide} {wrong.advised}").exit_code == 0
  })
}

test "a limit that's refused by its last bit isn't advised" with scenarios {
  options = "--cells 10 --sides 3 --play 0.011105998930269452"
  with_tool(() => {
    expect drill("{options} --hole 1").stderr.contains("at least 12.001 mm")
    expect drill("{options} --hole 12").exit_code == 2
    expect drill("{options} --hole 12.001").exit_code == 0
  })
}

// Types in what a refusal of this hole and play advises, if they're refused.
fn expect_advice_is_accepted(guide: Str, hole: F64, play: F64) {
  refused = drill("{guide} --hole {hole} --play {play}")
  if refused.exit_code == 0 { return }

  message = refused.stderr
  advised = if message.contains("--play must be at most ") {
    "--hole {hole} --play {between(message, "at most ", " mm")}"
  } else if message.contains("--hole must be at least ") {
    "--hole {between(message, "at least ", " mm")} --play {play}"
  } else {
    "{between(message, ": try ", "\n")}"
  }

  expect drill("{guide} {advised}") is CommandResult { exit_code: 0, .. }
}

test "the hole or play that any refusal advises is accepted" (
  sides: FewSides,
  rounding: Rounding,
  size: u16,
  shrink: u8,
  looseness: u8,
) with scenarios {
  // A large guide needs a larger hole, a small one less play, and one in between may need both.
  side_length = each(1.0, 8.0, 600.0) + F64(size) / 7001.0
  hole = side_length.pow(F64(shrink) / 255.0)
  guide = "--cells 10 --sides {sides} --rounding {rounding} --guide {side_length}"
  with_tool(() => expect_advice_is_accepted(guide, hole, 10.0 - F64(looseness) / 25.5))
}

// Chance seldom puts a limit on a whole micrometer, where the last bit decides, so this aims at
// one.
test "so it is when the limit is within rounding of a whole micrometer" (
  sides: FewSides,
  rounding: Rounding,
  micrometers: u8,
) with scenarios {
  rotor = Rotor(Polygon { sides, side_length: 20.0 }, rounding)
  (whole_hole, whole_play) = (F64(12_000 + Int(micrometers)) / 1000.0, F64(micrometers) / 1000.0)
  guide = "--cells 10 --sides {sides} --rounding {rounding}"
  with_tool(() => {
    _ = Job(rotor, 1e-9, 10, 1.5 + whole_play) catch e {
      expect_advice_is_accepted(guide, e.shortest_side, 10.0)
    }

    _ = Job(rotor, whole_hole, 10, 10.0) catch e {
      expect_advice_is_accepted(guide, 1.0, e.most_play)
    }
  })
}
