// Helpers for the tests in command/, which run the real main on a simulated machine. That folder
// has a file for each subject.
import server/scenarios { CommandResult, read_file, run_command, write_file }
import ./material
import ./readback { between, decimal, paints, point_of, printed_tips, whole }
import ./setups { FewSides, GuideSize }

// Each command that's recorded here is followed by the whole report that it prints.
const transcript: Str = embed "command/reports.txt"

pub const no_edge =
  "squarehole: --sheet would have every tip at distance 0, so the bit would cut nothing"

pub fn with_tool(scene: fn()) { scenarios.run(main, autostart: false, scene) }

pub fn drill(options: Str) -> CommandResult { run_command("out.svg {options}") }

pub fn saved(name: Str) -> Text { read_file(name) else panic("{name} wasn't saved") }

pub fn recorded_report(options: Str) -> Text {
  command = "$ squarehole out.svg {options}".trim_end() + "\n"
  between(transcript, command, "\n$ ")
}

// Runs a command that's in the transcript, and compares its whole report with that one, and with
// the picture. It returns the report, so that a test can point to the lines that it's about.
pub fn checked_report(options: Str) -> Text {
  stdout = recorded_report(options)
  expect drill(options) == CommandResult { stdout }
  expect_picture_matches(stdout)
  stdout
}

// Runs any command, and compares its report with the picture.
pub fn pictured_report(options: Str) -> Text {
  ran = drill(options)
  expect ran.exit_code == 0
  expect_picture_matches(ran.stdout)
  ran.stdout
}

// Counts the cells of each color in each of the saved picture's panels, and compares them and the
// panel's legend with the report.
pub fn expect_picture_matches(report: Str) {
  outcomes = report.split_text("\n\n").filter(section => section.contains("  Cut:"))
  panels = saved("out.svg").split_text("<g id=\"cells").map(panel => "{panel}")[1..]
  expect panels.size == outcomes.size
  for index, outcome in outcomes {
    panel = panels[index]
    width = whole("{-2.0 * decimal(between(panel, ") translate(", " "))}")
    colors = paints(panel.cut_text("</g>").0, width).values().map(paint => paint.color)
    for (name, legend, color) in [
      ("Cut:", "Cut", material.cut_color),
      ("Uncut:", "Left uncut", material.leftover_color),
    ] {
      amount = between(between(panel, ">{legend}</text>", "/text>"), ">", "<")
      cells = colors.count(each => each == color)
      expect between(outcome, name, "\n").trim() == "{amount}, {cells} cells"
    }

    red = colors.count(color => color == material.gouge_color)
    outside = between(outcome, "Outside: ", "\n").cut(',').0
    expect between(between(panel, "outside the hole</text>", "/text>"), ">", "<") == outside
    if outside == "nothing" {
      expect red == 0
    } else {
      cell_size = decimal(between(panel, "scale(", ")"))
      expect outside == "{(F64(red) * cell_size * cell_size).to_fixed(3)} mm²"
    }
  }
}

// `tag` is how an edge's markup begins.
pub fn expect_edges_end_at(drawing: Str, tag: Str, tips: [Tip]) {
  ends = drawing.split_text("{tag} d=\"M0 0L").list()[1..].map(edge => point_of(edge.cut('"').0))
  expect ends.size == tips.size
  for index, tip in tips { expect (ends[index] - tip.point()).length() < 1e-5 }
}

test "saves a picture with a panel for each set of tips" with scenarios {
  with_tool(() => {
    expect drill("--cells 40 --tip 8@30").exit_code == 0
    picture = saved("out.svg")
    expect picture.contains(">Your tips<") and picture.contains(">Suggested tips<")
  })
}

type FewCells = Int where 10 <= it <= 25

test "the picture shows the cells that the report counts" (
  sides: FewSides,
  rounding: Rounding,
  cells: FewCells,
  shrink: u8,
  spots: [(u8, u8); 2],
) with scenarios {
  // Any rotor's center stays in these holes, and the longest of the tips is within their limit.
  hole = 20.0 - F64(shrink) / 50.0
  tips = spots[..each(1, 2)].map(spot => "--tip {F64(spot.0) / 15.0}@{spot.1}").join(" ")
  with_tool(() => {
    _ = pictured_report(
      "--sides {sides} --rounding {rounding} --cells {cells} --hole {hole} {tips}"
    )
  })
}

// Chance seldom makes a tip graze the hole, so these end within a few tolerances of a lens's own
// corner. That runs along the sides, and on an odd grid it meets the cell on the apex.
test "the picture shows every removed cell as gone, however slightly a tip leaves the hole" (
  size: GuideSize,
  fewest: FewCells,
  excess: i8,
) with scenarios {
  cells = fewest + each(0, 1)
  side_length = size.side_length
  job = Job(Rotor(Polygon { sides: 3, side_length }, 0), side_length, cells)
  tip = Tip { distance: side_length * 3.0.sqrt() / 4.0 + F64(excess) * 2e-8, degrees: 0.0 }
  plate = job.drill([tip])
  with_tool(() => {
    _ = pictured_report("--sides 3 --guide {side_length} --cells {cells} --tip {tip}")
    picture = saved("out.svg")
    painted = paints(between(picture, "<g id=\"cells0\">", "</g>"), plate.width)
    for index, cell in plate.cells {
      is_gone = painted.get(index) is some(paint) and paint.color != material.leftover_color
      expect is_gone == cell.is_removed()
    }
  })
}

test "an earlier sheet and picture are replaced, even if they're alike" with scenarios {
  with_tool(() => {
    for name in ["out.svg", "bit.svg"] { write_file(name, "earlier") }
    expect drill("--cells 10 --sheet bit.svg").exit_code == 0
    expect read_file("out.svg") is some(picture) and picture.contains("<animate")
    expect read_file("bit.svg") is some(sheet) and sheet.contains("id=\"rotor\"")
  })
}

test "prints no report if either file can't be saved" with scenarios {
  files = each("missing/file.svg --sheet bit.svg", "out.svg --sheet missing/file.svg")
  with_tool(() => {
    stderr = "squarehole: \"missing/file.svg\": no such file or folder\n"
    expect run_command("{files} --cells 10") == CommandResult { exit_code: 1, stderr }
  })
}

test "the animation stays if the sheet then can't be saved" with scenarios {
  with_tool(() => {
    expect drill("--cells 10 --sheet missing/bit.svg").exit_code == 1
    expect read_file("out.svg") is some(picture) and picture.ends_with("</svg>\n")
  })
}

test "says when the picture can't be saved" with scenarios {
  with_tool(() => {
    stderr = "squarehole: \"missing/out.svg\": no such file or folder\n"
    expect run_command("missing/out.svg --cells 10") == CommandResult { exit_code: 1, stderr }
  })
}
