// Helpers for the tests in command/, which run the real main on a simulated machine. That folder
// has a file for each subject.
import server/scenarios { CommandResult, read_file, run_command }
import ./material
import ./readback { between, decimal, paints, point_of, whole }

// Each command that's recorded here is followed by the whole report that it prints.
const transcript: Str = embed "command/reports.txt"

pub const no_edge =
  "squarehole: --sheet would have every tip at distance 0, so the bit would cut nothing"

pub fn with_tool(scene: fn()) { scenarios.run(main, autostart: false, scene) }

pub fn drill(options: Str) -> CommandResult { run_command("out.svg {options}") }

pub fn saved(name: Str) -> Text { read_file(name) else panic("{name} wasn't saved") }

pub fn recorded_report(options: Str) -> Text {
  command = "$ squarehole out.svg {options}".trim_end() + "\n"
  between(transcript, command, "\n$ ")
}

// Runs a command that's in the transcript, and compares its whole report with that one, and with
// the picture. It returns the report, so that a test can point to the lines that it's about.
pub fn checked_report(options: Str) -> Text {
  stdout = recorded_report(options)
  expect drill(options) == CommandResult { stdout }
  expect_picture_matches(stdout)
  stdout
}

// Runs any command, and compares its report with the picture.
pub fn pictured_report(options: Str) -> Text {
  ran = drill(options)
  expect ran.exit_code == 0
  expect_picture_matches(ran.stdout)
  ran.stdout
}

// Counts the cells of each color in each of the saved picture's panels, and compares them and the
// panel's legend with the report.
pub fn expect_picture_matches(report: Str) {
  outcomes = report.split_text("\n\n").filter(section => section.contains("  Cut:"))
  panels = saved("out.svg").split_text("<g id=\"cells").map(panel => "{panel}")[1..]
  expect panels.size == outcomes.size
  for index, outcome in outcomes {
    panel = panels[index]
    width = whole("{-2.0 * decimal(between(panel, ") translate(", " "))}")
    colors = paints(panel.cut_text("</g>").0, width).values().map(paint => paint.color)
    for (name, legend, color) in [
      ("Cut:", "Cut", material.cut_color),
      ("Uncut:", "Left uncut", material.leftover_color),
    ] {
      amount = between(between(panel, ">{legend}</text>", "/text>"), ">", "<")
      cells = colors.count(each => each == color)
      expect between(outcome, name, "\n").trim() == "{amount}, {cells} cells"
    }

    red = colors.count(color => color == material.gouge_color)
    outside = between(outcome, "Outside: ", "\n").cut(',').0
    expect between(between(panel, "outside the hole</text>", "/text>"), ">", "<") == outside
    if outside == "nothing" {
      expect red == 0
    } else {
      cell_size = decimal(between(panel, "scale(", ")"))
      expect outside == "{(F64(red) * cell_size * cell_size).to_fixed(3)} mm²"
    }
  }
}

// `tag` is how an edge's markup begins.
pub fn expect_edges_end_at(drawing: Str, tag: Str, tips: [Tip]) {
  ends = drawing.split_text("{tag} d=\"M0 0L").list()[1..].map(edge => point_of(edge.cut('"').0))
  expect ends.size == tips.size
  for index, tip in tips { expect (ends[index] - tip.point()).length() < 1e-5 }
}
