// These tests run the real main on a simulated machine.
import server/scenarios { CommandResult, read_file, run_command }

fn with_tool(scene: fn()) { scenarios.run(main, autostart: false, scene) }

fn drill(options: Str) -> CommandResult { run_command("out.svg {options}") }

test "reports the classic square drill" with scenarios {
  stdout = """
    Guide:   4 sides of 20 mm
    Rotor:   3 corners, 11.547 mm from its center
    Fit:     touches every side and crosses none, within 0.000001 mm
    Center:  wanders up to 1.631 mm from the middle
    Hole:    4 sides of 20 mm

    Default tips: --tip 11.547@0 --tip 11.547@120 --tip 11.547@240
      Cut:     395.100 mm² (98.78%), 158040 cells
      Uncut:   4.900 mm² (1.22%), 1960 cells
      Total:   400.000 mm² (100.00%), 160000 cells
      Outside: nothing

    No safe tips were found that leave less uncut.

    """
  with_tool(() => { expect drill("") == CommandResult { stdout } })
}

test "reports a tip that cuts outside, even by less than a cell" with scenarios {
  with_tool(() => {
    expect drill("--cells 40 --tip 3@0 --tip 13@0").stdout.contains("up to 1.453 mm past")
    expect drill("--cells 40 --tip 11.5471@0").stdout
      .contains("Outside: 0.000 mm², up to 0.001 mm past the hole")
  })
}

test "suggested tips, typed back in, cut just what was promised" with scenarios {
  options = "--cells 60 " + each("--rounding 30", "--sides 5 --hole 17.3", "--sides 3 --guide 1")
  with_tool(() => {
    first = drill("{options} --tip 0.2@10 --tip 1@50").stdout
    promised = first.cut_text("Suggested tips: ").1 else panic("nothing was suggested")
    expect promised.ends_with("Outside: nothing\n")
    expect drill("{options} {promised.lines()[0]}").stdout.contains("Your tips: {promised}")
  })
}

table Mistake | arguments: Str | message: Str {
  large_hole  | "--hole 21"    | "--hole can't be larger than --guide"
  small_hole  | "--hole 2"     | "--hole must be at least 3.095 mm, or the rotor's center would wander out of it"
  far_tip     | "--tip 40@0"   | "--tip 40@0 is far outside the hole: the limit is 29 mm"
  bad_tip     | "--tip 5"      | "--tip must be MM@DEGREES, as in 11.5@120, with an angle from -360 to 360 (see --help)"
  few_sides   | "--sides 2"    | "--sides must be 3 to 64 (see --help)"
  no_guide    | "--guide 0"    | "--guide: must be from 1 to 10000 mm (see --help)"
}

test "refuses options that can't work" with scenarios {
  mistake = each(Mistake.all)
  with_tool(() => {
    expect drill(mistake.arguments)
      == CommandResult { exit_code: 2, stderr: "squarehole: {mistake.message}\n" }
    expect read_file("out.svg") is none
  })
}

test "saves a picture with a panel for each set of tips" with scenarios {
  with_tool(() => {
    expect drill("--cells 40 --tip 8@30").exit_code == 0
    saved = read_file("out.svg") else panic("there's no picture")
    expect saved.contains(">Your tips<") and saved.contains(">Suggested tips<")
  })
}

test "says when the picture can't be saved" with scenarios {
  with_tool(() => {
    stderr = "squarehole: \"missing/out.svg\": no such file or folder\n"
    expect run_command("missing/out.svg --cells 10") == CommandResult { exit_code: 1, stderr }
  })
}
