// These tests run the real main on a simulated machine.
import server/scenarios { CommandResult, run_command }

fn with_tool(scene: fn()) { scenarios.run(main, autostart: false, scene) }

test "reports the classic square drill" with scenarios {
  stdout = """
    Guide:   4 sides of 20 mm
    Rotor:   3 corners, 11.547 mm from its center
    Fit:     touches every side and crosses none, within 0.000001 mm
    Center:  wanders up to 1.631 mm from the middle
    Hole:    4 sides of 20 mm

    Default tips: --tip 11.547@0 --tip 11.547@120 --tip 11.547@240
      Cut:     395.100 mm² (98.78%), 158040 cells
      Uncut:   4.900 mm² (1.22%), 1960 cells
      Total:   400.000 mm² (100.00%), 160000 cells
      Outside: nothing

    No safe tips were found that leave less uncut.

    """
  with_tool(() => { expect run_command("") == CommandResult { stdout } })
}

test "reports a tip that cuts outside, even by less than a cell" with scenarios {
  with_tool(() => {
    expect run_command("--cells 40 --tip 3@0 --tip 13@0").stdout.contains("up to 1.453 mm past")
    expect run_command("--cells 40 --tip 11.5471@0").stdout
      .contains("Outside: 0.000 mm², up to 0.001 mm past the hole")
  })
}

test "suggested tips, typed back in, cut just what was promised" with scenarios {
  options = "--cells 60 " + each("--rounding 30", "--sides 5 --hole 17.3", "--sides 3 --guide 1")
  with_tool(() => {
    first = run_command("{options} --tip 0.2@10 --tip 1@50").stdout
    promised = first.cut_text("Suggested tips: ").1 else panic("nothing was suggested")
    expect promised.ends_with("Outside: nothing\n")
    expect run_command("{options} {promised.lines()[0]}").stdout.contains("Your tips: {promised}")
  })
}

table Mistake | arguments: Str | message: Str {
  large_hole  | "--hole 21"    | "--hole can't be larger than --guide"
  small_hole  | "--hole 2"     | "--hole must be at least 3.095 mm, or the rotor's center would wander out of it"
  far_tip     | "--tip 40@0"   | "--tip 40@0 is far outside the hole: the limit is 29 mm"
  bad_tip     | "--tip 5"      | "--tip must be MM@DEGREES, as in 11.5@120, with an angle from -360 to 360 (see --help)"
  few_sides   | "--sides 2"    | "--sides must be 3 to 64 (see --help)"
  no_guide    | "--guide 0"    | "--guide: must be from 1 to 10000 mm (see --help)"
}

test "refuses options that can't work" with scenarios {
  mistake = each(Mistake.all)
  with_tool(() => {
    expect run_command(mistake.arguments)
      == CommandResult { exit_code: 2, stderr: "squarehole: {mistake.message}\n" }
  })
}
