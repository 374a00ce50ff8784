// Which commands are refused, and what their messages advise.
import server/scenarios { CommandResult, read_file, write_file }
import ../geometry { Polygon }
import ../limits
import ../main { drill, no_edge, with_tool }
import ../readback { between }
import ../rotor { Rotor, Rounding }
import ../setups { FewSides }

table Mistake | arguments: Str                              | message: Str {
  large_hole  | "--hole 21"                                 | "--hole can't be larger than --guide"
  small_hole  | "--hole 2"                                  | "--hole must be at least 3.095 mm, or the rotor's center would wander out of it"
  far_tip     | "--tip 40@0"                                | "--tip 40@0 is far outside the hole: the limit is 29 mm"
  barely_far  | "--tip 29.001@0"                            | "--tip 29.001@0 is far outside the hole: the limit is 29 mm"
  bad_tip     | "--tip 5"                                   | "--tip must be MM@DEGREES, as in 11.5@120, with an angle from -360 to 360 (see --help)"
  few_sides   | "--sides 2"                                 | "--sides must be 3 to 64 (see --help)"
  no_guide    | "--guide 0"                                 | "--guide: must be from 1 to 10000 mm (see --help)"
  tight_play  | "--play -0.01"                              | "--play: must be from 0 to 10 mm (see --help)"
  wide_play   | "--guide 100 --play 10.01"                  | "--play: must be from 0 to 10 mm (see --help)"
  loose_rotor | "--sides 3 --hole 13 --cells 20 --play 0.4" | "--play must be at most 0.299 mm, or it could carry the rotor's center out of the hole"
  loose_small | "--hole 2 --play 0.1"                       | "--hole must be at least 3.295 mm with this --play, or the rotor's center would wander out of it"
  no_step     | "--cells 20 --step 0"                       | "--step: must be from 0.001 to 1 mm (see --help)"
  wide_step   | "--step 1.001"                              | "--step: must be from 0.001 to 1 mm (see --help)"
  split_step  | "--cells 20 --step 0.0015"                  | "--step has to be a number with at most 3 decimal places (see --help)"
  near_step   | "--step 0.10000000000000000001"             | "--step has to be a number with at most 3 decimal places (see --help)"
}

table BluntBit | arguments: Str                                        | is_for_step: Bool {
  suggested    | "--guide 1.5 --cells 25 --step 1 --tip 0.9@0"         | true
  default      | "--guide 1 --cells 10 --step 1"                       | true
  hers         | "--guide 1 --cells 10 --step 1 --tip 0@0 --tip -0@90" | false
  no_room      | "--rounding 100 --cells 10 --play 9.999"              | false
  nor_if_finer | "--rounding 100 --cells 10 --play 9.999 --step 1"     | false
  // No step gives a length to a tip at her angle, but a finer one lets the search move it.
  moved        | "--sides 3 --hole 11.962 --cells 25 --step 1 --tip 5@90" | true
}

table BothWrong | guide: Str                 | refused: Str            | advised: Str {
  triangle      | "--sides 3 --guide 3"      | "--hole 1.5 --play 0.5" | "--hole 3 --play 0.348"
  square        | "--guide 10"               | "--hole 1 --play 5"     | "--hole 10 --play 4.226"
  // The smallest hole is 4.3094 mm, which is only too large once it's rounded up.
  barely        | "--sides 3 --guide 4.3095" | "--hole 1.5 --play 0.5" | "--hole 4.3095 --play 0.5"
}

// Types in what a refusal of this hole and play advises, if they're refused.
fn expect_advice_is_accepted(guide: Str, hole: F64, play: F64) {
  refused = drill("{guide} --hole {hole} --play {play}")
  if refused.exit_code == 0 { return }

  message = refused.stderr
  advised = if message.contains("--play must be at most ") {
    "--hole {hole} --play {between(message, "at most ", " mm")}"
  } else if message.contains("--hole must be at least ") {
    "--hole {between(message, "at least ", " mm")} --play {play}"
  } else {
    "{between(message, ": try ", "\n")}"
  }

  expect drill("{guide} {advised}") is CommandResult { exit_code: 0, .. }
}

test "refuses options that can't work" with scenarios {
  mistake = each(Mistake.all)
  with_tool(() => {
    expect drill(mistake.arguments + each("", " --sheet bit.svg"))
      == CommandResult { exit_code: 2, stderr: "squarehole: {mistake.message}\n" }
    expect read_file("out.svg") is none and read_file("bit.svg") is none
  })
}

test "refuses a sheet that's the animation's file, and leaves that as it was" with scenarios {
  (sheet, exists) = (each("out.svg", "./out.svg", "/here/out.svg"), each(false, true))
  with_tool(() => {
    if exists { write_file("out.svg", "earlier") }
    before = read_file("out.svg")
    stderr = "squarehole: --sheet can't be the animation's file too\n"
    expect drill("--cells 20 --sheet {sheet}") == CommandResult { exit_code: 2, stderr }
    expect read_file("out.svg") == before
  })
}

test "refuses a sheet for a bit that cuts nothing, and says if the step is why" with scenarios {
  blunt = each(BluntBit.all)
  hint = if blunt.is_for_step { ": try a finer --step" } else { "" }
  stderr = "{no_edge}{hint}\n"
  with_tool(() => {
    expect drill("{blunt.arguments} --sheet bit.svg") == CommandResult { exit_code: 2, stderr }
    expect read_file("out.svg") is none and read_file("bit.svg") is none
    expect drill(blunt.arguments).exit_code == 0
  })
}

test "the limits that a refusal gives are accepted" with scenarios {
  options = each("--sides 3 --hole 13 --play 0.299", "--hole 3.295 --play 0.1")
  with_tool(() => { expect drill("--cells 10 {options}").exit_code == 0 })
}

test "says that both must change, if no hole would do with this play" with scenarios {
  wrong = each(BothWrong.all)
  stderr = "squarehole: --hole and --play must both change, or the rotor's center would wander out of the hole: try {wrong.advised}\n"
  with_tool(() => {
    expect drill("--cells 20 {wrong.guide} {wrong.refused}")
      == CommandResult { exit_code: 2, stderr }
    expect drill("--cells 20 {wrong.guide} {wrong.advised}").exit_code == 0
  })
}

test "a limit that's refused by its last bit isn't advised" with scenarios {
  options = "--cells 10 --sides 3 --play 0.011105998930269452"
  with_tool(() => {
    expect drill("{options} --hole 1").stderr.contains("at least 12.001 mm")
    expect drill("{options} --hole 12").exit_code == 2
    expect drill("{options} --hole 12.001").exit_code == 0
  })
}

test "the hole or play that any refusal advises is accepted" (
  sides: FewSides,
  rounding: Rounding,
  size: u16,
  shrink: u8,
  looseness: u8,
) with scenarios {
  // A large guide needs a larger hole, a small one less play, and one in between may need both.
  side_length = each(1.0, 8.0, 600.0) + F64(size) / 7001.0
  hole = side_length.pow(F64(shrink) / 255.0)
  guide = "--cells 10 --sides {sides} --rounding {rounding} --guide {side_length}"
  with_tool(() => expect_advice_is_accepted(guide, hole, 10.0 - F64(looseness) / 25.5))
}

// Chance seldom puts a limit on a whole micrometer, where the last bit decides, so this aims at
// one.
test "advice is accepted when its limit is within rounding of a whole micrometer" (
  sides: FewSides,
  rounding: Rounding,
  micrometers: u8,
) with scenarios {
  rotor = Rotor(Polygon { sides, side_length: 20.0 }, rounding)
  (whole_hole, whole_play) = (F64(12_000 + Int(micrometers)) / 1000.0, F64(micrometers) / 1000.0)
  guide = "--cells 10 --sides {sides} --rounding {rounding}"
  with_tool(() => {
    expect_advice_is_accepted(guide, limits.smallest_hole(rotor, 1e-9, 1.5 + whole_play), 10.0)

    // With many sides, that hole has room for more play than the command takes.
    most = limits.most_play(rotor, whole_hole)
    if most < 10.0 { expect_advice_is_accepted(guide, 1.0, most) }
  })
}
