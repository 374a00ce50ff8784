// Replacing the two files, and what happens if one can't be saved.
import server/scenarios { CommandResult, read_file, run_command, write_file }
import ../main { drill, with_tool }

test "an earlier sheet and picture are replaced, even if they're alike" with scenarios {
  with_tool(() => {
    for name in ["out.svg", "bit.svg"] { write_file(name, "earlier") }
    expect drill("--cells 10 --sheet bit.svg").exit_code == 0
    expect read_file("out.svg") is some(picture) and picture.contains("<animate")
    expect read_file("bit.svg") is some(sheet) and sheet.contains("id=\"rotor\"")
  })
}

test "says when the picture can't be saved" with scenarios {
  with_tool(() => {
    stderr = "squarehole: \"missing/out.svg\": no such file or folder\n"
    expect run_command("missing/out.svg --cells 10") == CommandResult { exit_code: 1, stderr }
  })
}

test "prints no report if either file can't be saved" with scenarios {
  files = each("missing/file.svg --sheet bit.svg", "out.svg --sheet missing/file.svg")
  with_tool(() => {
    stderr = "squarehole: \"missing/file.svg\": no such file or folder\n"
    expect run_command("{files} --cells 10") == CommandResult { exit_code: 1, stderr }
  })
}

test "the animation stays if the sheet then can't be saved" with scenarios {
  with_tool(() => {
    expect drill("--cells 10 --sheet missing/bit.svg").exit_code == 1
    expect read_file("out.svg") is some(picture) and picture.ends_with("</svg>\n")
  })
}
