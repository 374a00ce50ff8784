// Which tips the command suggests.
import server/scenarios
import ../main { checked_report, drill, expect_edges_end_at, saved, with_tool }
import ../readback { entry, section }
import ../tip { Tip }

test "tips that leave as little as any aren't moved" with scenarios {
  with_tool(() => {
    report = checked_report("--cells 25 --tip 11.547@0 --tip 5@90")
    expect report.ends_with("\nNo safe tips were found that leave less uncut.\n")
  })
}

// Placing each tip once, with no second look at the earlier ones, would leave 160 cells.
test "the search moves each of three tips again once the others are placed" with scenarios {
  with_tool(() => {
    report = checked_report("--hole 6 --cells 36")
    expect entry(section(report, "Suggested tips"), "Uncut") == "3.556 mm² (9.88%), 128 cells"
  })
}

test "suggested tips, typed back in, cut just what was promised" with scenarios {
  options = "--cells 60 " + each("--rounding 30", "--sides 5 --hole 17.3", "--sides 3 --guide 1")
  with_tool(() => {
    first = drill("{options} --tip 0.2@10 --tip 1@50").stdout
    promised = first.cut_text("Suggested tips: ").1 else panic("nothing was suggested")
    expect promised.ends_with("Outside: nothing\n")
    expect drill("{options} {promised.lines()[0]}").stdout.contains("Your tips: {promised}")
  })
}

test "the default tips are suggested if they alone do better than hers" with scenarios {
  with_tool(() => {
    report = checked_report(
      "--sides 3 --rounding 20 --cells 30 --step 0.5 --tip 7.5@356.25 --tip 7.5@183.75"
    )
    expect entry(report, "Suggested tips") == "--tip 8@0 --tip 8@180"
  })
}

test "the default tips are suggested if the step spoils the search's, and go on the sheet"
    with scenarios {
  with_tool(() => {
    report = checked_report(
      "--sides 3 --rounding 20 --cells 30 --step 0.5 --tip 8@20 --tip 8@200 --sheet bit.svg"
    )
    expect entry(report, "Suggested tips") == "--tip 8@0 --tip 8@180"
    expect entry(report, "Sheet for suggested tips") == "--tip 8@0 --tip 8@180"
  })
}

test "a suggestion keeps the first tip at each angle, and hers stay as typed" with scenarios {
  with_tool(() => {
    report = checked_report("--cells 25 --tip 5@0 --tip 9@120 --tip 8@360")
    expect entry(report, "Your tips") == "--tip 5@0 --tip 9@120 --tip 8@360"
    expect entry(report, "Suggested tips") == "--tip 11.547@0 --tip 11.547@120"
  })
}

// The floats for 0.1 and -359.9 don't leave the same remainder from 360.
test "tips that are whole turns apart are one in the report, the animation and the sheet"
    with scenarios {
  (first, second, distance) = each(
    (0.0, 0.0, 11.547),
    (360.0, -360.0, 11.547),
    (-120.0, 240.0, 11.547),
    (0.1, -359.9, 11.535),
  )
  tips: List<Tip> = [Tip { distance, degrees: first }]
  with_tool(() => {
    stdout = drill("--cells 25 --tip 13@{first} --tip 14@{second} --sheet bit.svg").stdout
    expect stdout.contains("Your tips: --tip 13@{first} --tip 14@{second}\n")
    expect stdout.contains("Suggested tips: --tip {tips[0]}\n")
    expect stdout.contains("Sheet for suggested tips: --tip {tips[0]}\n")
    picture = saved("out.svg")
    expect_edges_end_at(picture.split_text("<g id=\"cells").list()[2], "<path", tips + tips)
    drawn = saved("bit.svg")
    expect_edges_end_at(drawn, "<path class=\"edge\"", tips)
  })
}
