import ./geometry { Sides }
import ./readback { between, decimal, is_well_formed, point_of }
import ./rotor { Rounding }
import ./setups { job_for }

fn picture_of(sides: Sides, rounding: Rounding, tips: [Tip]) -> Text {
  job = job_for(sides, rounding, cells: 20)
  draw(job, [Trial(job, :given, tips), Trial(job, :suggested, tips)])
}

expect not is_well_formed(each("<g><a></g></a>", "<g>", "<g x=\"1/>", "<g"))

test "the picture is well-formed, and all its numbers are finite" {
  markup =
    picture_of(each(3, 4, 12), each(0, 100), [Tip { distance: each(0.0, 23.0), degrees: 0.0 }])
  expect is_well_formed(markup)
  expect not markup.replace("indefinite", "").lower_ascii().contains("inf")
  expect not markup.lower_ascii().contains("nan")
}

test "the legend gives each area" {
  // A circle of 5 cells' radius holds 80 cell centers.
  markup = picture_of(4, 100, [Tip { distance: 5.0, degrees: 0.0 }])
  expect markup.contains(">Cut</text><text x=\"17\" y=\"29\">80.000 mm² (20.00%)<")
  expect markup.contains(">Left uncut</text><text x=\"17\" y=\"29\">320.000 mm² (80.00%)<")
  expect markup.contains("the hole</text><text x=\"17\" y=\"29\">nothing<")
}

test "each close-up shows its own panel's cells" {
  markup = picture_of(4, 0, [Tip { distance: 5.0, degrees: 0.0 }])
  id = each("cells0", "cells1")
  expect markup.count("id=\"{id}\"") == 1 and markup.count("href=\"#{id}\"") == 1
}

test "the view holds a cut that goes past the guide" {
  job = job_for(rounding: 100)
  trial = Trial(job, :given, [Tip { distance: 25.0, degrees: 0.0 }])
  expect whole_window(job, [trial]).size > 50.0
}

test "play changes nothing in the picture of a tip that cuts outside anyway" {
  pictures = [job_for(), job_for(play: 2.0)].map(job => {
    trial = Trial(job, :given, [Tip { distance: 14.0, degrees: 0.0 }])
    draw(job, [trial])
  })

  expect pictures[0] == pictures[1]
}

test "each view has every edge, counterclockwise from the first corner, and has y up" {
  markup =
    picture_of(4, 0, [Tip { distance: 5.0, degrees: 90.0 }, Tip { distance: 8.0, degrees: 0.0 }])

  // Each of the two panels has the rotor in its main view and in its corner's close-up.
  expect markup.count("d=\"M0 0L0 5\"") == 4 and markup.count("d=\"M0 0L8 0\"") == 4
  scales = markup.split_text(") scale(").map(rest => "{rest.cut(')').0}")[1..]
  expect scales.size == 6
  expect scales.map(text => point_of(text)).all(scale => scale.x > 0.0 and scale.y == -scale.x)
}

test "the cells keep time with the rotor, and the finished hole stays for half a turn" {
  // One tip needs nearly the whole turn, and three need a third of it.
  (count, turn_share, loop_seconds) = each((1, 1.0, 24.0), (3, 1.0 / 3.0, 12.0))
  tips = List.filled_by(count, corner => Tip { distance: 11.5, degrees: 120.0 * F64(corner) })
  var last = 0.0
  for line in picture_of(4, 0, tips).lines().filter(line => line.contains(" dur=")) {
    seconds = decimal(between(line, " dur=\"", "s"))
    if line.contains("<animateTransform") {
      expect seconds == 12.0
    } else {
      expect seconds == loop_seconds
      last = max(last, seconds * decimal(between(line, "keyTimes=\"0;", "\"")))
    }
  }

  expect last.is_near(12.0 * turn_share, 0.3)
}
