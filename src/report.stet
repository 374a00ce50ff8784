// Words the results for the machinist.
import ./bit { Bit }
import ./findings { Findings }
import ./geometry { Point }
import ./job { Job }
import ./motion
import ./plate { Plate }
import ./rotor { Rotor }
import ./tip { Tip }
import ./trial { Trial }

// The setup, what each set of tips cuts, and the table if there's a sheet.
pub fn whole(job: Job, findings: Findings, has_sheet: Bool) -> Text {
  proved require if has_sheet { findings.bit.stays_inside(job) and findings.bit.has_edge() }

  var sections: List<Text> = [setup(job)]
  for trial in findings.trials { sections.push(outcome(job, trial)) }
  if not findings.has_suggestion() {
    sections.push("No safe tips were found that leave less uncut.\n")
  }

  if has_sheet { sections.push(sheet(job, findings.bit)) }
  sections.join("\n")
}

// Describes the guide, the rotor and the hole.
fn setup(job: Job) -> Text {
  guide = job.rotor.guide
  wander = motion.wander(job.poses)
  play = if job.play == 0.0 {
    ""
  } else {
    "Play:    {job.play.without_exponent()} mm at each side\n"
  }

  """
    Guide:   {guide.sides} sides of {guide.side_length} mm
    Rotor:   {job.rotor.corner_count()} corners, {job.rotor.extent(0.0).to_fixed(3)} mm from its center
    Fit:     touches every side and crosses none, within {motion.tolerance.without_exponent()} mm
    {play}Center:  wanders up to {wander.to_fixed(3)} mm from the middle
    Hole:    {job.hole.sides} sides of {job.hole.side_length} mm

    """
}

// Describes what some tips cut.
fn outcome(job: Job, trial: Trial) -> Text {
  plate = trial.plate
  tally = plate.tally()
  """
    {trial.source.title}: {tip_options(trial.tips)}
      Cut:     {amount(plate, tally.cut)}, {tally.cut} cells
      Uncut:   {amount(plate, tally.uncut)}, {tally.uncut} cells
      Total:   {amount(plate, plate.starting_total)}, {plate.starting_total} cells
      Outside: {damage(job, trial) else "nothing"}

    """
}

fn tip_options(tips: [Tip]) -> Text { tips.map(tip => "--tip {tip}").join(" ") }

// The area of some cells, and their share of the hole.
pub fn amount(plate: Plate, cell_count: Int) -> Text {
  // Rounding ties to even makes the cut and uncut shares add up to exactly 100%.
  hundredths =
    cell_count.mul_div(10_000, plate.starting_total, :half_even) else panic("a hole has cells")
  "{area(plate, cell_count)} ({hundredths / 100}.{(hundredths % 100).zero_pad(2)}%)"
}

pub fn area(plate: Plate, cell_count: Int) -> Text { "{plate.area(cell_count).to_fixed(3)} mm²" }

// Says what the tips cut outside the hole and how far they get from it, if they leave it.
fn damage(job: Job, trial: Trial) -> Text? {
  // "Nothing" is never said of tips that removed a cell there.
  claim if result is none {
    every cell in trial.plate.cells { cell is not :gouged(_) }
  }

  if not trial.leaves_hole(job) { return none }

  // Rounding up keeps a slight depth from reading as none.
  worst = trial.tips.map(tip => job.past_sides_or_corners_with_play(tip)).max()
    else panic("a trial has tips")
  depth = max(((worst - motion.tolerance) * 1000.0).ceil(), 1.0) / 1000.0
  "{area(trial.plate, trial.plate.tally().gouged)}, up to {depth.to_fixed(3)} mm past the hole"
}

// The table that the bit is made from.
pub fn sheet(job: Job, bit: Bit) -> Text {
  proved require bit.stays_inside(job)
  proved require bit.has_edge()

  opening = job.opening()
  """
    Sheet for {bit.source.word} tips: {tip_options(bit.tips)}
      Opening: {opening.sides} sides of {length(opening.side_length)} mm
    {outline(job.rotor)}
    """
}

// The table's lines for the rotor's outline. The start is the last arc's own end, so that rounding
// can't part them.
fn outline(rotor: Rotor) -> Text {
  arcs = rotor.joined_arcs()
  last = arcs.last() else panic("a rotor has an outline")
  var lines = "  Start:   {position(last.end())}\n"
  for arc in arcs {
    circle = "radius {length(arc.radius)} center {position(arc.center)}"
    lines.add("  Arc:     to {position(arc.end())} {circle}\n")
  }

  lines
}

fn position(point: Point) -> Text { "{length(point.x)},{length(point.y)}" }

// A length on the sheet, to the nearest 0.0001 mm.
pub fn length(millimeters: F64) -> Text {
  claim result != "-0.0000"

  digits = millimeters.to_fixed(4)
  if digits == "-0.0000" { "0.0000" } else { digits }
}
