import cli
import file_details
import io
import system
import ./bit { Bit }
import ./findings { Findings }
import ./geometry { Polygon, Sides }
import ./job { HoleTooSmall, Job, Play }
import ./limits
import ./picture
import ./plate { Resolution }
import ./report
import ./rotor { Rotor, Rounding }
import ./template
import ./tip { Tip, TipStep, are_on_step, finest_step }
import ./search

type Length = F64 where 1.0 <= it <= 10_000.0, "must be from 1 to 10000 mm"

// Shows how a rotor that turns inside a regular guide drills a hole with corners.
data Options {
  out: cli.File,  // where to save the animation, as SVG
  sides: Sides = 4,  // how many sides the guide has
  guide: Length = 20.0,  // the length of a side of the guide
  hole: Length?,  // the length of a side of the hole, if it's less than the guide's
  rounding: Rounding = 0,  // how round the rotor's corners are, from sharp to a circle
  tips: List<Tip>,  // a tip's distance from the rotor's center, and angle from its first corner
  cells: Resolution = 400,  // how many cells span the hole
  play: Play = 0.0,  // how much farther out each side of the real opening is than the guide's
  step: TipStep = finest_step,  // default and suggested tips are rounded down to a multiple of this
  sheet: cli.File?,  // where to save a full-size template, as SVG, whose table then ends the report
}

Options is cli.Cli {
  out as "FILE"
  guide as "--guide MM"
  hole as "--hole MM"
  rounding as "--rounding PERCENT"
  tips as "--tip MM@DEGREES"
  play as "--play MM"
  step as "--step MM"
  sheet as "--sheet FILE"
}

// The options don't fit together.
type Refusal { message: Text }

fn plan_job(options: Options) -> Job {
  hole_side = options.hole else options.guide
  if hole_side > options.guide {
    fail Refusal { message: "--hole can't be larger than --guide" }
  }

  rotor = Rotor(Polygon { sides: options.sides, side_length: options.guide }, options.rounding)
  Job(rotor, hole_side, options.cells, options.play) catch HoleTooSmall {} {
    fail Refusal { message: limits.advice(rotor, hole_side, options.play) }
  }
}

// The plate grows to cover the tips, so they need a limit. One this long is never in the hole.
fn refuse_far_tips(job: Job, given: [Tip]) {
  longest = (2.0 * job.hole.circumradius()).ceil()
  if given.first_where(tip => tip.distance > longest) is some(tip) {
    fail Refusal { message: "--tip {tip} is far outside the hole: the limit is {longest} mm" }
  }
}

// A bit with no edge gets no sheet. The step is blamed if the finest one would get a sheet. That
// takes another search, which may find a length at other angles than this bit's.
fn refuse_edgeless_bit(job: Job, options: Options, bit: Bit) {
  claim if succeeds { bit.has_edge() }

  if bit.has_edge() { return }
  is_step_too_coarse = bit.source != :given
    and options.step != finest_step
    and Findings(job, options.tips, finest_step).bit.has_edge()
  problem = "--sheet would have every tip at distance 0, so the bit would cut nothing"
  hint = if is_step_too_coarse { ": try a finer --step" } else { "" }
  fail Refusal { message: "{problem}{hint}" }
}

// Whether both paths would be saved to one file, which needn't exist yet. A save follows a link
// even if there's nothing at its end, but `is_within` doesn't.
fn is_one_file(first: Path, second: Path) -> Bool {
  (one, other) = (file_details.resolve_link(first), file_details.resolve_link(second))
  io.is_same_file(one, other) or (io.is_within(one, other) and io.is_within(other, one))
}

// They're just the tips that the machinist typed, or else they're all on her step.
spec fn are_hers_or_on_step(tips: [Tip], options: Options) -> Bool {
  identical(tips, options.tips) or are_on_step(tips, options.step)
}

fn run(options: Options) {
  // A refusal writes neither file, and there's no report until each has been saved.
  claim if fails Refusal(_) { io.save never called }
  claim before io.write_stdout(_) {
    io.save never failed and io.save.calls.size == if options.sheet is none { 1 } else { 2 }
  }

  claim before io.save(_, _, _) { options.sheet is none or is_one_file returned false }

  // Her own tips are drilled as she typed them.
  claim before search.suggest(_, first, _) {
    options.tips.is_empty() or identical(first.tips, options.tips)
  }

  // Any others that are printed or drawn are on her step.
  claim before report.outcome(_, trial) { are_hers_or_on_step(trial.tips, options) }
  claim before report.sheet(_, made) { are_hers_or_on_step(made.tips, options) }
  claim before template.draw(_, made) { are_hers_or_on_step(made.tips, options) }
  claim before picture.draw(_, drawn) {
    every trial in drawn { are_hers_or_on_step(trial.tips, options) }
  }

  job = plan_job(options)
  refuse_far_tips(job, options.tips)
  if options.sheet is some(file) and is_one_file(file.path(), options.out.path()) {
    fail Refusal { message: "--sheet can't be the animation's file too" }
  }

  findings = Findings(job, options.tips, options.step)
  if options.sheet is not none { refuse_edgeless_bit(job, options, findings.bit) }

  io.save(options.out.path(), picture.draw(job, findings.trials))
  if options.sheet is some(file) { io.save(file.path(), template.draw(job, findings.bit)) }
  io.write_stdout(report.whole(job, findings, has_sheet: options.sheet is not none))
}

fn main() -> u8 {
  options = cli.read<Options>("squarehole") catch e { return cli.report(e) }
  run(options) catch e {
    return match e {
      Refusal(refusal) => io.report(2, "squarehole: {system.unquoted_line(refusal.message)}")
      io.Error(reason) => io.report(1, "squarehole: {reason}")
    }
  }

  0
}
