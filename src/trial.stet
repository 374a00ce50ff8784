// A set of tips that has been drilled.
import ./job { Job }
import ./motion
import ./plate { Plate }
import ./tip { Tip }

// Whose tips they are. `title` heads them in the report and the picture, and the sheet has `word`.
pub table Source | title: Str       | word: Str {
  given          | "Your tips"      | "your"
  default        | "Default tips"   | "default"
  suggested      | "Suggested tips" | "suggested"
}

// Some tips, whose they are, and the plate that they leave.
pub type Trial {
  pub readonly source: Source,
  pub readonly tips: List<Tip>,
  pub readonly plate: Plate,
}

pub fn Trial.new(job: Job, source: Source, take tips: List<Tip>) -> Trial {
  claim result.source == source and identical(result.tips, tips)
  claim identical(result.plate, job.drill(result.tips))

  plate = job.drill(tips)
  Trial { source, tips, plate }
}

// Whether a tip passes a side by more than the tolerance, or by less but removes a cell outside.
// Such tips always get a suggestion, and never go on a sheet.
pub fn Trial.cuts_outside(self, job: Job) -> Bool {
  job.any_passes_a_side(@tips) or @plate.tally().gouged > 0
}

// Whether the report and the picture give figures for outside the hole, in place of "nothing". A
// tip that only grazes the sides doesn't cut outside, but may still go farther past a corner.
pub fn Trial.leaves_hole(self, job: Job) -> Bool {
  @cuts_outside(job)
    or @tips.any(tip => job.past_sides_or_corners_with_play(tip) > motion.tolerance)
}
