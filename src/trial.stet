// A set of tips that has been drilled.
import ./job { Job }
import ./plate { Plate }
import ./tip { Tip }

// Whose tips they are. `title` heads them in the report and the picture, and the sheet has `word`.
pub table Source | title: Str       | word: Str {
  given          | "Your tips"      | "your"
  default        | "Default tips"   | "default"
  suggested      | "Suggested tips" | "suggested"
}

// Some tips, whose they are, and the plate that they leave.
pub type Trial {
  pub readonly source: Source,
  pub readonly tips: List<Tip>,
  pub readonly plate: Plate,
}

pub fn Trial.new(job: Job, source: Source, take tips: List<Tip>) -> Trial {
  claim result.source == source and identical(result.tips, tips)
  claim identical(result.plate, job.drill(result.tips))

  plate = job.drill(tips)
  Trial { source, tips, plate }
}

// Whether a tip passes a side by more than the tolerance, or by less but removes a cell outside.
pub fn Trial.cuts_outside(self, job: Job) -> Bool {
  job.any_cuts_outside(@tips) or @plate.tally().gouged > 0
}
