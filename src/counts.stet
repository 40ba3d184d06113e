// Sample counts from the two runs, which the rest of the program always handles as a pair.

pub type Count = Int where it >= 0
pub type Side = before | after
pub data Counts { before: Count = 0, after: Count = 0 }

pub fn Counts.plus(self, other: Counts) -> Counts {
  claim result.before == @before + other.before and result.after == @after + other.after

  Counts { before: @before + other.before, after: @after + other.after }
}

// The number of samples in the whole of each run. Every share is a fraction of one of these.
pub data Totals { before: Int, after: Int } where before > 0 and after > 0
