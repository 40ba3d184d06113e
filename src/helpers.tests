// Builds comparisons for the other modules' tests.
import ./boxes { MinWidth }
import ./comparison { Comparison }
import ./counts { Work }
import ./measure { Basis }
import ./tally { Tally }

pub const no_merging = MinWidth { pixels: 0, graph_width: 1000 }

pub fn given_work(before: Int, after: Int) -> Basis { :work(Work { before, after }) }

// Each row is a stack such as "main;parse", with its count before and after.
pub fn compare(
  rows: [(Str, Int, Int)],
  basis: Basis = :shares,
  hidden: List<Text> = [],
) -> Comparison {
  var tally = Tally(Set.of(hidden))
  for (stack, before, after) in rows {
    frames: List<Text> = stack.split(';').map(name => "{name}")
    tally.add(:before, frames, before)
    tally.add(:after, frames, after)
  }

  tally.finish(basis)
}
