// The two profiles, merged into one list of folded stacks that each have their count in both runs.
import ./chains { Chains }
import ./counts { Side, Totals, Work }
import ./measure { Basis, Measure }
import ./merging { are_merged_from, merging_keeps_samples, were_dropped }
import ./stacks {
  Stack, after_in, are_in_order, before_in, inside_after, inside_before, is_sampled, own_after,
  own_before,
}
import ./workload { Workload, all_changed_alike, choose_measure, workload_of }

// `given` has the lines of both profiles as they were read, unfolded and unmerged, so that claims
// can start from those. It isn't kept at run time. `stacks` are what's left once the `hidden`
// functions are out of them, and `dropped` has the chains of calls that folding then took out.
//
// The boxes and the lists always go by `measure`. There's a `workload` if the user gave the work.
pub type Comparison {
  pub readonly stacks: List<Stack>,
  pub readonly totals: Totals,
  pub readonly workload: Workload?,
  pub readonly measure: Measure,
  pub readonly hidden: Set<Text>,
  pub readonly dropped: Chains,
  pub readonly given: ProofOnly<List<Stack>>,
}
  claim are_in_order(@stacks)
  // No sample is lost or counted twice, and each stack has those of the lines that fold to it.
  claim are_merged_from(@stacks, @given, @hidden)
  claim @totals.before == before_in(@given) and @totals.after == after_in(@given)
  claim @totals.before == before_in(@stacks) and @totals.after == after_in(@stacks)
  // Neither hiding nor folding moves a sample to another function.
  claim every name: Text {
    own_before(@stacks, name) == own_before(@given, name)
      and own_after(@stacks, name) == own_after(@given, name)
  }
  claim were_dropped(@dropped, @given, @hidden)
  claim if @workload is some(workload) {
    workload.changed_alike == all_changed_alike(@stacks, @totals, workload.work)
      and match workload.basis {
        :shares => false
        :work(work) => workload.work == work
        :unchanged(name) => workload.work.before == inside_before(@given, name)
          and workload.work.after == inside_after(@given, name)
      }
  }
  claim @measure
    == if @workload is some(workload) and not workload.changed_alike {
      Measure { totals: @totals, work: workload.work, basis: workload.basis }
    } else {
      Measure.by_share(@totals)
    }

pub fn Comparison.new(
  take stacks: List<Stack>,
  totals: Totals,
  take hidden: Set<Text>,
  take dropped: Chains,
  given: ProofOnly<List<Stack>>,
  basis: Basis,
) -> Comparison {
  proved require are_in_order(stacks) and are_merged_from(stacks, given, hidden)
  proved require totals.before == before_in(given) and totals.after == after_in(given)
  proved require were_dropped(dropped, given, hidden)
  proved require if basis is :unchanged(name) { not hidden.has(name) }
  claim fails
    == (basis is :unchanged(name)
      and (inside_before(given, name) == 0 or inside_after(given, name) == 0))

  proof merging_keeps_samples(stacks, given, hidden, _ => true)
  prove every name: Text {
    own_before(stacks, name) == own_before(given, name)
      and own_after(stacks, name) == own_after(given, name)
  } by {
    merging_keeps_samples(stacks, given, hidden, frames => frames.last() == name)
  }

  prove every name: Text {
    if not hidden.has(name) {
      inside_before(stacks, name) == inside_before(given, name)
        and inside_after(stacks, name) == inside_after(given, name)
    }
  } by {
    merging_keeps_samples(stacks, given, hidden, frames => frames.has(name))
  }

  workload = workload_of(stacks, totals, basis)
  measure = choose_measure(totals, workload)
  Comparison { stacks, totals, workload, measure, hidden, dropped, given }
}

// The work that the user gave, even if everything changed alike, or else the runs' lengths.
pub spec fn Comparison.stated_work(self) -> Work { @workload?.work else @totals.as_work() }

// Whether there's a workload in which everything changed alike.
pub spec fn Comparison.changed_alike(self) -> Bool { @workload?.changed_alike else false }

pub spec fn Comparison.is_sampled(self, side: Side, chain: [Text]) -> Bool {
  is_sampled(@given, @hidden, side, chain)
}
