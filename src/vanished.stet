// Finds the calls that were sampled before, and not at all after.
import ./branches { begin_alike, branches, callee_of, calling }
import ./chains { Trail }
import ./comparison { Comparison }
import ./counts { Count, Counts }
import ./given { has_same_proportions }
import ./stacks { Stack, after_in, are_in_order, before_in, total_of }

// `samples` includes all that the call went on to call, which isn't listed again.
pub data VanishedCall { name: Text, callers: List<Text>, samples: Count }

spec fn VanishedCall.chain(self) -> List<Text> { @callers + [@name] }

// The stacks that begin with this chain of calls.
spec fn through(stacks: [Stack], chain: [Text]) -> List<Stack> {
  stacks.filter(stack => chain.is_prefix_of(stack.frames))
}

// Whether the chain's last call was sampled only before, while its caller is still sampled after.
// A hidden function doesn't count, since its stacks no longer say whether it's passed through.
spec fn is_outermost_vanished(comparison: Comparison, chain: [Text]) -> Bool {
  chain.last() is some(name)
    and not comparison.hidden.has(name)
    and before_in(through(comparison.stacks, chain)) > 0
    and not comparison.is_sampled(:after, chain)
    and comparison.is_sampled(:after, chain[..chain.size - 1])
}

// Whether each of these calls did vanish, has its exact count, and is there only once.
spec fn are_vanished(calls: [VanishedCall], comparison: Comparison) -> Bool {
  calls.all_distinct(call => call.chain()) and every call in calls {
    is_outermost_vanished(comparison, call.chain())
      and call.samples == before_in(through(comparison.stacks, call.chain()))
  }
}

spec fn lists(calls: [VanishedCall], chain: [Text]) -> Bool {
  any call in calls { call.chain() == chain }
}

// Puts the largest first. It reads the stacks and not the boxes, so merging can't hide one.
pub fn vanished_calls(comparison: Comparison) -> List<VanishedCall> {
  // The list has exactly the outermost calls that vanished.
  claim are_vanished(result, comparison)
  claim every chain: List<Text> {
    if is_outermost_vanished(comparison, chain) { lists(result, chain) }
  }

  // A call that's still being made is never said to have vanished, however its stacks are folded.
  claim every call in result { not comparison.is_sampled(:after, call.chain()) }

  // Nothing vanishes if the profiles differ only in passing through hidden functions.
  claim if has_same_proportions(comparison) { result.size == 0 } by {
    if result.size > 0 { steady_calls_stay(comparison, result[0].chain()) }
  }

  claim every later in 0..result.size {
    every earlier in 0..later { result[earlier].samples >= result[later].samples }
  }

  proof still_sampled(comparison, [])
  var calls = List<VanishedCall>()
  gather(edit calls, comparison, comparison.dropped.trail(), comparison.stacks, 0)
  calls.sort_by(call => -call.samples)
  calls
}

// Adds what vanished above the chain that `trail` has followed, which has `depth` calls and is
// still sampled. `stacks` are those that begin with it.
fn gather(
  edit calls: List<VanishedCall>,
  comparison: Comparison,
  trail: Trail,
  stacks: [Stack],
  depth: Size,
) {
  spec all = comparison.stacks
  spec callers = trail.chain
  proved require are_in_order(stacks) and begin_alike(stacks, depth)
  proved require callers.size == depth and identical(stacks, through(all, callers))
  proved require identical(trail.chains, comparison.dropped)
  proved require comparison.is_sampled(:after, callers)
  proved require are_vanished(calls, comparison)
  proved require every call in calls { not callers.is_prefix_of(call.chain()) }
  claim are_vanished(calls, comparison)
  claim (old calls).is_prefix_of(calls)
  claim every at in old calls.size..calls.size { callers.is_prefix_of(calls[at].chain()) }
  claim every chain: List<Text> {
    if is_outermost_vanished(comparison, chain)
        and callers.is_prefix_of(chain)
        and chain.size > depth {
      lists(calls, chain)
    }
  }

  groups = branches(stacks, depth)
  for done, group in groups {
    invariant are_vanished(calls, comparison)
    invariant every call in calls {
      every later in done..groups.size {
        if callee_of(groups[later], depth) is some(name) {
          not (callers + [name]).is_prefix_of(call.chain())
        }
      }
    }

    invariant every earlier in 0..done {
      every chain: List<Text> {
        if callee_of(groups[earlier], depth) is some(name)
            and (callers + [name]).is_prefix_of(chain)
            and is_outermost_vanished(comparison, chain) {
          lists(calls, chain)
        }
      }
    }

    frames = group[0].frames
    name = frames.get(depth) else continue
    proof one_call_further(all, callers, name)
    prove identical(group, through(all, callers + [name]))
    total = total_of(group)
    prove all.has(group[0])
    prove total.before >= group[0].counts.before and total.after >= group[0].counts.after
    next = trail.then(name)
    proof still_sampled(comparison, callers + [name])
    if not next.runs(total).after {
      prove frames[..depth] == callers
      prove every chain: List<Text> {
        if (callers + [name]).is_prefix_of(chain) and is_outermost_vanished(comparison, chain) {
          chain == callers + [name]
        }
      } by {
        nothing_is_left_above(comparison, callers + [name], chain)
      }

      if comparison.hidden.has(name) { continue }
      prove is_outermost_vanished(comparison, callers + [name])
      calls.push(VanishedCall { name, callers: frames[..depth], samples: total.before })
      prove calls[calls.size - 1].chain() == callers + [name]
    } else {
      prove not is_outermost_vanished(comparison, callers + [name])
      gather(edit calls, comparison, next, group, depth + 1)
    }
  }

  // A vanished chain was sampled before, so it's in one of the groups.
  prove every chain: List<Text> {
    if is_outermost_vanished(comparison, chain)
        and callers.is_prefix_of(chain)
        and chain.size > depth {
      lists(calls, chain)
    }
  } by {
    spec witness = through(all, chain)[0]
    prove chain.is_prefix_of(witness.frames) and all.has(witness)
    prove stacks.has(witness)
    prove (callers + [chain[depth]]).is_prefix_of(chain)
  }
}

proof fn one_call_further(all: [Stack], callers: [Text], name: Text) {
  claim identical(
    calling(through(all, callers), callers.size, name),
    through(all, callers + [name]),
  )
}

proof fn still_sampled(comparison: Comparison, chain: List<Text>) {
  claim comparison.is_sampled(:after, chain)
    == (after_in(through(comparison.stacks, chain)) > 0 or comparison.dropped.has(:after, chain))

  given.sampled_or_dropped(comparison, :after, chain)
}

proof fn steady_calls_stay(comparison: Comparison, chain: List<Text>) {
  claim if has_same_proportions(comparison) { not is_outermost_vanished(comparison, chain) }

  given.folding_invents_no_change(comparison)
  still_sampled(comparison, chain)
}

proof fn nothing_is_left_above(comparison: Comparison, gone: [Text], chain: [Text]) {
  require not comparison.is_sampled(:after, gone), gone.is_prefix_of(chain)
  claim chain == gone or not comparison.is_sampled(:after, chain[..chain.size - 1])

  if chain != gone {
    given.callers_are_sampled(
      comparison.given,
      comparison.hidden,
      :after,
      chain[..chain.size - 1],
      gone,
    )
  }
}
