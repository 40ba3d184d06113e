// Finds the calls that were sampled before, and not at all after.
import ./branches { begin_alike, branches }
import ./counts { Count }
import ./profiles { Comparison, Stack, are_in_order, total_of }

// `samples` includes all that the call went on to call, which isn't listed again.
pub data VanishedCall { name: Text, callers: List<Text>, samples: Count }

// Puts the largest first. It reads the stacks and not the boxes, so merging can't hide one.
pub fn vanished_calls(comparison: Comparison) -> List<VanishedCall> {
  var calls = List<VanishedCall>()
  gather(edit calls, comparison.stacks, 0)
  calls.sort_by(call => -call.samples)
  calls
}

fn gather(edit calls: List<VanishedCall>, stacks: [Stack], depth: Size) {
  proved require are_in_order(stacks) and begin_alike(stacks, depth)

  for group in branches(stacks, depth) {
    frames = group[0].frames
    name = frames.get(depth) else continue
    total = total_of(group)
    if total.has_vanished() {
      calls.push(VanishedCall { name, callers: frames[..depth], samples: total.before })
    } else {
      gather(edit calls, group, depth + 1)
    }
  }
}
