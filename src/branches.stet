// Splits the stacks that pass through a call by what it calls next. The boxes and the vanished
// calls are both found this way.
import ./stacks { Stack, are_in_order }

// The stacks whose frame at `depth` is `callee`. If that's none, they're those that end before it.
pub spec fn calling(stacks: [Stack], depth: Int, callee: Text?) -> List<Stack> {
  stacks.filter(stack => stack.frames.get(depth) == callee)
}

// Whether the stacks all begin with the same `depth` frames.
pub spec fn begin_alike(stacks: [Stack], depth: Int) -> Bool {
  every stack in stacks {
    0 <= depth <= stack.frames.size
      and depth <= stacks[0].frames.size
      and stack.frames[..depth] == stacks[0].frames[..depth]
  }
}

// The function that a branch's stacks call at `depth`.
pub spec fn callee_of(branch: [Stack], depth: Int) -> Text? {
  if branch.size == 0 { none } else { branch[0].frames.get(depth) }
}

// Callees are in byte order of their names, after the stack that calls nothing.
pub spec fn comes_before(first: Text?, second: Text?) -> Bool {
  second is some(later) and if first is some(earlier) { earlier < later } else { true }
}

pub fn branches(stacks: [Stack], depth: Size) -> List<[Stack]> {
  proved require are_in_order(stacks) and begin_alike(stacks, depth)

  // Each callee has one branch, which has all of the stacks that call it and no others.
  claim are_branches(result, stacks, depth)
  claim identical(result.flat_map(branch => branch), stacks)

  // A branch can be split in its turn.
  claim every branch in result {
    are_in_order(branch)
      and if callee_of(branch, depth) is not none { begin_alike(branch, depth + 1) }
  }

  proof callees_are_sorted(stacks, depth)
  proof runs_are_branches(stacks, depth)
  runs = stacks.chunks_by(stack => stack.frames.get(depth))
  prove every run in runs {
    are_in_order(run) and if callee_of(run, depth) is not none { begin_alike(run, depth + 1) }
  } by {
    branch_can_be_split(stacks, depth, callee_of(run, depth))
  }

  runs
}

pub spec fn are_branches(parts: [List<Stack>], stacks: [Stack], depth: Int) -> Bool {
  (every part in parts {
    part.size > 0 and part == calling(stacks, depth, callee_of(part, depth))
  })
    and (every stack in stacks {
      any part in parts { callee_of(part, depth) == stack.frames.get(depth) }
    })
    and every later in 0..parts.size {
      every earlier in 0..later {
        comes_before(callee_of(parts[earlier], depth), callee_of(parts[later], depth))
      }
    }
}

spec fn has_sorted_callees(stacks: [Stack], depth: Int) -> Bool {
  every later in 0..stacks.size {
    every earlier in 0..later {
      not comes_before(stacks[later].frames.get(depth), stacks[earlier].frames.get(depth))
    }
  }
}

proof fn callees_are_sorted(stacks: [Stack], depth: Size) {
  require are_in_order(stacks), begin_alike(stacks, depth)
  claim has_sorted_callees(stacks, depth)
}

proof fn runs_are_branches(stacks: [Stack], depth: Size) {
  require has_sorted_callees(stacks, depth)
  decreases stacks.size
  claim are_branches(stacks.chunks_by(stack => stack.frames.get(depth)), stacks, depth)

  if stacks.size == 0 { return }
  runs = stacks.chunks_by(stack => stack.frames.get(depth))
  end = runs[0].size
  callee = stacks[0].frames.get(depth)
  rest = stacks[end..]

  // The callees are sorted, so once the first run has ended, its callee never comes again.
  prove every stack in rest { comes_before(callee, stack.frames.get(depth)) }
  runs_are_branches(rest, depth)
  one_more_branch(stacks[..end], rest, rest.chunks_by(stack => stack.frames.get(depth)), depth)
}

proof fn one_more_branch(first: List<Stack>, rest: [Stack], parts: [List<Stack>], depth: Size) {
  spec callee = callee_of(first, depth)

  require first.size > 0, every stack in first { stack.frames.get(depth) == callee }
  require every stack in rest { comes_before(callee, stack.frames.get(depth)) }
  require are_branches(parts, rest, depth)

  claim are_branches([first] + parts, first + rest, depth)

  prove every part in parts { comes_before(callee, callee_of(part, depth)) }
}

proof fn branch_can_be_split(stacks: [Stack], depth: Size, callee: Text?) {
  require are_in_order(stacks), begin_alike(stacks, depth)
  claim are_in_order(calling(stacks, depth, callee))
  claim if callee is not none { begin_alike(calling(stacks, depth, callee), depth + 1) }
}
