// A chain of calls with its samples in both runs, and the sums that claims take over such stacks.
import ./counts { Counts, Side, Work }
import ./hiding { shortened }
import ./parsing { Frames }
import ./recursion { fold_of, passes_through }

pub data Stack { frames: Frames, counts: Counts }

// The function that was running, to which these samples belong.
pub fn Stack.running(self) -> Str { @frames[@frames.size - 1] }

pub spec fn Stack.rose(self, work: Work) -> Bool { work.rose(@counts.before, @counts.after) }

pub spec fn before_in(stacks: [Stack]) -> Int { stacks.sum(stack => stack.counts.before) }
pub spec fn after_in(stacks: [Stack]) -> Int { stacks.sum(stack => stack.counts.after) }

// The samples in which function `name` was the one running.
pub spec fn own_before(stacks: [Stack], name: Str) -> Int {
  stacks.sum(stack => if stack.frames.last() == name { stack.counts.before } else { 0 })
}

pub spec fn own_after(stacks: [Stack], name: Str) -> Int {
  stacks.sum(stack => if stack.frames.last() == name { stack.counts.after } else { 0 })
}

// The samples whose stack has function `name` anywhere, each counted once.
pub spec fn inside_before(stacks: [Stack], name: Text) -> Int {
  stacks.sum(stack => if stack.frames.has(name) { stack.counts.before } else { 0 })
}

pub spec fn inside_after(stacks: [Stack], name: Text) -> Int {
  stacks.sum(stack => if stack.frames.has(name) { stack.counts.after } else { 0 })
}

pub fn total_of(stacks: [Stack]) -> Counts {
  claim result.before == stacks.sum(stack => stack.counts.before)
  claim result.after == stacks.sum(stack => stack.counts.after)

  var total = Counts {}
  for stack in stacks { total = total.plus(stack.counts) }
  total
}

pub fn samples_inside(stacks: [Stack], name: Text) -> Counts {
  claim result.before == inside_before(stacks, name) and result.after == inside_after(stacks, name)

  var total = Counts {}
  for stack in stacks {
    if stack.frames.has(name) { total = total.plus(stack.counts) }
  }

  total
}

// Each stack appears once, and they're sorted, so those that begin alike are neighbors.
pub spec fn are_in_order(stacks: [Stack]) -> Bool {
  every later in 0..stacks.size {
    every earlier in 0..later { stacks[earlier].frames < stacks[later].frames }
  }
}

pub fn sort_stacks(edit stacks: [Stack]) {
  proved require stacks.all_distinct(stack => stack.frames)
  claim is_permutation(stacks, old stacks)
  claim are_in_order(stacks)

  prove is_strict_weak_order(stacks, (a, b) => a.frames < b.frames)
  stacks.sort_with((a, b) => a.frames < b.frames)
}

pub spec fn are_steady(stacks: [Stack], work: Work) -> Bool {
  every stack in stacks { work.is_steady(stack.counts) }
}

// Whether function `name` was running in none of the stacks that rose.
pub spec fn never_rose_in(stacks: [Stack], name: Text, work: Work) -> Bool {
  every stack in stacks { stack.frames.last() != name or not stack.rose(work) }
}

// The stack that a line of a profile is drawn as. Hiding comes before folding.
pub spec fn Stack.folded(self, hidden: Set<Text>) -> List<Text> {
  fold_of(shortened(@frames, hidden))
}

// Whether a line makes this chain of calls, once the hidden functions are out of it.
pub spec fn Stack.reaches(self, hidden: Set<Text>, chain: [Text]) -> Bool {
  passes_through(shortened(@frames, hidden), chain)
}

pub spec fn folding_to(lines: [Stack], hidden: Set<Text>, frames: [Text]) -> List<Stack> {
  lines.filter(line => line.folded(hidden) == frames)
}

// Whether any sample of this run was taken inside this chain of calls.
pub spec fn is_sampled(lines: [Stack], hidden: Set<Text>, side: Side, chain: [Text]) -> Bool {
  any line in lines { line.counts.of_run(side) > 0 and line.reaches(hidden, chain) }
}
