// The tree of boxes that the graph draws, with the children that are too small to see merged.
import ./branches { begin_alike, branches, callee_of, calling, comes_before }
import ./chains { Trail }
import ./comparison { Comparison }
import ./counts { Counts, Runs, Totals, Work }
import ./given { has_same_proportions, never_rose_itself }
import ./measure { Measure }
import ./stacks { Stack, after_in, are_in_order, are_steady, before_in, never_rose_in, total_of }

// `merged` stands for that many tiny children of one caller, and all that they call.
pub type Label = all | function(Text) | merged(Size)

// Whether a call was made in both runs, only before or only after. A run may have made it and still
// have no samples in its box, because they were folded into a caller.
pub type Status = kept | vanished | new

fn status_of(runs: Runs) -> Status {
  if not runs.after { :vanished } else if not runs.before { :new } else { :kept }
}

pub type FlameBox {
  pub readonly label: Label,
  pub readonly status: Status,
  pub readonly own: Counts,
  pub readonly total: Counts,
  pub readonly children: List<FlameBox>,
}
  // A box's count is exactly its own samples plus its children's.
  claim @total.before == @own.before + @children.sum(child => child.total.before)
  claim @total.after == @own.after + @children.sum(child => child.total.after)

// A child is merged if it's narrower than `pixels`, in a graph that's `graph_width` pixels wide.
pub data MinWidth { pixels: Size, graph_width: Size }

// A box's width is the average of its shares of the two runs.
spec fn MinWidth.exceeds(self, before: Int, after: Int, totals: Totals) -> Bool {
  (before * totals.after + after * totals.before) * @graph_width
    < @pixels * (2 * totals.before * totals.after)
}

// This doesn't use `Totals.width`, whose float can fall just short of an exact number of pixels.
fn is_tiny(counts: Counts, totals: Totals, min_width: MinWidth) -> Bool {
  claim result == min_width.exceeds(counts.before, counts.after, totals)

  part = i128(counts.before) * totals.after + i128(counts.after) * totals.before
  whole = 2 * i128(totals.before) * totals.after
  pixels = part.mul_div(min_width.graph_width, whole, :floor) else panic("a box fits in the graph")
  pixels < min_width.pixels
}

// Whether this box and all that rest on it have the same samples per unit of work in both runs.
spec fn FlameBox.is_steady(self, work: Work) -> Bool {
  work.is_steady(@own)
    and work.is_steady(@total)
    and every child in @children { child.is_steady(work) }
}

// Whether this box, or one that rests on it, shows growth in the own samples of function `name`.
spec fn FlameBox.blames(self, name: Text, work: Work) -> Bool {
  (@label == :function(name) and work.rose(@own.before, @own.after))
    or any child in @children { child.blames(name, work) }
}

// A stack's samples are a box's own only if the stack ends there.
spec fn own_part(stack: Stack, depth: Int) -> Counts {
  if stack.frames.size == depth { stack.counts } else { Counts {} }
}

// Whether a call with these stacks is wide enough for a box of its own.
spec fn deserves_box(stacks: [Stack], totals: Totals, min_width: MinWidth) -> Bool {
  stacks.size > 0 and not min_width.exceeds(before_in(stacks), after_in(stacks), totals)
}

// Functions are in byte order of their names, and the merged box comes last. So none comes twice.
spec fn Label.is_left_of(self, other: Label) -> Bool {
  self is :function(name)
    and if other is :function(next) { name < next } else { other is :merged(_) }
}

// Whether this box and all that rest on it are the right ones for `stacks`, which pass through it.
// The box stands for their first `depth` frames.
spec fn FlameBox.shows(
  self,
  stacks: [Stack],
  depth: Int,
  totals: Totals,
  min_width: MinWidth,
) -> Bool {
  @total.before == before_in(stacks)
    and @total.after == after_in(stacks)
    and @own.before == stacks.sum(stack => own_part(stack, depth).before)
    and @own.after == stacks.sum(stack => own_part(stack, depth).after)
    and are_left_to_right(@children)
    and has_wide_callees(@children, stacks, depth, totals, min_width)
    and every child in @children {
      if child.label is :function(name) {
        deserves_box(calling(stacks, depth, name), totals, min_width)
          and child.shows(calling(stacks, depth, name), depth + 1, totals, min_width)
      } else {
        child.label is :merged(_) and child.children.is_empty()
      }
    }
}

spec fn are_left_to_right(children: [FlameBox]) -> Bool {
  every right in 0..children.size {
    every left in 0..right { children[left].label.is_left_of(children[right].label) }
  }
}

spec fn has_wide_callees(
  children: [FlameBox],
  stacks: [Stack],
  depth: Int,
  totals: Totals,
  min_width: MinWidth,
) -> Bool {
  every stack in stacks {
    if stack.frames.get(depth) is some(name)
        and deserves_box(calling(stacks, depth, name), totals, min_width) {
      any child in children { child.label == :function(name) }
    }
  }
}

// Returns the box at the bottom.
pub fn build(comparison: Comparison, min_width: MinWidth) -> FlameBox {
  spec work = comparison.measure.work

  // Each call that's wide enough has one box, with all of its samples, and only the rest are
  // merged.
  claim result.shows(comparison.stacks, 0, comparison.totals, min_width)

  // No sample is lost or counted twice.
  claim result.total.before == comparison.totals.before
  claim result.total.after == comparison.totals.after

  // Profiles with identical proportions show no change.
  claim if has_same_proportions(comparison) { result.is_steady(work) } by {
    given.folding_invents_no_change(comparison)
  }

  // A caller is never blamed for growth that belongs wholly to what it calls.
  claim every name: Text {
    if never_rose_itself(comparison, name) { not result.blames(name, work) }
  } by {
    given.folding_invents_no_rise(comparison, name)
  }

  runs = Runs { before: true, after: true }
  trail = comparison.dropped.trail()
  box_of(:all, runs, trail, comparison.stacks, 0, comparison.measure, comparison.hidden, min_width)
}

// `stacks` are those that pass through the box, which stands for their first `depth` frames.
// `trail` has followed those frames.
fn box_of(
  label: Label,
  runs: Runs,
  trail: Trail,
  stacks: [Stack],
  depth: Size,
  measure: Measure,
  hidden: Set<Text>,
  min_width: MinWidth,
) -> FlameBox {
  spec totals = measure.totals
  spec work = measure.work
  proved require are_in_order(stacks) and begin_alike(stacks, depth)
  proved require if label is :function(name) {
    depth > 0 and every stack in stacks { stack.frames[depth - 1] == name }
  }

  // These are the steps toward the rules on `build`, for one box and all that rest on it.
  claim result.label == label and result.shows(stacks, depth, totals, min_width)
  claim if are_steady(stacks, work) { result.is_steady(work) }
  claim every name: Text {
    if never_rose_in(stacks, name, work) { not result.blames(name, work) }
  }

  var own = Counts {}, children = List<FlameBox>()
  var tiny = Counts {}, tiny_runs = Runs {}, tiny_count: Size = 0
  groups = branches(stacks, depth)
  for done, group in groups {
    invariant own.before + tiny.before + children.sum(child => child.total.before)
      == groups[..done].sum(each => each.sum(stack => stack.counts.before))
    invariant own.after + tiny.after + children.sum(child => child.total.after)
      == groups[..done].sum(each => each.sum(stack => stack.counts.after))
    invariant own.before
      == groups[..done].sum(each => each.sum(stack => own_part(stack, depth).before))
    invariant own.after
      == groups[..done].sum(each => each.sum(stack => own_part(stack, depth).after))
    invariant if tiny_count == 0 { tiny == Counts {} }
    invariant if are_steady(stacks, work) {
      work.is_steady(own)
        and work.is_steady(tiny)
        and every child in children { child.is_steady(work) }
    }

    invariant every name: Text {
      if never_rose_in(stacks, name, work) {
        not (label == :function(name) and work.rose(own.before, own.after))
          and every child in children { not child.blames(name, work) }
      }
    }

    invariant every child in children {
      child.label is :function(name)
        and deserves_box(calling(stacks, depth, name), totals, min_width)
        and child.shows(calling(stacks, depth, name), depth + 1, totals, min_width)
    }

    invariant are_left_to_right(children)
    invariant every child in children {
      child.label is :function(name)
        and every later in done..groups.size { comes_before(name, callee_of(groups[later], depth)) }
    }

    invariant every earlier in 0..done {
      if callee_of(groups[earlier], depth) is some(name)
          and deserves_box(groups[earlier], totals, min_width) {
        any child in children { child.label == :function(name) }
      }
    }

    prove identical(group, calling(stacks, depth, callee_of(group, depth)))
    counts = total_of(group)
    proof steady_stacks_add_up(group, work)
    callee = group[0].frames.get(depth) else {
      own = own.plus(counts)
      continue
    }

    if is_tiny(counts, measure.totals, min_width) {
      tiny = tiny.plus(counts)
      tiny_runs = tiny_runs.plus(runs_calling(callee, counts, runs, trail, hidden))
      tiny_count += 1
    } else {
      callee_runs = runs_calling(callee, counts, runs, trail, hidden)
      next = trail.then(callee)
      children.push(
        box_of(:function(callee), callee_runs, next, group, depth + 1, measure, hidden, min_width)
      )
    }
  }

  prove has_wide_callees(children, stacks, depth, totals, min_width)
  if tiny_count > 0 {
    children.push(FlameBox {
      label: :merged(tiny_count),
      status: status_of(tiny_runs),
      own: tiny,
      total: tiny,
      children: [],
    })
  }

  prove has_wide_callees(children, stacks, depth, totals, min_width)
  prove are_left_to_right(children)
  proof sum_by_pieces(stacks, groups, stack => stack.counts.before)
  proof sum_by_pieces(stacks, groups, stack => stack.counts.after)
  proof sum_by_pieces(stacks, groups, stack => own_part(stack, depth).before)
  proof sum_by_pieces(stacks, groups, stack => own_part(stack, depth).after)
  proof steady_stacks_add_up(stacks, work)
  total = total_of(stacks)
  FlameBox { label, status: status_of(runs), own, total, children }
}

// The runs that made this call. A hidden function may be passed through wherever its caller ran.
fn runs_calling(
  callee: Text,
  counts: Counts,
  caller_runs: Runs,
  trail: Trail,
  hidden: Set<Text>,
) -> Runs {
  if hidden.has(callee) { caller_runs } else { trail.then(callee).runs(counts) }
}

// Stacks that are each steady, or that each didn't rise, are the same way together.
proof fn steady_stacks_add_up(stacks: [Stack], work: Work) {
  spec before = stacks.sum(stack => stack.counts.before)
  spec after = stacks.sum(stack => stack.counts.after)
  claim if are_steady(stacks, work) { after * work.before == before * work.after }
  claim if stacks.all(stack => not stack.rose(work)) { not work.rose(before, after) }

  if stacks.size > 0 { steady_stacks_add_up(stacks[..stacks.size - 1], work) }
}
