// The tree of boxes that the graph draws, with the children that are too small to see merged.
import ./branches { begin_alike, branches, callee_of, calling, comes_before }
import ./chains { Trail }
import ./comparison { Comparison }
import ./counts { Counts, Runs, Totals, Work }
import ./given { has_same_proportions, never_rose_itself }
import ./measure { Measure }
import ./stacks { Stack, after_in, are_in_order, are_steady, before_in, never_rose_in, total_of }

// `merged` stands for that many tiny children of one caller, and all that they call.
pub type Label = all | function(Text) | merged(Size)

// Whether a call was made in both runs, only before or only after. A run may have made it and still
// have no samples in its box, because they were folded into a caller.
pub type Status = kept | vanished | new

fn status_of(runs: Runs) -> Status {
  if not runs.after { :vanished } else if not runs.before { :new } else { :kept }
}

pub type FlameBox {
  pub readonly label: Label,
  pub readonly status: Status,
  pub readonly own: Counts,
  pub readonly total: Counts,
  pub readonly children: List<FlameBox>,
}
  // A box's count is exactly its own samples plus its children's.
  claim @total.before == @own.before + @children.sum(child => child.total.before)
  claim @total.after == @own.after + @children.sum(child => child.total.after)

// A child is merged if it's narrower than `pixels`, in a graph that's `graph_width` pixels wide.
pub data MinWidth { pixels: Size, graph_width: Size }

// A box's width is the average of its shares of the two runs.
spec fn MinWidth.exceeds(self, before: Int, after: Int, totals: Totals) -> Bool {
  (before * totals.after + after * totals.before) * @graph_width
    < @pixels * (2 * totals.before * totals.after)
}

// This doesn't use `Totals.width`, whose float can fall just short of an exact number of pixels.
fn is_tiny(counts: Counts, totals: Totals, min_width: MinWidth) -> Bool {
  claim result == min_width.exceeds(counts.before, counts.after, totals)

  part = i128(counts.before) * totals.after + i128(counts.after) * totals.before
  whole = 2 * i128(totals.before) * totals.after
  pixels = part.mul_div(min_width.graph_width, whole, :floor) else panic("a box fits in the graph")
  pixels < min_width.pixels
}

// Whether this box and all that rest on it have the same samples per unit of work in both runs.
spec fn FlameBox.is_steady(self, work: Work) -> Bool {
  work.is_steady(@own)
    and work.is_steady(@total)
    and every child in @children { child.is_steady(work) }
}

// Whether this box, or one that rests on it, shows growth in the own samples of function `name`.
spec fn FlameBox.blames(self, name: Text, work: Work) -> Bool {
  (@label == :function(name) and work.rose(@own.before, @own.after))
    or any child in @children { child.blames(name, work) }
}

// A stack's samples are a box's own only if the stack ends there.
spec fn own_part(stack: Stack, depth: Int) -> Counts {
  if stack.frames.size == depth { stack.counts } else { Counts {} }
}

// Whether a call with these stacks is wide enough for a box of its own.
spec fn deserves_box(stacks: [Stack], totals: Totals, min_width: MinWidth) -> Bool {
  stacks.size > 0 and not min_width.exceeds(before_in(stacks), after_in(stacks), totals)
}

// Functions are in byte order of their names, and the merged box comes last. So none comes twice.
spec fn Label.is_left_of(self, other: Label) -> Bool {
  self is :function(name)
    and if other is :function(next) { name < next } else { other is :merged(_) }
}

// Whether this box and all that rest on it are the right ones for `stacks`, which pass through it.
// The box stands for their first `depth` frames.
spec fn FlameBox.shows(
  self,
  stacks: [Stack],
  depth: Int,
  totals: Totals,
  min_width: MinWidth,
) -> Bool {
  @total.before == before_in(stacks)
    and @total.after == after_in(stacks)
    and @own.before == stacks.sum(stack => own_part(stack, depth).before)
    and @own.after == stacks.sum(stack => own_part(stack, depth).after)
    and are_left_to_right(@children)
    and has_wide_callees(@children, stacks, depth, totals, min_width)
    and every child in @children {
      if child.label is :function(name) {
        deserves_box(calling(stacks, depth, name), totals, min_width)
          and child.shows(calling(stacks, depth, name), depth + 1, totals, min_width)
      } else {
        child.label is :merged(_) and child.children.is_empty()
      }
    }
}

spec fn are_left_to_right(children: [FlameBox]) -> Bool {
  every right in 0..children.size {
    every left in 0..right { children[left].label.is_left_of(children[right].label) }
  }
}

spec fn has_wide_callees(
  children: [FlameBox],
  stacks: [Stack],
  depth: Int,
  totals: Totals,
  min_width: MinWidth,
) -> Bool {
  every stack in stacks {
    if stack.frames.get(depth) is some(name)
        and deserves_box(calling(stacks, depth, name), totals, min_width) {
      any child in children { child.label == :function(name) }
    }
  }
}

// Returns the box at the bottom.
pub fn build(comparison: Comparison, min_width: MinWidth) -> FlameBox {
  spec work = comparison.measure.work

  // Each call that's wide enough has one box, with all of its samples, and only the rest are
  // merged.
  claim result.shows(comparison.stacks, 0, comparison.totals, min_width)

  // No sample is lost or counted twice.
  claim result.total.before == comparison.totals.before
  claim result.total.after == comparison.totals.after

  // Profiles with identical proportions show no change.
  claim if has_same_proportions(comparison) { result.is_steady(work) } by {
    given.folding_invents_no_change(comparison)
  }

  // A caller is never blamed for growth that belongs wholly to what it calls.
  claim every name: Text {
    if never_rose_itself(comparison, name) { not result.blames(name, work) }
  } by {
    given.folding_invents_no_rise(comparison, name)
  }

  builder = Builder { measure: comparison.measure, hidden: comparison.hidden, min_width }
  root = Call {
    label: :all,
    runs: Runs { before: true, after: true },
    trail: comparison.dropped.trail(),
    depth: 0,
    stacks: comparison.stacks,
  }

  builder.box_of(root, builder.split(root))
}

// What's the same for every box of the tree.
data Builder { measure: Measure, hidden: read Set<Text>, min_width: MinWidth }

// What a box stands for. `trail` has followed the `depth` frames that the `stacks` begin with.
data Call { label: Label, runs: Runs, trail: Trail, depth: Size, stacks: [Stack] }

spec fn Call.is_sound(self) -> Bool {
  are_in_order(@stacks)
    and begin_alike(@stacks, @depth)
    and if @label is :function(name) {
      @depth > 0 and every stack in @stacks { stack.frames[@depth - 1] == name }
    }
}

// This calls itself once for each frame of a stack, so the room that it takes limits their depth.
// That's why its callers split the call. If `split` were only called here, it would be inlined.
fn Builder.box_of(self, call: Call, parts: Parts) -> FlameBox {
  spec totals = @measure.totals
  spec work = @measure.work
  spec stacks = call.stacks
  proved require call.is_sound() and @are_parts_of(parts, call)

  // These are the steps toward the rules on `build`, for one box and all that rest on it.
  claim result.label == call.label and result.shows(stacks, call.depth, totals, @min_width)
  claim if are_steady(stacks, work) { result.is_steady(work) }
  claim every name: Text {
    if never_rose_in(stacks, name, work) { not result.blames(name, work) }
  }

  var children = List<FlameBox>()
  for done, callee in parts.wide {
    invariant children.size == done
    invariant every at, child in children {
      child.label == parts.wide[at].label
        and child.shows(parts.wide[at].stacks, call.depth + 1, totals, @min_width)
    }

    invariant children.sum(child => child.total.before)
      == parts.wide[..done].sum(each => before_in(each.stacks))
    invariant children.sum(child => child.total.after)
      == parts.wide[..done].sum(each => after_in(each.stacks))
    invariant if are_steady(stacks, work) {
      every child in children { child.is_steady(work) }
    }

    invariant every name: Text {
      if never_rose_in(stacks, name, work) {
        every child in children { not child.blames(name, work) }
      }
    }

    children.push(@box_of(callee, @split(callee)))
  }

  prove has_wide_callees(children, stacks, call.depth, totals, @min_width)
  if parts.tiny.count > 0 { children.push(parts.tiny.box()) }
  proof steady_stacks_add_up(stacks, work)
  FlameBox {
    label: call.label,
    status: status_of(call.runs),
    own: parts.own,
    total: total_of(call.stacks),
    children,
  }
}

// A call's samples: its own, those of each callee that gets a box, and those of the rest.
data Parts { own: Counts, wide: List<Call>, tiny: TinyCalls }

data TinyCalls { count: Size = 0, runs: Runs = Runs {}, total: Counts = Counts {} }

fn TinyCalls.box(self) -> FlameBox {
  FlameBox {
    label: :merged(@count),
    status: status_of(@runs),
    own: @total,
    total: @total,
    children: [],
  }
}

// Whether these are some of the caller's callees, in order, and each is wide enough for a box.
spec fn Builder.are_wide_callees(self, callees: [Call], caller: Call) -> Bool {
  (every callee in callees {
    callee.is_sound()
      and callee.depth == caller.depth + 1
      and callee.label is :function(name)
      and identical(callee.stacks, calling(caller.stacks, caller.depth, name))
      and deserves_box(callee.stacks, @measure.totals, @min_width)
  })
    and every right in 0..callees.size {
      every left in 0..right { callees[left].label.is_left_of(callees[right].label) }
    }
}

spec fn Builder.are_parts_of(self, parts: Parts, call: Call) -> Bool {
  Parts { own, wide, tiny } = parts
  Call { stacks, depth, .. } = call
  work = @measure.work
  own.before == stacks.sum(stack => own_part(stack, depth).before)
    and own.after == stacks.sum(stack => own_part(stack, depth).after)
    and before_in(stacks)
      == own.before + tiny.total.before + wide.sum(each => before_in(each.stacks))
    and after_in(stacks) == own.after + tiny.total.after + wide.sum(each => after_in(each.stacks))
    and (tiny.count > 0 or tiny.total == Counts {})
    and @are_wide_callees(wide, call)
    and (every stack in stacks {
      if stack.frames.get(depth) is some(name)
          and deserves_box(calling(stacks, depth, name), @measure.totals, @min_width) {
        any callee in wide { callee.label == :function(name) }
      }
    })
    and (if are_steady(stacks, work) { work.is_steady(own) and work.is_steady(tiny.total) })
    and if call.label is :function(name) and never_rose_in(stacks, name, work) {
      not work.rose(own.before, own.after)
    }
}

fn Builder.split(self, call: Call) -> Parts {
  spec totals = @measure.totals
  spec work = @measure.work
  spec stacks = call.stacks
  spec depth = call.depth
  proved require call.is_sound()
  claim @are_parts_of(result, call)

  var own = Counts {}, wide = List<Call>(), tiny = TinyCalls {}
  groups = branches(call.stacks, call.depth)
  for done, group in groups {
    invariant own.before + tiny.total.before + wide.sum(callee => before_in(callee.stacks))
      == groups[..done].sum(each => each.sum(stack => stack.counts.before))
    invariant own.after + tiny.total.after + wide.sum(callee => after_in(callee.stacks))
      == groups[..done].sum(each => each.sum(stack => stack.counts.after))
    invariant own.before
      == groups[..done].sum(each => each.sum(stack => own_part(stack, depth).before))
    invariant own.after
      == groups[..done].sum(each => each.sum(stack => own_part(stack, depth).after))
    invariant if tiny.count == 0 { tiny.total == Counts {} }
    invariant if are_steady(stacks, work) { work.is_steady(own) and work.is_steady(tiny.total) }
    invariant if call.label is :function(name) and never_rose_in(stacks, name, work) {
      not work.rose(own.before, own.after)
    }

    invariant @are_wide_callees(wide, call)
    invariant every callee in wide {
      callee.label is :function(name)
        and every later in done..groups.size { comes_before(name, callee_of(groups[later], depth)) }
    }

    invariant every earlier in 0..done {
      if callee_of(groups[earlier], depth) is some(name)
          and deserves_box(groups[earlier], totals, @min_width) {
        any callee in wide { callee.label == :function(name) }
      }
    }

    prove identical(group, calling(stacks, depth, callee_of(group, depth)))
    counts = total_of(group)
    proof steady_stacks_add_up(group, work)
    name = group[0].frames.get(call.depth) else {
      own = own.plus(counts)
      continue
    }

    // A hidden function may be passed through wherever its caller ran.
    trail = call.trail.then(name)
    runs = if @hidden.has(name) { call.runs } else { trail.runs(counts) }
    if is_tiny(counts, @measure.totals, @min_width) {
      tiny = TinyCalls {
        count: tiny.count + 1,
        runs: tiny.runs.plus(runs),
        total: tiny.total.plus(counts),
      }
    } else {
      wide.push(Call { label: :function(name), runs, trail, depth: call.depth + 1, stacks: group })
    }
  }

  proof sum_by_pieces(stacks, groups, stack => stack.counts.before)
  proof sum_by_pieces(stacks, groups, stack => stack.counts.after)
  proof sum_by_pieces(stacks, groups, stack => own_part(stack, depth).before)
  proof sum_by_pieces(stacks, groups, stack => own_part(stack, depth).after)
  Parts { own, wide, tiny }
}

// Stacks that are each steady, or that each didn't rise, are the same way together.
proof fn steady_stacks_add_up(stacks: [Stack], work: Work) {
  spec before = stacks.sum(stack => stack.counts.before)
  spec after = stacks.sum(stack => stack.counts.after)
  claim if are_steady(stacks, work) { after * work.before == before * work.after }
  claim if stacks.all(stack => not stack.rose(work)) { not work.rose(before, after) }

  if stacks.size > 0 { steady_stacks_add_up(stacks[..stacks.size - 1], work) }
}
