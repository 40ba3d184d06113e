// Remembers the chains of calls that folding drops. a;b;a;b folds to a;b, so the folded stacks
// alone can't say that b still calls a.
import ./counts { Counts, Runs, Side }
import ./recursion { fold_of, passes_through }
import ./repeats { Folding }

// A tree, so that a deep stack's chains share their beginnings. Each chain has a number, which is 0
// for the empty one. `longer` leads from a chain and a callee to the next chain, and `runs` says
// which runs each was added for.
pub type Chains { longer: Map<(Int, Text), Int>, runs: List<Runs> }
  claim @runs.size > 0 and is_a_tree(@longer, @runs.size)

spec fn is_a_tree(longer: Map<(Int, Text), Int>, size: Int) -> Bool {
  every call, number in longer {
    0 <= call.0 < number < size
      and every other, other_number in longer { number != other_number or call == other }
  }
}

spec fn number_of(longer: Map<(Int, Text), Int>, chain: [Text]) -> Int? {
  name = chain.last() else return 0
  caller = try number_of(longer, chain[..chain.size - 1])
  longer.get((caller, name))
}

pub spec fn Chains.has(self, side: Side, chain: List<Text>) -> Bool {
  number_of(@longer, chain) is some(number) and (@runs.get(number) else Runs {}).has(side)
}

pub fn Chains.new() -> Chains {
  claim every side: Side {
    every chain: List<Text> { not result.has(side, chain) }
  }

  Chains { longer: Map(), runs: [Runs {}] }
}

// Whether this has all of `earlier`, and anything more is from this stack of this run.
spec fn Chains.extends(self, earlier: Chains, side: Side, frames: [Text]) -> Bool {
  every run: Side {
    every chain: List<Text> {
      if earlier.has(run, chain) {
        @has(run, chain)
      } else if @has(run, chain) {
        run == side and passes_through(frames, chain)
      } else {
        true
      }
    }
  }
}

// Adds each chain that this stack passes through, unless it's still there once the stack is folded.
pub fn Chains.add(edit self, side: Side, frames: [Text]) {
  claim @extends(old self, side, frames)
  claim every chain: List<Text> {
    if passes_through(frames, chain) { @has(side, chain) or chain.is_prefix_of(fold_of(frames)) }
  }

  // `path` has the numbers of `chain`'s beginnings, as far as they've been added.
  var folding = Folding(), chain = List<Text>(), path: List<Int> = [0]
  for done, name in frames {
    invariant folding.frames == fold_of(frames[..done]) and chain == folding.frames
    invariant @extends(old self, side, frames)

    // Each chain so far is still on the stack, or was added just before it was dropped.
    invariant every earlier in 0..=done {
      @has(side, fold_of(frames[..earlier])) or fold_of(frames[..earlier]).is_prefix_of(chain)
    }

    folding.push(name)
    depth = folding.frames.size
    if depth > chain.size {
      chain.push(name)
    } else if depth < chain.size {
      prove every at in 0..=chain.size { passes_through(frames, chain[..at]) } by {
        recursion.passes_through_callers(frames, chain, chain[..at])
      }

      @add_beginnings(side, chain, edit path)
      chain.truncate(depth)
      path.truncate(depth + 1)
    }
  }
}

// Makes `path` lead to the end of `chain`, adding the chains on the way.
fn Chains.add_beginnings(edit self, side: Side, chain: [Text], edit path: List<Int>) {
  proved require 0 < path.size <= chain.size + 1
  proved require every at, number in path {
    number_of(@longer, chain[..at]) == number and (at == 0 or @has(side, chain[..at]))
  }

  claim path.size == chain.size + 1
  claim every at, number in path { number_of(@longer, chain[..at]) == number }
  claim every run: Side {
    every other: List<Text> {
      @has(run, other)
        == ((old self).has(run, other)
          or (run == side and other.size > 0 and other.is_prefix_of(chain)))
    }
  }

  prove every other: List<Text> {
    if 0 < other.size < path.size and other.is_prefix_of(chain) { @has(side, other) }
  }

  for depth in path.size - 1..chain.size {
    invariant path.size == depth + 1
    invariant every run: Side {
      every other: List<Text> {
        @has(run, other)
          == ((old self).has(run, other)
            or (run == side and 0 < other.size <= depth and other.is_prefix_of(chain)))
      }
    }

    path.push(@add_call(side, path[depth], chain[depth], proof_only(chain[..depth])))
  }
}

// Adds the chain that goes on from `callers`, whose number is `caller`, and returns its number.
fn Chains.add_call(
  edit self,
  side: Side,
  caller: Int,
  name: Text,
  callers: ProofOnly<List<Text>>,
) -> Int {
  proved require number_of(@longer, callers) == caller
  claim number_of(@longer, callers + [name]) == result
  claim every chain: List<Text> {
    number_of(old @longer, chain) is none
      or number_of(@longer, chain) == number_of(old @longer, chain)
  }

  claim every run: Side {
    every chain: List<Text> {
      @has(run, chain)
        == ((old self).has(run, chain) or (run == side and chain == callers + [name]))
    }
  }

  spec earlier = self
  number = @longer.get_or_insert((caller, name), @runs.size)
  if number == @runs.size { @runs.push(Runs {}) }
  @runs[number] = @runs[number].plus(Runs.only(side))

  prove number_of(@longer, callers + [name]) == number by {
    spec chain = callers + [name]
    one_more_call(earlier.longer, earlier.runs.size, @longer, callers, caller, name, number, chain)
  }

  prove every chain: List<Text> {
    number_of(@longer, chain)
      == if chain == callers + [name] { number } else { number_of(earlier.longer, chain) }
  } by {
    one_more_call(earlier.longer, earlier.runs.size, @longer, callers, caller, name, number, chain)
  }

  prove every chain: List<Text> {
    if number_of(@longer, chain) is some(found) {
      0 <= found < @runs.size and (found != number or chain == callers + [name])
    }
  } by {
    numbers_differ(@longer, @runs.size, chain, callers + [name])
  }

  number
}

proof fn numbers_differ(longer: Map<(Int, Text), Int>, size: Int, chain: [Text], other: [Text]) {
  require size > 0, is_a_tree(longer, size)
  decreases chain.size
  claim if number_of(longer, chain) is some(number) {
    0 <= number < size and (number_of(longer, other) != number or chain == other)
  }

  if chain.size > 0 and other.size > 0 {
    numbers_differ(longer, size, chain[..chain.size - 1], other[..other.size - 1])
  }
}

// Adding a call numbers one chain, and changes no other.
proof fn one_more_call(
  earlier: Map<(Int, Text), Int>,
  size: Int,
  longer: Map<(Int, Text), Int>,
  callers: [Text],
  caller: Int,
  name: Text,
  number: Int,
  chain: [Text],
) {
  require size > 0, is_a_tree(earlier, size), number_of(earlier, callers) == caller
  require number == (earlier.get((caller, name)) else size)
  require longer.get((caller, name)) == number
  require every call: (Int, Text) {
    call == (caller, name) or longer.get(call) == earlier.get(call)
  }

  decreases chain.size
  claim number_of(longer, chain)
    == if chain == callers + [name] { number } else { number_of(earlier, chain) }

  if chain.size == 0 { return }
  below = chain[..chain.size - 1]
  one_more_call(earlier, size, longer, callers, caller, name, number, below)
  numbers_differ(earlier, size, callers, below)
}

// Follows one chain up from the bottom, whether or not it was added.
pub type Trail {
  pub readonly chains: read Chains,
  pub readonly chain: ProofOnly<List<Text>>,
  number: Int?,
}
  claim @number == number_of(@chains.longer, @chain)

pub fn Chains.trail(self) -> Trail {
  claim identical(result.chains, self) and result.chain == []

  Trail { chains: self, chain: proof_only([]), number: 0 }
}

pub fn Trail.then(self, name: Text) -> Trail {
  claim identical(result.chains, @chains) and result.chain == @chain + [name]

  number = if @number is some(caller) { @chains.longer.get((caller, name)) } else { none }
  Trail { chains: @chains, chain: proof_only(@chain + [name]), number }
}

// The runs that made this call, given the samples that it has once the stacks are folded.
pub fn Trail.runs(self, counts: Counts) -> Runs {
  claim result.before == (counts.before > 0 or @chains.has(:before, @chain))
  claim result.after == (counts.after > 0 or @chains.has(:after, @chain))

  dropped = if @number is some(number) { @chains.runs[number] } else { Runs {} }
  dropped.plus(Runs { before: counts.before > 0, after: counts.after > 0 })
}
