// Folds recursion, so that samples taken at different depths of it land in the same box.
//
// A run of calls that repeats straight away is kept once: a;a;a becomes a, and a;b;a;b;c becomes
// a;b;c. It would be simpler to jump back to a function whenever it's seen again, but that drops
// the calls in between, and they needn't be recursion at all, as in next;auth;next;handler.
import ./parsing { Frames }
import ./repeats { Folding, repeats, without_repeat }

spec fn has_no_repeat(frames: [Text]) -> Bool {
  every end in 0..=frames.size {
    every period in 1..=end { not repeats(frames, end, period) }
  }
}

spec fn calls(frames: [Text], caller: Text, callee: Text) -> Bool {
  any at in 1..frames.size { frames[at - 1] == caller and frames[at] == callee }
}

// What `fold` returns. After each frame, it drops the shortest run that now comes twice at the end.
pub spec fn fold_of(frames: [Text]) -> List<Text> {
  claim result.last() == frames.last() and result.size <= frames.size
  claim every name: Text { result.has(name) == frames.has(name) }

  name = frames.last() else return []
  without_repeat(fold_of(frames[..frames.size - 1]) + [name], 1)
}

// Whether the stack makes this chain of calls on its way up, even if folding then drops it. So
// a;b;a;b passes through a;b;a.
pub spec fn passes_through(frames: [Text], chain: [Text]) -> Bool {
  any depth in 0..=frames.size { fold_of(frames[..depth]) == chain }
}

pub proof fn passes_through_its_fold(frames: [Text]) {
  claim passes_through(frames, fold_of(frames))
}

pub proof fn passes_through_callers(frames: [Text], chain: [Text], callers: [Text]) {
  require passes_through(frames, chain), callers.is_prefix_of(chain)
  claim passes_through(frames, callers)

  prove every depth in 0..=frames.size {
    if fold_of(frames[..depth]) == chain { passes_through(frames, callers) }
  } by {
    if fold_of(frames[..depth]) == chain { was_reached(frames, depth, callers) }
  }
}

proof fn was_reached(frames: [Text], depth: Int, callers: [Text]) {
  require 0 <= depth <= frames.size, callers.is_prefix_of(fold_of(frames[..depth]))
  decreases depth
  claim passes_through(frames, callers)

  if callers != fold_of(frames[..depth]) { was_reached(frames, depth - 1, callers) }
}

// A stack that folding doesn't shorten has no chains but its own beginnings.
pub proof fn nothing_was_dropped(frames: [Text]) {
  require fold_of(frames).size >= frames.size
  decreases frames.size
  claim every depth in 0..=frames.size { fold_of(frames[..depth]) == frames[..depth] }

  if frames.size > 0 { nothing_was_dropped(frames[..frames.size - 1]) }
}

pub fn fold(frames: Frames) -> Frames {
  claim result == fold_of(frames)

  // The samples stay with the function that was running.
  claim result.last() == frames.last()

  // No function is hidden, and no call is invented.
  claim every name in frames { result.has(name) }
  claim every name in result { frames.has(name) }
  claim every at in 1..result.size { calls(frames, result[at - 1], result[at]) }

  // All of the recursion is folded, and a stack that has none is left alone.
  claim has_no_repeat(result)
  claim if has_no_repeat(frames) { result == frames }

  var folding = Folding()
  for done, name in frames {
    // This is why a new frame can only make a repeat at the very end.
    invariant has_no_repeat(folding.frames)

    // The stack so far is already folded, so nothing is left to do at the end.
    invariant folding.frames == fold_of(frames[..done])
    invariant if has_no_repeat(frames) { folding.frames == frames[..done] }

    folding.push(name)
    spec dropped = done + 1 - folding.frames.size
    prove if has_no_repeat(frames) and dropped > 0 { repeats(frames, done + 1, dropped) }
  }

  folding.finish()
}

// Each letter is a function.
table Example | stack: Str  | expected: Str {
  plain       | "abc"       | "abc"
  direct      | "abbbbc"    | "abc"
  mutual      | "abcbcbcd"  | "abcd"
  half_way    | "abcbcb"    | "abcb"
  nested      | "aabbaabbc" | "abc"
  no_repeat   | "abaca"     | "abaca"
}

test "a run of calls that repeats is kept once" {
  example = each(Example.all)
  expect fold(example.stack.chars.map(letter => "{letter}")).join("") == example.expected
}
