// Takes hidden functions out of a stack, so that what they call rests directly on their caller.
//
// The last call always stays. The samples are that function's own, and if they went to its caller,
// the caller would be blamed when they grow.
import ./parsing { Frames }

// What `shorten` returns.
pub spec fn shortened(frames: [Text], hidden: Set<Text>) -> List<Text> {
  // The samples stay with the function that was running, and no other function is lost or invented.
  claim result.last() == frames.last()
  claim every name: Text {
    if not hidden.has(name) { result.has(name) == frames.has(name) }
  }

  claim every at in 0..result.size - 1 { not hidden.has(result[at]) }
  claim if hidden.size == 0 { result == frames }

  running = frames.last() else return []
  frames[..frames.size - 1].filter(name => not hidden.has(name)) + [running]
}

pub fn shorten(take frames: Frames, hidden: Set<Text>) -> Frames {
  claim result == shortened(old frames, hidden)

  if hidden.is_empty() { return frames }

  var kept: List<Text> = frames
  running = kept.pop() else panic("a stack has a call")
  kept.retain(name => not hidden.has(name))
  kept.push(running)
  kept
}

// Each letter is a function, and x and y are hidden.
table Example | stack: Str | expected: Str {
  plain       | "abc"      | "abc"
  wrapped     | "axbxyc"   | "abc"
  outermost   | "xab"      | "ab"
  other_case  | "aXb"      | "aXb"
  running     | "axbyx"    | "abx"
  all_hidden  | "xyx"      | "x"
}

test "a hidden function is taken out, unless it's the one running" {
  example = each(Example.all)
  frames = example.stack.chars.map(letter => "{letter}")
  expect shorten(frames, Set.of<Text>(["x", "y"])).join("") == example.expected
}
