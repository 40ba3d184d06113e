// Keeps a stack free of repeats as it's built, one frame at a time.
//
// Trying every length of run after every frame would take time in the square of the depth. But if a
// frame differs from the one `period` below it, no run of that length can repeat until `period`
// more frames have come. So the longer the runs, the less often they have to be tried. The few
// lengths that are already close to repeating are followed one by one.

// Whether the `period` frames just before `end` repeat the `period` frames before them.
pub spec fn repeats(frames: [Text], end: Int, period: Int) -> Bool {
  0 < period
    and 2 * period <= end <= frames.size
    and frames[end - 2 * period..end - period] == frames[end - period..end]
}

spec fn has_no_repeat_at_end(frames: [Text], from: Int, to: Int) -> Bool {
  every period in from..to { not repeats(frames, frames.size, period) }
}

// Drops the shortest run that comes twice at the end, trying each length from `period` up.
pub spec fn without_repeat(frames: [Text], period: Int) -> List<Text> {
  decreases frames.size + 1 - period
  claim result.last() == frames.last()
  claim result.size <= frames.size and result == frames[..result.size]
  claim if result.size < frames.size {
    repeats(frames, frames.size, frames.size - result.size)
      and has_no_repeat_at_end(frames, period, frames.size - result.size)
  } else {
    has_no_repeat_at_end(frames, period, frames.size + 1)
  }

  if period > frames.size { return frames }
  if repeats(frames, frames.size, period) { return frames[..frames.size - period] }
  without_repeat(frames, period + 1)
}

// Whether the frame at `at` is no copy of the one `period` below it.
spec fn differs(frames: [Text], at: Int, period: Int) -> Bool {
  period > 0 and at < frames.size and (at < period or frames[at] != frames[at - period])
}

// Finds the top frame that's no copy of the one `period` below it, or -1 if there are no frames.
fn last_difference(frames: [Text], period: Int) -> Int {
  require period > 0
  claim result >= -1 and differs(frames, result, period)
  claim every at in result + 1..frames.size { not differs(frames, at, period) }

  var at = frames.size - 1
  while at >= period and frames[at] == frames[at - period] { at -= 1 }
  at
}

// A length of run that's close to repeating. The frames at `settled` and `latest` both differ from
// the one `period` below. `latest` goes back to `settled` if its frame is dropped, so that the long
// match above `settled` isn't compared again.
data Suspect { period: Int, settled: Int, latest: Int } where period > 0

spec fn Suspect.is_true_of(self, frames: [Text]) -> Bool {
  differs(frames, @settled, @period) and differs(frames, @latest, @period)
}

// Whether a run of this length now comes twice at the end.
fn Suspect.is_confirmed(edit self, frames: [Text]) -> Bool {
  proved require @is_true_of(frames)
  claim @period == old @period and @settled == old @settled and @is_true_of(frames)
  claim result == repeats(frames, frames.size, @period)

  start = frames.size - @period
  if @latest < start { @latest = last_difference(frames, @period) }
  @latest < start
}

// The runs from `shortest` frames long to just under twice that. The stack's first `seen` frames
// show that none but the `suspects` can repeat until it's deeper than `safe_depth`.
data Band { shortest: Int, seen: Size = 0, safe_depth: Int = 0, suspects: List<Suspect> = [] }
  where shortest > 0

spec fn Band.is_true_of(self, frames: [Text]) -> Bool {
  @seen <= frames.size
    and (every suspect in @suspects {
      @shortest <= suspect.period < 2 * @shortest
        and suspect.settled < @seen
        and suspect.is_true_of(frames)
    })
    and (every later in 0..@suspects.size {
      every earlier in 0..later { @suspects[earlier].period < @suspects[later].period }
    })
    and every period in @shortest..2 * @shortest {
      (any at in @safe_depth - period..@seen { differs(frames, at, period) })
        or any suspect in @suspects { suspect.period == period }
    }
}

// Finds the band's suspects afresh. That takes time by the band's length, so what it learns has to
// last while the stack rises or falls by a fair part of that. It leaves out the newest `slack`
// frames so that the stack can fall that far, and it can rise by `shortest` less twice the slack.
fn Band.survey(edit self, frames: [Text]) {
  claim @shortest == old @shortest and @is_true_of(frames) and frames.size <= @safe_depth

  // The slack only affects the speed. With more, the stack can fall further but not rise as far,
  // and at a half it couldn't rise at all. With less, there are more suspects to follow at each
  // frame, since only two that are within `slack` of each other would have made a repeat already.
  // An eighth allows a rise of three quarters of `shortest`, and at most eight suspects.
  slack = @shortest / 8
  @seen = max(frames.size - 1 - slack, 0)
  @safe_depth = @seen + @shortest - slack
  @suspects.clear()
  for period in @shortest..2 * @shortest {
    at = last_difference(frames[..@seen], period)
    if at + period < @safe_depth { @suspects.push(Suspect { period, settled: at, latest: at }) }
  }
}

// Returns the length of the shortest run in the band that comes twice at the end.
fn Band.shortest_repeat(edit self, frames: [Text]) -> Size? {
  proved require frames.size > 0 and @is_true_of(frames)
  claim @shortest == old @shortest and @is_true_of(frames)
  claim if result is some(period) { repeats(frames, frames.size, period) }
  claim has_no_repeat_at_end(frames, @shortest, result else (2 * @shortest))

  if frames.size > @safe_depth { @survey(frames) }
  for edit suspect in @suspects {
    if suspect.is_confirmed(frames) { return suspect.period }
  }

  none
}

// Forgets what was learned from any but the first `depth` frames.
fn Band.forget_above(edit self, frames: ProofOnly<List<Text>>, depth: Size) {
  proved require depth <= frames.size and @is_true_of(frames)
  claim @shortest == old @shortest and @is_true_of(frames[..depth])

  if @seen > depth {
    @seen = 0
    @safe_depth = 0
    @suspects.clear()
  }

  for edit suspect in @suspects {
    if suspect.latest >= depth { suspect.latest = suspect.settled }
  }
}

// The shortest run that's too long for these bands.
fn next_period(bands: [Band]) -> Int {
  if bands.last() is some(band) { 2 * band.shortest } else { 1 }
}

// Whether each band starts where the last one ended, and is true of these frames.
spec fn are_bands_of(bands: [Band], frames: [Text]) -> Bool {
  every at, band in bands {
    band.shortest == (if at == 0 { 1 } else { 2 * bands[at - 1].shortest })
      and band.is_true_of(frames)
  }
}

// Returns the length of the shortest run of frames that comes twice at the end.
fn search_bands(frames: [Text], edit bands: [Band]) -> Size? {
  proved require frames.size > 0 and are_bands_of(bands, frames)
  claim are_bands_of(bands, frames)
  claim every at, band in bands { band.shortest == (old bands)[at].shortest }
  claim if result is some(period) { repeats(frames, frames.size, period) }
  claim has_no_repeat_at_end(frames, 1, result else next_period(bands))

  for at in 0..bands.size {
    invariant has_no_repeat_at_end(frames, 1, if at == 0 { 1 } else { 2 * bands[at - 1].shortest })

    if bands[at].shortest_repeat(frames) is some(period) { return period }
  }

  none
}

// A stack that's folded as far as it has come.
pub type Folding { pub readonly frames: List<Text>, bands: List<Band> }
  claim are_bands_of(@bands, @frames)
  claim @frames.size < 2 * (if @bands.last() is some(band) { 2 * band.shortest } else { 1 })

pub fn Folding.new() -> Folding { Folding { frames: [], bands: [] } }

pub fn Folding.finish(take self) -> List<Text> { take @frames }

pub fn Folding.push(edit self, name: Text) {
  claim @frames == without_repeat(old @frames + [name], 1)

  @frames.push(name)

  shortest = next_period(@bands)
  if 2 * shortest <= @frames.size { @bands.push(Band { shortest }) }

  period = search_bands(@frames, edit @bands) else return
  depth = @frames.size - period
  for edit band in @bands { band.forget_above(proof_only(@frames), depth) }
  @frames.truncate(depth)
}
