// Keeps a stack free of repeats as it's built, one frame at a time.
//
// Trying every length of run after every frame would take time in the square of the depth. But if a
// frame differs from the one `period` below it, no run of that length can repeat until `period`
// more frames have come. So the longer the runs, the less often they have to be tried.

// Whether the `period` frames just before `end` repeat the `period` frames before them.
pub spec fn repeats(frames: [Text], end: Int, period: Int) -> Bool {
  0 < period
    and 2 * period <= end <= frames.size
    and frames[end - 2 * period..end - period] == frames[end - period..end]
}

spec fn has_no_repeat_at_end(frames: [Text], from: Int, to: Int) -> Bool {
  every period in from..to { not repeats(frames, frames.size, period) }
}

// Drops the shortest run that comes twice at the end, trying each length from `period` up.
pub spec fn without_repeat(frames: [Text], period: Int) -> List<Text> {
  decreases frames.size + 1 - period
  claim result.last() == frames.last()
  claim result.size <= frames.size and result == frames[..result.size]
  claim if result.size < frames.size {
    repeats(frames, frames.size, frames.size - result.size)
      and has_no_repeat_at_end(frames, period, frames.size - result.size)
  } else {
    has_no_repeat_at_end(frames, period, frames.size + 1)
  }

  if period > frames.size { return frames }
  if repeats(frames, frames.size, period) { return frames[..frames.size - period] }
  without_repeat(frames, period + 1)
}

// Whether the frame at `at` is no copy of the one `period` below it.
spec fn differs(frames: [Text], at: Int, period: Int) -> Bool {
  period > 0 and at < frames.size and (at < period or frames[at] != frames[at - period])
}

// The runs from `shortest` frames long to just under twice that. The stack's first `seen` frames
// show that none of them can repeat until it's deeper than `safe_depth`.
data Band { shortest: Int, seen: Size = 0, safe_depth: Int = 0 } where shortest > 0

spec fn Band.is_true_of(self, frames: [Text]) -> Bool {
  @seen <= frames.size and every period in @shortest..2 * @shortest {
    any at in @safe_depth - period..@seen { differs(frames, at, period) }
  }
}

fn measure_band(frames: [Text], shortest: Int) -> Band {
  require shortest > 0
  claim result.shortest == shortest and result.is_true_of(frames)

  var safe_depth = Int.max_value()
  for period in shortest..2 * shortest {
    var at = frames.size - 1
    while at >= period and frames[at] == frames[at - period] { at -= 1 }
    safe_depth = min(safe_depth, at + period)
  }

  Band { shortest, seen: frames.size, safe_depth }
}

// Returns the length of the shortest run in the band that comes twice at the end.
fn Band.repeat_at_end(edit self, frames: [Text]) -> Size? {
  proved require frames.size > 0 and @is_true_of(frames)
  claim @shortest == old @shortest and @is_true_of(frames)
  claim if result is some(period) { repeats(frames, frames.size, period) }
  claim has_no_repeat_at_end(frames, @shortest, result else (2 * @shortest))

  end = frames.size
  if end > @safe_depth {
    // This leaves out the newest frame, so that what it learns still holds if that one is dropped.
    self = measure_band(frames[..end - 1], @shortest)
  }

  if end <= @safe_depth { return none }

  for period in @shortest..min(2 * @shortest, end / 2 + 1) {
    if frames[end - 2 * period..end - period] == frames[end - period..] { return period }
  }

  none
}

// The shortest run that's too long for these bands.
fn next_period(bands: [Band]) -> Int {
  if bands.last() is some(band) { 2 * band.shortest } else { 1 }
}

// Whether each band starts where the last one ended, and is true of these frames.
spec fn are_bands_of(bands: [Band], frames: [Text]) -> Bool {
  every at, band in bands {
    band.shortest == (if at == 0 { 1 } else { 2 * bands[at - 1].shortest })
      and band.is_true_of(frames)
  }
}

// Returns the length of the shortest run of frames that comes twice at the end.
fn repeat_at_end(frames: [Text], edit bands: [Band]) -> Size? {
  proved require frames.size > 0 and are_bands_of(bands, frames)
  claim are_bands_of(bands, frames)
  claim every at, band in bands { band.shortest == (old bands)[at].shortest }
  claim if result is some(period) { repeats(frames, frames.size, period) }
  claim has_no_repeat_at_end(frames, 1, result else next_period(bands))

  for at in 0..bands.size {
    invariant every each, band in bands {
      band.shortest == (old bands)[each].shortest and band.is_true_of(frames)
    }

    invariant has_no_repeat_at_end(frames, 1, if at == 0 { 1 } else { 2 * bands[at - 1].shortest })

    if bands[at].repeat_at_end(frames) is some(period) { return period }
  }

  none
}

// A stack that's folded as far as it has come.
pub type Folding { pub readonly frames: List<Text>, bands: List<Band> }
  claim are_bands_of(@bands, @frames)
  claim @frames.size < 2 * (if @bands.last() is some(band) { 2 * band.shortest } else { 1 })

pub fn Folding.new() -> Folding { Folding { frames: [], bands: [] } }

pub fn Folding.finish(take self) -> List<Text> { take @frames }

pub fn Folding.push(edit self, name: Text) {
  claim @frames == without_repeat(old @frames + [name], 1)

  @frames.push(name)
  prove every band in @bands { band.is_true_of(@frames) }

  shortest = next_period(@bands)
  if 2 * shortest <= @frames.size { @bands.push(Band { shortest }) }

  period = repeat_at_end(@frames, edit @bands) else return
  @frames.truncate(@frames.size - period)

  // What a band learned from frames that have gone no longer holds.
  for at in 0..@bands.size {
    if @bands[at].seen > @frames.size { @bands[at] = Band { shortest: @bands[at].shortest } }
  }
}
