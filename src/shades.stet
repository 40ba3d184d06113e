// Colors a box by the change in its own samples, so that a caller isn't red for what it calls.
import ./boxes { FlameBox }
import ./counts { Work }

// In the order of the legend. `direction` is the sign of the change that the shade shows, and
// `strength` is how many steps it is from gray.
pub table Shade | direction: Int | strength: Int | fill: Str | ink: Str {
  shrank_most   | -1             | 4             | "#2f6cb3" | "#ffffff"
  shrank_much   | -1             | 3             | "#7fb0dd" | "#1f2328"
  shrank        | -1             | 2             | "#b9d5ee" | "#1f2328"
  shrank_little | -1             | 1             | "#dae4ee" | "#1f2328"
  same          | 0              | 0             | "#e4e2de" | "#1f2328"
  grew_little   | 1              | 1             | "#f3ddd2" | "#1f2328"
  grew          | 1              | 2             | "#f9b896" | "#1f2328"
  grew_much     | 1              | 3             | "#f2825a" | "#1f2328"
  grew_most     | 1              | 4             | "#c92f24" | "#ffffff"
}

// Whether the box's own samples changed by at least `percent` of the whole box, in both runs.
spec fn changed_by(box: FlameBox, work: Work, percent: Int) -> Bool {
  growth = box.own.after * work.before - box.own.before * work.after
  change = max(growth, -growth)
  100 * change >= percent * (box.total.before * work.after)
    and 100 * change >= percent * (box.total.after * work.before)
}

pub fn shade_of(box: FlameBox, work: Work) -> Shade {
  claim (result.direction > 0) == work.rose(box.own.before, box.own.after)
  claim (result == :same) == work.is_steady(box.own)

  // The color steps up at exactly 10%, 30% and 55%.
  claim if result != :same {
    (result.strength >= 2) == changed_by(box, work, 10)
      and (result.strength >= 3) == changed_by(box, work, 30)
      and (result.strength >= 4) == changed_by(box, work, 55)
  }

  growth = work.growth(box.own)
  if growth == 0 { return :same }

  // The change is measured against the whole box, in the run where that's larger. So a wide box
  // isn't bright for a small change, and the amount of color follows the amount of time. The size
  // is in the same whole units as the growth, since a float can fall just short of a step.
  size = max(i128(box.total.before) * work.after, i128(box.total.after) * work.before)
  percent = growth.abs().mul_div(100, size, :floor) else panic("a box holds its own samples")
  prove (percent >= 10) == (100 * growth.abs() >= 10 * size)
  prove (percent >= 30) == (100 * growth.abs() >= 30 * size)
  prove (percent >= 55) == (100 * growth.abs() >= 55 * size)
  shade_for(growth > 0, Int(percent))
}

table shade_for(has_grown: Bool, percent: Int) -> Shade {
  true  | 0..=9   => :grew_little
  true  | 10..=29 => :grew
  true  | 30..=54 => :grew_much
  true  | _       => :grew_most
  false | 0..=9   => :shrank_little
  false | 10..=29 => :shrank
  false | 30..=54 => :shrank_much
  false | _       => :shrank_most
}
