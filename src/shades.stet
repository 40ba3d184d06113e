// Colors a box by the change in its own samples, so that a caller isn't red for what it calls.
import ./boxes { FlameBox }
import ./counts { Totals }

// In the order of the legend. `direction` is the sign of the change that the shade shows.
pub table Shade | direction: Int | fill: Str | ink: Str {
  shrank_most   | -1             | "#2f6cb3" | "#ffffff"
  shrank_much   | -1             | "#7fb0dd" | "#1f2328"
  shrank        | -1             | "#b9d5ee" | "#1f2328"
  shrank_little | -1             | "#dae4ee" | "#1f2328"
  same          | 0              | "#e4e2de" | "#1f2328"
  grew_little   | 1              | "#f3ddd2" | "#1f2328"
  grew          | 1              | "#f9b896" | "#1f2328"
  grew_much     | 1              | "#f2825a" | "#1f2328"
  grew_most     | 1              | "#c92f24" | "#ffffff"
}

pub fn shade_of(box: FlameBox, totals: Totals) -> Shade {
  claim (result.direction > 0) == totals.share_rose(box.own.before, box.own.after)
  claim (result == :same) == totals.is_steady(box.own)

  growth = totals.growth(box.own)
  if growth == 0 { return :same }

  // The change is measured against the whole box, in the run where that's larger. So a wide box
  // isn't bright for a small change, and the amount of color follows the amount of time.
  size = max(totals.share(box.total, :before), totals.share(box.total, :after))
  strength = totals.share_change(box.own).abs() / size
  shade_for(growth > 0, (strength * 100.0).to_int_clamped(0, 100))
}

table shade_for(has_grown: Bool, percent: Int) -> Shade {
  true  | 0..=9   => :grew_little
  true  | 10..=29 => :grew
  true  | 30..=54 => :grew_much
  true  | _       => :grew_most
  false | 0..=9   => :shrank_little
  false | 10..=29 => :shrank
  false | 30..=54 => :shrank_much
  false | _       => :shrank_most
}
