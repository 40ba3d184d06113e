// Decides what a box needs in order to be seen, however thin it is. Widths are in pixels.
import ./boxes { Status }
import ./shades { Shade }
import ./style

// A white outline would cover over a fifth of a box that's narrower than this.
const min_outlined_width = 4.0

// A narrower box shares its pixel with others, and looks too pale (see blend.stet).
const min_solid_width = 1.0

// Lengths are written to two decimals, so a narrower box is written as 0.00 and isn't drawn at all.
const min_drawn_width = 0.005

// The outline is made clear, and not left out, so that the box is still easy to hover over.
// `blend_color` is what the box adds to the blend, if it's too thin to show by itself.
pub data Remedy { has_clear_outline: Bool = false, blend_color: Str? = none }

pub fn remedy_for(width: F64, status: Status, shade: Shade) -> Remedy {
  // A vanished box has a dark outline, which shows as long as the box is drawn.
  if status is :vanished {
    return Remedy {
      blend_color: if width < min_drawn_width { style.vanished_outline[..] } else { none },
    }
  }

  Remedy {
    has_clear_outline: width < min_outlined_width,
    blend_color: if width < min_solid_width { shade.fill } else { none },
  }
}
