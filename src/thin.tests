import ./drawing { pixels }

test "a vanished box is blended just when its width is written as zero" {
  just_under = F64.from_bits(min_drawn_width.bits() - 1)
  expect pixels(just_under) == "0.00" and pixels(min_drawn_width) == "0.01"
  expect remedy_for(just_under, :vanished, :shrank_most) == Remedy { blend_color: "#8f9bb3" }
  expect remedy_for(min_drawn_width, :vanished, :shrank_most) == Remedy {}
}
