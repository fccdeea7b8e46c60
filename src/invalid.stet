// A call that can't mean anything, whatever unit it's meant for.
pub type Invalid = backward_range(u32, u32) | bits_outside_mask(u32, u32) | zero_repeats

Invalid is Shown {
  fn text(self) -> Text {
    match self {
      :backward_range(low, high) => "the range 0x{low.hex(8)} to 0x{high.hex(8)} runs backward"
      :bits_outside_mask(value, mask) =>
        "0x{value.hex(8)} has bits outside the mask 0x{mask.hex(8)}"
      :zero_repeats => "a step has to happen at least once"
    }
  }
}
