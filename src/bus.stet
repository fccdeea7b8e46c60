// What the trace unit can see of the controller.

pub type Kind = read | write | fetch

// One cycle of the controller's bus.
pub data Access { kind: Kind, address: u32, value: u32 }

// The two sets of bus lines that can be compared with something.
pub type Lines = address | data

// The position of a bit in a word.
internal type Bit = Int where 0 <= it < 32

internal const all_bits: u32 = 0xffff_ffff

internal fn Access.on(self, lines: Lines) -> u32 {
  match lines {
    :address => @address
    :data => @value
  }
}
