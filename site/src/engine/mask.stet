// A set of the deck's squares, as bits. It's in two halves, since a browser is only quick with 32.
import ../rules/deck { columns, is_aboard }
import ../rules/geometry { Square }

pub data Mask { low: u32 = 0, high: u32 = 0 }

// Squares that aren't on the deck are left out.
pub fn mask_of(squares: [Square]) -> Mask {
  var mask = Mask {}
  for square in squares {
    if not is_aboard(square) { continue }
    bit = square.y * columns + square.x
    if bit < 24 { mask.low |= u32(1) << bit } else { mask.high |= u32(1) << (bit - 24) }
  }

  mask
}

pub fn Mask.meets(self, other: Mask) -> Bool { (@low & other.low) | (@high & other.high) != 0 }

pub fn Mask.toggle(edit self, other: Mask) {
  @low ^= other.low
  @high ^= other.high
}

pub fn Mask.joined(self, other: Mask) -> Mask {
  Mask { low: @low | other.low, high: @high | other.high }
}

pub fn Mask.size(self) -> Int { Int(@low.count_ones()) + Int(@high.count_ones()) }
