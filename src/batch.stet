// The vector loops work on batches of pixels, which may come from anywhere in the picture. Each
// pixel of a batch has a lane.
import ./pixel { Pixel, rgb }
import ./rules { Look }

pub const lanes = 64

pub type Lane = Int where 0 <= it < lanes
pub type LaneCount = Int where 1 <= it <= lanes
pub type Row = [Pixel; lanes]

// Loops on 32-bit numbers take a batch one vector at a time, and the widest vector has 16 slots.
// Slot k of vector v is lane `v * slots + k`.
pub const slots = 16
pub const vectors = lanes / slots

pub type VectorIndex = Int where 0 <= it < vectors
pub type Slot = Int where 0 <= it < slots

// One copy's part of a batch: its red, green and blue, and then its background's. The second half
// of each is spare, so that a whole vector can be stored at any lane.
pub type Staged = [[u8; 2 * lanes]; 6]

pub spec fn look_in(staged: Staged, k: Lane) -> Look {
  Look {
    flat: rgb(staged[0][k], staged[1][k], staged[2][k]),
    background: rgb(staged[3][k], staged[4][k], staged[5][k]),
  }
}

pub spec fn looks_in(copies: [Staged], k: Int) -> [Look] {
  if 0 <= k < lanes { copies.map(staged => look_in(staged, k)) } else { [] }
}
