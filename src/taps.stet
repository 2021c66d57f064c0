// Works out weights a vector at a time, for both passes.
//
// A tap is the two neighboring cells that a ray passes between, or the two neighboring rays on
// either side of a cell. A vector has four taps for each of eight lines of cells.
part of passes

const taps_per_line = 4
const vector_lines = 8
const vector_taps = vector_lines * taps_per_line

// No weight is really above 182, but this bound is easy to prove.
const max_vector_weight = 256
type VectorWeight = i16 where 0 <= it <= max_vector_weight

// How far beyond the nearer of its two a tap is.
type Gap = i16 where 0 <= it < one

// The line of the tap in this lane. In this order, the taps of a widened vector go line by line.
inline fn line_of(k: Int) -> Int { k % 8 / 4 * 4 + k / 8 }

// What `View.weight_at` needs, for each tap's view. The far one of a tap is out of reach until the
// gap is wider than `slack`.
type Reach = u16 where it <= one
type DoubleGain = u16 where it <= 2048

data Kernel {
  reaches: [Reach; vector_taps] = [0; vector_taps],
  slacks: [Reach; vector_taps] = [0; vector_taps],
  gains: [DoubleGain; vector_taps] = [0; vector_taps],
}

// Gives a view to the tap with this number in each line. Its two are `spacing` apart.
fn Kernel.set(edit self, number: Int, view: View, spacing: Int) {
  for k in number..vector_taps by taps_per_line {
    @reaches[k] = u16(view.reach)
    @slacks[k] = u16(spacing - view.reach)
    @gains[k] = u16(2 * view.gain)
  }
}

// Writes the near and the far weight of each tap, line by line.
inline fn Kernel.weigh(self, gaps: [Gap; vector_taps], edit weights: [VectorWeight]) {
  require weights.size == 2 * vector_taps

  var near: [VectorWeight; vector_taps] = [0; vector_taps], far = copy near
  for k in 0..vector_taps {
    near[k] = weight_of(@reaches[k].saturating_sub(u16(gaps[k])), @gains[k])
    far[k] = weight_of(u16(gaps[k]).saturating_sub(@slacks[k]), @gains[k])
  }

  for half in 0..2 {
    for k in 0..vector_taps {
      from = lane(k / 2, half == 1)
      weights[half * vector_taps + k] = if k % 2 == 0 { near[from] } else { far[from] }
    }
  }
}

// The weight of a ray that's this far within reach. It rounds in two steps, to stay in 16 bits.
inline fn weight_of(overlap: Reach, gain: DoubleGain) -> VectorWeight {
  i16((u32(u16((u32(overlap) * u32(gain)) >> 16)) + 1) >> 1)
}
