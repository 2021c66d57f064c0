// Works out weights a vector at a time, for both passes.
//
// A tap is the two neighboring cells that a ray passes between, or the two neighboring rays on
// either side of a cell. A vector has four taps for each of eight lines of cells.
part of passes

const taps_per_line = 4
const vector_lines = 8
const vector_taps = vector_lines * taps_per_line

// Weights are first worked out in 32nds.
const fine_bits = 5
pub const fineness = 1 << fine_bits

// No weight is really above 182, but this bound is easy to prove.
const max_vector_weight = 256
const max_fine_weight = max_vector_weight * fineness
type VectorWeight = i16 where 0 <= it <= max_vector_weight
type FineWeight = i16 where 0 <= it <= max_fine_weight

// How far beyond the nearer of its two a tap is.
type Gap = i16 where 0 <= it < one

// x86 widens a vector into two halves. This is the lane that one half's lane k comes from.
inline fn widened(k: Int, half: Int) -> Int { k / 4 * 8 + half * 4 + k % 4 }

// The line of the tap in this lane. In this order, the taps of a widened vector go line by line.
inline fn line_of(k: Int) -> Int { k % 8 / 4 * 4 + k / 8 }

// The lane of a tap, if they're numbered line by line.
spec fn lane_of(tap: Int) -> Int {
  claim if 0 <= tap < vector_taps {
    0 <= result < vector_taps
      and result % taps_per_line == tap % taps_per_line
      and line_of(result) == tap / taps_per_line
  }

  tap % 16 / 4 * 8 + tap / 16 * 4 + tap % 4
}

// What `View.weight_at` needs, for each tap's view. The far one of a tap is out of reach until the
// gap is wider than `slack`.
type Reach = u16 where it <= one
type FineGain = u16 where it <= 1024 * fineness

data Kernel {
  reaches: [Reach; vector_taps] = [0; vector_taps],
  slacks: [Reach; vector_taps] = [0; vector_taps],
  gains: [FineGain; vector_taps] = [0; vector_taps],
}

spec fn Kernel.holds(self, k: Int, view: View, spacing: Int) -> Bool {
  0 <= k < vector_taps
    and @reaches[k] == view.reach
    and @slacks[k] == spacing - view.reach
    and @gains[k] == fineness * view.gain
}

// Gives a view to the tap with this number in each line. Its two are `spacing` apart.
fn Kernel.set(edit self, number: Int, view: View, spacing: Int) {
  proved require 0 <= number < taps_per_line
  claim every k in 0..vector_taps {
    if k % taps_per_line == number {
      @holds(k, view, spacing)
    } else {
      @reaches[k] == (old @reaches)[k]
        and @slacks[k] == (old @slacks)[k]
        and @gains[k] == (old @gains)[k]
    }
  }

  for k in number..vector_taps by taps_per_line {
    @reaches[k] = u16(view.reach)
    @slacks[k] = u16(spacing - view.reach)
    @gains[k] = u16(fineness * view.gain)
  }
}

// The two weights of the tap in lane k, in 32nds and not yet rounded.
spec fn Kernel.near(self, k: Int, gap: Gap) -> FineWeight {
  require 0 <= k < vector_taps

  fine_weight(@reaches[k].saturating_sub(u16(gap)), @gains[k])
}

spec fn Kernel.far(self, k: Int, gap: Gap) -> FineWeight {
  require 0 <= k < vector_taps

  fine_weight(u16(gap).saturating_sub(@slacks[k]), @gains[k])
}

// Rounding twice, in 16 bits, gives exactly the matrix's weights.
pub proof fn vector_weights_are_exact(kernel: Kernel, k: Int, view: View, spacing: Int, gap: Gap) {
  require kernel.holds(k, view, spacing), gap <= spacing
  claim whole_weight(kernel.near(k, gap)) == view.share(gap)
  claim whole_weight(kernel.far(k, gap)) == view.share(gap - spacing)
}

// Writes the near and the far weight of each tap, line by line, as `rounded` makes them.
inline fn Kernel.weigh<W: Plain>(
  self,
  gaps: [Gap; vector_taps],
  edit weights: [W],
  rounded: fn(FineWeight) -> W,
) {
  require weights.size == 2 * vector_taps
  claim every tap in 0..vector_taps {
    k = lane_of(tap)
    identical(weights[2 * tap], rounded(@near(k, gaps[k])))
      and identical(weights[2 * tap + 1], rounded(@far(k, gaps[k])))
  }

  var near = [rounded(0); vector_taps], far = copy near
  for k in 0..vector_taps {
    near[k] = rounded(fine_weight(@reaches[k].saturating_sub(u16(gaps[k])), @gains[k]))
    far[k] = rounded(fine_weight(u16(gaps[k]).saturating_sub(@slacks[k]), @gains[k]))
  }

  for half in 0..2 {
    for k in 0..vector_taps {
      from = widened(k / 2, half)
      weights[half * vector_taps + k] = if k % 2 == 0 { near[from] } else { far[from] }
    }
  }
}

// The weight of a ray that's this far within reach, rounded down to a 32nd.
inline fn fine_weight(overlap: Reach, gain: FineGain) -> FineWeight {
  i16((u32(overlap) * u32(gain)) >> 16)
}

// These two round it as `View.weight_at` does. The second goes on counting in 32nds.
inline fn whole_weight(fine: FineWeight) -> VectorWeight {
  i16((i32(fine) * (1 << (15 - fine_bits)) + (1 << 14)) >> 15)
}

inline fn whole_fine_weight(fine: FineWeight) -> FineWeight {
  claim result == fineness * whole_weight(fine)

  (fine + fineness / 2) & -fineness
}
