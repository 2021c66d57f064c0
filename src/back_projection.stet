// The pass from rays back to a slab. Each voxel gathers the rays that saw it.
part of passes

// The most views that one back-projection takes. A cell has a tap in each.
pub const max_views = taps_per_line

// What one ray hands back to its voxels, for each slice of a slab.
pub type Correction = [Short; lanes]
pub type Short = i32 where -32_768 <= it <= 32_767

// A cell between two rays needs their corrections slice by slice for its front, and then those of
// the two opposite rays for its back.
const side_size = 2 * lanes
const pair_size = 2 * side_size

// What a cell needs after each ray of a few views. It's one flat list, so that a tap can hold an
// index that the processor needn't scale.
pub type Corrections { size: Extent, pairs: List<i16> }
  where pairs.size == max_views * detector_count(size) * pair_size

pub fn Corrections.new(size: Extent) -> Corrections {
  Corrections { size, pairs: List.filled(max_views * detector_count(size) * pair_size, i16(0)) }
}

// Asks for the correction of each of a view's rays that comes near a cell. `number` is the view's
// place in its subset.
pub inline fn Corrections.set(
  edit self,
  number: Int,
  view: View,
  correction: fn(Int) -> Correction,
) {
  detectors = detector_count(@size)
  edit pairs = @pairs.chunk(number, detectors * pair_size)
  last = detectors / 2 + @size / 2 * (view.cos.abs() + view.sin.abs()) / one + 1
  var near = correction(opposite(@size, last))
  for detector in opposite(@size, last)..last {
    far = correction(detector + 1)
    interleave(near, far, edit pairs.chunk(2 * detector, side_size))
    interleave(far, near, edit pairs.chunk(2 * opposite(@size, detector + 1) + 1, side_size))
    near = far
  }
}

inline fn interleave(even: Correction, odd: Correction, edit side: [i16]) {
  require side.size == side_size

  for k in 0..side_size {
    side[k] = if k % 2 == 0 { i16(even[k / 2]) } else { i16(odd[k / 2]) }
  }
}

// A place along the detectors of all of a subset's views, laid end to end.
type Position = i32 where -(1 << 27) <= it <= 1 << 27
type Shift = i32 where -one <= it <= one

// A few views that are back-projected together. The taps of any that are missing have no weight.
// `origins` has the positions of the taps of a column from (0, 0) down, line by line, and
// `gap_steps` has what the next column adds to each one's gap.
pub type Subset {
  pub readonly views: List<View>,
  kernel: Kernel = Kernel {},
  origins: [Position; vector_taps] = [0; vector_taps],
  cosines: [Shift; vector_taps] = [0; vector_taps],
  sines: [Shift; vector_taps] = [0; vector_taps],
  gap_steps: [Gap; vector_taps] = [0; vector_taps],
} where 1 <= views.size <= max_views

pub fn Subset.new(views: [View]) -> Subset {
  var subset = Subset { views }
  for number, view in views {
    subset.kernel.set(number, view, one)
    for line in 0..vector_lines {
      tap = line * max_views + number
      position = view.position(view.size / 2, view.size / 2 + line)
      subset.origins[tap] = i32(position + number * detector_count(view.size) * one)
      subset.gap_steps[tap] = i16(view.cos.floor_mod(one))
      (subset.cosines[tap], subset.sines[tap]) = (i32(view.cos), i32(view.sin))
    }
  }

  subset
}

// The taps of one column of a strip, line by line. `pairs` has where each tap's corrections start.
data Column { pairs: [i32; vector_taps], weights: [FineWeight; 2 * vector_taps] }

// Tracing this many columns before they're used saves waiting for each one's weights.
const columns_per_run = 33

// Lists the taps of a run of columns, from the cell at (x, y) down and to the right.
inline fn trace_columns(edit run: [Column], subset: Subset, x: Int, y: Int) {
  require -2048 <= x <= 2048, -2048 <= y <= 2048, run.size <= columns_per_run

  var positions = [i32(0); vector_taps], gaps: [Gap; vector_taps] = [0; vector_taps]
  for k in 0..vector_taps {
    positions[k] = subset.origins[k] + subset.cosines[k] * i32(x) + subset.sines[k] * i32(y)
  }

  for k in 0..vector_taps {
    gaps[k] = i16(positions[line_of(k) * max_views + k % max_views] & (one - 1))
  }

  for at in 0..run.size {
    // This removes an overflow guard.
    invariant every k in 0..vector_taps {
      -(1 << 28) - at * one <= positions[k] <= (1 << 28) + at * one
    }

    edit column = run[at]
    for k in 0..vector_taps {
      column.pairs[k] = (positions[k] >> fraction_bits) * pair_size
    }

    subset.kernel.weigh(gaps, edit column.weights, whole_fine_weight)
    for k in 0..vector_taps { positions[k] += subset.cosines[k] }
    for k in 0..vector_taps { gaps[k] = (gaps[k] + subset.gap_steps[k]) & (one - 1) }
  }
}

type Base = i32 where 0 <= it <= 32_768

// Sums, for each cell of a tile, the corrections of the rays that saw it, starting from `base`.
// The weights count in 32nds. `finish` gets the cell's place, the sums of its front and its back,
// and the cell.
//
// It goes along a strip of rows a column at a time, so that it needs only a few rays at once.
pub inline fn back_project(
  edit tile: Tile,
  subset: Subset,
  corrections: Corrections,
  base: Base,
  finish: fn(Int, Int, [Sums; 2], edit Cell),
) {
  (left, top, width, height, stride) = (tile.left, tile.top, tile.width, tile.height, tile.stride())
  pairs = corrections.pairs[..]
  var columns = [Column { pairs: [0; vector_taps], weights: [0; 2 * vector_taps] }; columns_per_run]
  for row in 0..height by vector_lines {
    y = top + row
    for first in 0..width by columns_per_run {
      edit run = columns[..min(columns_per_run, width - first)]
      trace_columns(edit run, subset, left + first, y)

      first_cell = tile.index(first, row)
      edit cells = tile.cells[first_cell..]
      for at, column in run {
        for line in 0..min(vector_lines, height - row) {
          sums = gather_rays(pairs, column, line, base)
          finish(left + first + at, y + line, sums, edit cells[line * stride + at])
        }
      }
    }
  }
}

inline fn gather_rays(pairs: [i16], column: Column, line: Int, base: Base) -> [Sums; 2] {
  var front = [i32(base); lanes], back = [i32(base); lanes]
  for number in 0..max_views {
    tap = line * max_views + number
    at = Int(column.pairs[tap])

    // This takes one comparison, where the slice's own guard would take three.
    if u64.wrap(at) > u64(pairs.size - pair_size) { panic("every cell has a ray on each side") }
    pair = pairs[at..at + pair_size]
    (near_weight, far_weight) = (i32(column.weights[2 * tap]), i32(column.weights[2 * tap + 1]))
    for k in 0..lanes {
      front[k] += i32(pair[2 * k]) * near_weight + i32(pair[2 * k + 1]) * far_weight
    }

    for k in 0..lanes {
      back[k] += i32(pair[side_size + 2 * k]) * near_weight
        + i32(pair[side_size + 2 * k + 1]) * far_weight
    }
  }

  [front, back]
}
