// The pass from rays back to a slab. Each voxel gathers the rays that saw it.
part of passes

// The most views that one back-projection takes. A cell has a tap in each.
pub const max_views = taps_per_line

// What one ray hands back to its voxels, for each slice of a slab.
pub type Correction = [Short; lanes]
pub type Short = i32 where -32_768 <= it <= 32_767

// A cell between two rays needs their corrections slice by slice for its front, and then those of
// the two opposite rays for its back.
const side_size = 2 * lanes
const pair_size = 2 * side_size

// What a cell needs after each ray of a few views. It's one flat list, so that a tap can hold an
// index that the processor needn't scale.
pub type Corrections { size: Extent, pairs: List<i16> }
  where pairs.size == max_views * detector_count(size) * pair_size

pub fn Corrections.new(size: Extent) -> Corrections {
  Corrections { size, pairs: List.filled(max_views * detector_count(size) * pair_size, i16(0)) }
}

// The last ray that comes near a cell. The first is the one opposite it.
inline fn last_ray(view: View) -> Int {
  // Both rays of every cell are among them.
  claim every x in -(view.size / 2)..=view.size / 2 {
    every y in -(view.size / 2)..=view.size / 2 {
      opposite(view.size, result) <= view.center(x, y).floor_div(one) < result
    }
  }

  detector_count(view.size) / 2 + view.size / 2 * (view.cos.abs() + view.sin.abs()) / one + 1
}

// Asks for the correction of each of a view's rays that comes near a cell. `number` is the view's
// place in its subset.
pub inline fn Corrections.set(
  edit self,
  number: Int,
  view: View,
  correction: fn(Int) -> Correction,
) {
  require view.size == @size

  // The other views' corrections are left alone.
  claim @size == old @size and every at, value in @pairs {
    length = detector_count(@size) * pair_size
    number * length <= at < (number + 1) * length or value == (old @pairs)[at]
  }

  edit pairs = @pairs.chunk(number, detector_count(@size) * pair_size)
  last = last_ray(view)
  var near = correction(opposite(@size, last))
  spec first = opposite(@size, last)
  spec var given: List<Correction> = [near]
  for detector in opposite(@size, last)..last {
    invariant given.size == detector - first + 1 and near == given[detector - first]
    invariant every n in 0..given.size - 1 {
      has_pair(pairs, 2 * (first + n), given[n], given[n + 1])
    }

    invariant every n in 0..given.size - 1 {
      has_pair(pairs, 2 * (last - n) - 1, given[n + 1], given[n])
    }

    far = correction(detector + 1)
    spec given += [far]
    interleave(near, far, edit pairs.chunk(2 * detector, side_size))
    interleave(far, near, edit pairs.chunk(2 * opposite(@size, detector + 1) + 1, side_size))
    near = far
  }

  check_pairs(pairs, opposite(@size, last), last, proof_only(given))
}

// This states what `set` guarantees, and does nothing when it runs. A claim of `set` can't name the
// corrections that it was given along the way, so `set` has to prove these conditions at its call.
//
// `given` has the corrections of the rays from `first` to `last`. After each ray, a cell's front
// finds that ray's and the next one's, and its back finds those of their opposites.
inline fn check_pairs(pairs: [i16], first: Int, last: Int, given: ProofOnly<List<Correction>>) {
  proved require given.size == last - first + 1
  proved require every ray in first..last {
    has_pair(pairs, 2 * ray, given[ray - first], given[ray - first + 1])
      and has_pair(pairs, 2 * ray + 1, given[last - ray], given[last - ray - 1])
  }
}

spec fn has_pair(pairs: [i16], side: Int, near: Correction, far: Correction) -> Bool {
  0 <= side and (side + 1) * side_size <= pairs.size and every slice in 0..lanes {
    pairs[side * side_size + 2 * slice] == near[slice]
      and pairs[side * side_size + 2 * slice + 1] == far[slice]
  }
}

inline fn interleave(even: Correction, odd: Correction, edit side: [i16]) {
  require side.size == side_size
  claim has_pair(side, 0, even, odd)

  for k in 0..side_size {
    side[k] = if k % 2 == 0 { i16(even[k / 2]) } else { i16(odd[k / 2]) }
  }
}

// A place along the detectors of all of a subset's views, laid end to end.
type Position = i32 where -(1 << 27) <= it <= 1 << 27
type Shift = i32 where -one <= it <= one

// A few views that are back-projected together. The taps of any that are missing have no weight.
// `origins` has the positions of the taps of a column from (0, 0) down, line by line, and
// `gap_steps` has what the next column adds to each one's gap.
pub type Subset {
  pub readonly views: List<View>,
  kernel: Kernel,
  origins: [Position; vector_taps],
  cosines: [Shift; vector_taps],
  sines: [Shift; vector_taps],
  gap_steps: [Gap; vector_taps],
} where 1 <= views.size <= max_views
  claim every tap in 0..vector_taps {
    (line, number) = (tap / max_views, tap % max_views)
    if @views.get(number) is some(view) {
      @kernel.holds(tap, view, one)
        and @origins[tap] == view.center(0, line) + number * detector_count(view.size) * one
        and @cosines[tap] == view.cos
        and @sines[tap] == view.sin
    } else {
      @kernel.gains[tap] == 0
    }
  }
  claim every tap in 0..vector_taps {
    @gap_steps[lane_of(tap)] == Int(@cosines[tap]).floor_mod(one)
  }

pub fn Subset.new(views: [View]) -> Subset {
  require 1 <= views.size <= max_views
  claim result.views == views

  var kernel = Kernel {}
  for number, view in views {
    invariant every k in 0..vector_taps {
      if k % max_views < number {
        kernel.holds(k, views[k % max_views], one)
      } else {
        kernel.gains[k] == 0
      }
    }

    kernel.set(number, view, one)
  }

  var origins: [Position; vector_taps] = [0; vector_taps]
  var cosines: [Shift; vector_taps] = [0; vector_taps], sines = copy cosines
  var gap_steps: [Gap; vector_taps] = [0; vector_taps]
  for tap in 0..vector_taps {
    (line, number) = (tap / max_views, tap % max_views)
    if views.get(number) is some(view) {
      position = view.position(view.size / 2, view.size / 2 + line)
      origins[tap] = i32(position + number * detector_count(view.size) * one)
      gap_steps[tap] = i16(view.cos.floor_mod(one))
      (cosines[tap], sines[tap]) = (i32(view.cos), i32(view.sin))
    }
  }

  Subset { views, kernel, origins, cosines, sines, gap_steps }
}

// The taps of one column of a strip, line by line. `pairs` has where each tap's corrections start.
data Column { pairs: [i32; vector_taps], weights: [FineWeight; 2 * vector_taps] }

// Tracing this many columns before they're used saves waiting for each one's weights.
const columns_per_run = 33

// Lists the taps of a run of columns, from the cell at (x, y) down and to the right.
inline fn trace_columns(edit run: [Column], subset: Subset, x: Int, y: Int) {
  require -2048 <= x <= 2048, -2048 <= y <= 2048, run.size <= columns_per_run
  claim every at in 0..run.size { run[at].is_at(subset, x + at, y) }

  var positions = [i32(0); vector_taps], gaps: [Gap; vector_taps] = [0; vector_taps]
  for k in 0..vector_taps {
    positions[k] = subset.origins[k] + subset.cosines[k] * i32(x) + subset.sines[k] * i32(y)
  }

  for k in 0..vector_taps {
    gaps[k] = i16(positions[line_of(k) * max_views + k % max_views] & (one - 1))
  }

  for at in 0..run.size {
    // This removes an overflow guard.
    invariant every k in 0..vector_taps {
      -(1 << 28) - at * one <= positions[k] <= (1 << 28) + at * one
    }

    invariant every tap in 0..vector_taps { positions[tap] == subset.position(tap, x + at, y) }
    invariant every tap in 0..vector_taps {
      gaps[lane_of(tap)] == Int(positions[tap]).floor_mod(one)
    }

    invariant every done in 0..at { run[done].is_at(subset, x + done, y) }

    edit column = run[at]
    for k in 0..vector_taps {
      column.pairs[k] = (positions[k] >> fraction_bits) * pair_size
    }

    subset.kernel.weigh(gaps, edit column.weights, whole_fine_weight)
    for k in 0..vector_taps { positions[k] += subset.cosines[k] }
    for k in 0..vector_taps { gaps[k] = (gaps[k] + subset.gap_steps[k]) & (one - 1) }
  }
}

type Base = i32 where 0 <= it <= 32_768

// Sums, for each cell of a tile, the corrections of the rays that saw it, starting from `base`.
// The weights count in 32nds. `finish` gets the cell's place, the sums of its front and its back,
// and the cell.
//
// It goes along a strip of rows a column at a time, so that it needs only a few rays at once.
pub inline fn back_project(
  edit tile: Tile,
  subset: Subset,
  corrections: Corrections,
  base: Base,
  finish: fn(Int, Int, [Sums; 2], edit Cell),
) {
  claim if (old tile).has_air_border() { tile.has_air_border() }

  (left, top, width, height, stride) = (tile.left, tile.top, tile.width, tile.height, tile.stride())
  pairs = corrections.pairs[..]
  var columns = [Column { pairs: [0; vector_taps], weights: [0; 2 * vector_taps] }; columns_per_run]
  for row in 0..height by vector_lines {
    invariant if (old tile).has_air_border() { tile.has_air_border() }

    y = top + row
    for first in 0..width by columns_per_run {
      edit run = columns[..min(columns_per_run, width - first)]
      trace_columns(edit run, subset, left + first, y)

      first_cell = tile.index(first, row)
      edit cells = tile.cells[first_cell..]
      for at, column in run {
        for line in 0..min(vector_lines, height - row) {
          sums = gather_rays(pairs, column, line, base)
          prove every slot in 0..pair_size {
            column.total(pairs, line, slot, max_views)
              == fineness
                * back_projected(subset.views, pairs, left + first + at, y + line, slot, max_views)
          } by {
            taps_are_the_matrix(column, subset, pairs, left + first + at, y, line, slot, max_views)
          }

          hand_over(
            left + first + at,
            y + line,
            sums,
            edit cells[line * stride + at],
            subset,
            pairs,
            base,
            finish,
          )
        }
      }
    }
  }
}

// Every sum that leaves the pass is the matrix's, for the place that it's given with.
inline fn hand_over(
  x: Int,
  y: Int,
  sums: [Sums; 2],
  edit cell: Cell,
  subset: Subset,
  pairs: [i16],
  base: Base,
  finish: fn(Int, Int, [Sums; 2], edit Cell),
) {
  proved require every side in 0..2 {
    every slice in 0..lanes {
      sums[side][slice]
        == base
          + fineness * back_projected(
            subset.views,
            pairs,
            x,
            y,
            side * side_size + 2 * slice,
            max_views,
          )
    }
  }

  finish(x, y, sums, edit cell)
}

// What the first `count` views hand back to one voxel of cell (x, y), by the matrix's entries for
// the rays on either side of it. In each pair, that voxel's two corrections start at `slot`.
spec fn back_projected(views: [View], pairs: [i16], x: Int, y: Int, slot: Int, count: Int) -> Int {
  if count <= 0 { return 0 }
  earlier = back_projected(views, pairs, x, y, slot, count - 1)
  view = views.get(count - 1) else return earlier
  ray = view.center(x, y).floor_div(one)
  at = ((count - 1) * detector_count(view.size) + ray) * pair_size + slot
  earlier + weighted(pairs, at, view.entry(x, y, ray), view.entry(x, y, ray + 1))
}

spec fn weighted(pairs: [i16], at: Int, near_weight: Int, far_weight: Int) -> Int {
  if 0 <= at < pairs.size - 1 { pairs[at] * near_weight + pairs[at + 1] * far_weight } else { 0 }
}

inline fn gather_rays(pairs: [i16], column: Column, line: Int, base: Base) -> [Sums; 2] {
  claim every side in 0..2 {
    every slice in 0..lanes {
      result[side][slice]
        == base + column.total(pairs, line, side * side_size + 2 * slice, max_views)
    }
  }

  var front = [i32(base); lanes], back = [i32(base); lanes]
  for number in 0..max_views {
    invariant every k in 0..lanes { front[k] == base + column.total(pairs, line, 2 * k, number) }
    invariant every k in 0..lanes {
      back[k] == base + column.total(pairs, line, side_size + 2 * k, number)
    }

    tap = line * max_views + number
    at = Int(column.pairs[tap])

    // This takes one comparison, where the slice's own guard would take three.
    if u64.wrap(at) > u64(pairs.size - pair_size) { panic("every cell has a ray on each side") }
    pair = pairs[at..at + pair_size]
    (near_weight, far_weight) = (i32(column.weights[2 * tap]), i32(column.weights[2 * tap + 1]))
    for k in 0..lanes {
      front[k] += i32(pair[2 * k]) * near_weight + i32(pair[2 * k + 1]) * far_weight
    }

    for k in 0..lanes {
      back[k] += i32(pair[side_size + 2 * k]) * near_weight
        + i32(pair[side_size + 2 * k + 1]) * far_weight
    }
  }

  [front, back]
}
