// The pass from rays back to a slab. Each voxel gathers the rays that saw it.
part of passes

// The most views that one back-projection takes. A cell has a tap in each.
pub const max_views = taps_per_line

// What one ray hands back to its voxels, for each slice of a slab.
pub type Correction = [i16; lanes]

// The corrections of a ray and of the next, slice by slice, as the front of a cell between them
// needs them. Its back is between the two opposite rays.
data Between { front: [i16; 2 * lanes], back: [i16; 2 * lanes] }

// The corrections of all the rays of a few views.
pub type Corrections { size: Extent, pairs: List<Between> }
  where pairs.size == max_views * detector_count(size)

pub fn Corrections.new(size: Extent) -> Corrections {
  nothing = Between { front: [0; 2 * lanes], back: [0; 2 * lanes] }
  Corrections { size, pairs: List.filled(max_views * detector_count(size), nothing) }
}

// Asks for the correction of each of a view's rays that comes near a cell. `number` is the view's
// place in its subset.
pub inline fn Corrections.set(
  edit self,
  number: Int,
  view: View,
  correction: fn(Int) -> Correction,
) {
  detectors = detector_count(@size)
  edit pairs = @pairs[number * detectors..(number + 1) * detectors]
  last = detectors / 2 + @size / 2 * (view.cos.abs() + view.sin.abs()) / one + 1
  var near = correction(opposite(@size, last))
  for detector in opposite(@size, last)..last {
    far = correction(detector + 1)
    pairs[detector].front = interleaved(near, far)
    pairs[opposite(@size, detector + 1)].back = interleaved(far, near)
    near = far
  }
}

inline fn interleaved(even: Correction, odd: Correction) -> [i16; 2 * lanes] {
  var row = [i16(0); 2 * lanes]
  for k in 0..2 * lanes {
    row[k] = if k % 2 == 0 { even[k / 2] } else { odd[k / 2] }
  }

  row
}

// A few views that are back-projected together. The taps of any that are missing have no weight.
type Shift = i32 where -one <= it <= one

pub type Subset { pub readonly views: List<View>, kernel: Kernel, cosines: [Shift; lanes] }
  where 1 <= views.size <= max_views

pub fn Subset.new(take views: List<View>) -> Subset {
  var kernel = Kernel {}, cosines: [Shift; lanes] = [0; lanes]
  for number, view in views {
    kernel.set(number, view, one)
    for k in number..lanes by max_views { cosines[k] = i32(view.cos) }
  }

  Subset { views, kernel, cosines }
}

// Where some cells fall along the detectors of all of a subset's views, laid end to end.
const max_position = 1 << 27
type Position = i32 where -max_position <= it <= max_position

// The positions of half of a vector's taps, for the cells of one column from (x, y) down.
inline fn Subset.positions(self, x: Int, y: Int) -> [Position; lanes] {
  var positions: [Position; lanes] = [0; lanes]
  for number, view in @views {
    first =
      view.position(view.size / 2 + x, view.size / 2 + y) + number * detector_count(view.size) * one
    for line in 0..lanes / max_views {
      positions[line * max_views + number] = i32(first + line * view.sin)
    }
  }

  positions
}

// Sums, for each cell of a tile, the corrections of the rays that saw it, starting from `base`.
// `finish` gets the cell's place, the sums of its front and its back, and the cell.
//
// It goes along a strip of rows a column at a time, so that it needs only a few rays at once.
pub inline fn back_project(
  edit tile: Tile,
  subset: Subset,
  corrections: Corrections,
  base: i16,
  finish: fn(Int, Int, [Sums; 2], edit Cell),
) {
  (left, top, width, height, stride) = (tile.left, tile.top, tile.width, tile.height, tile.stride())
  (kernel, cosines, pairs) = (subset.kernel, subset.cosines, corrections.pairs[..])
  var rays = [i32(0); vector_taps], weights: [VectorWeight; 2 * vector_taps] = [0; 2 * vector_taps]
  for first_row in 0..height by vector_lines {
    y = top + first_row
    starts = [subset.positions(left, y), subset.positions(left, y + vector_lines / 2)]
    first_cell = tile.index(0, first_row)
    edit cells = tile.cells[first_cell..]
    var shifts = [i32(0); lanes]
    for column in 0..width {
      invariant every k in 0..lanes { -column * one <= shifts[k] <= column * one }

      for half in 0..2 {
        for k in 0..lanes {
          rays[half * lanes + k] = (starts[half][k] + shifts[k]) >> fraction_bits
        }
      }

      var gaps: [Gap; vector_taps] = [0; vector_taps]
      for k in 0..vector_taps {
        tap = line_of(k) * max_views + k % max_views
        gaps[k] = i16((starts[tap / lanes][tap % lanes] + shifts[tap % lanes]) & (one - 1))
      }

      kernel.weigh(gaps, edit weights)
      for k in 0..lanes { shifts[k] += cosines[k] }

      for line in 0..min(vector_lines, height - first_row) {
        sums = gather_rays(pairs, rays, weights, line, base)
        finish(left + column, y + line, sums, edit cells[line * stride + column])
      }
    }
  }
}

inline fn gather_rays(
  pairs: [Between],
  rays: [i32; vector_taps],
  weights: [VectorWeight; 2 * vector_taps],
  line: Int,
  base: i16,
) -> [Sums; 2] {
  var front = [i32(base); lanes], back = [i32(base); lanes]
  for number in 0..max_views {
    invariant every k in 0..lanes { is_below(front[k], number) and is_below(back[k], number) }

    tap = line * max_views + number
    pair = pairs[rays[tap]]
    (near_weight, far_weight) = (i32(weights[2 * tap]), i32(weights[2 * tap + 1]))
    for k in 0..lanes {
      front[k] += i32(pair.front[2 * k]) * near_weight + i32(pair.front[2 * k + 1]) * far_weight
    }

    for k in 0..lanes {
      back[k] += i32(pair.back[2 * k]) * near_weight + i32(pair.back[2 * k + 1]) * far_weight
    }
  }

  [front, back]
}

spec fn is_below(sum: i32, views: Int) -> Bool {
  -(views * 2 * max_vector_weight + 1) * 32_768
    <= sum
    <= (views * 2 * max_vector_weight + 1) * 32_768
}
