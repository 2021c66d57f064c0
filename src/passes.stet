// The passes between a volume and its projections. They're gathers: a thread only writes the sums
// of its own rays or voxels. Weights are worked out as they're needed, and never kept.
part taps, projection

import ./geometry {
  Component, Extent, View, Weight, detector_count, max_extent, max_weight, one, opposite,
}
import ./slab { Cell, Side, Slab, Tile, border, lane, max_width }
import ./volume { Block, Volume, depth, lanes, max_density }

// One sum of weighted values for each slice of a block.
pub type Sums = [i32; lanes]

// What one ray hands back to its voxels, for each slice of a block.
pub type Corrections = [i16; lanes]

// The most views that one back-projection takes. Their weights all stay in registers.
pub const max_views = 4

// Two neighboring voxels or rays that go into a sum, as the indexes of their first blocks.
data Tap { near: u32, far: u32, near_weight: Weight, far_weight: Weight }

// Neighboring rays read the same voxels, so it pays to give them to one thread.
const rays_per_chunk = 8

// Sums the voxels along each ray of each view. Rays are numbered by view and then by detector.
// `finish` gets a ray's number and its sums, and the part of `out` that belongs to that ray.
pub fn project<T>(
  volume: Volume,
  views: [View],
  edit out: [T],
  finish: pure fn(Int, [Sums], edit [T]),
) {
  require views.all(view => view.size == volume.size)
  require out.size == views.size * detector_count(volume.size) * depth(volume.slices)

  blocks = depth(volume.slices)
  detectors = detector_count(volume.size)
  out.parallel_chunks(rays_per_chunk * blocks, (start, edit chunk) => {
    var taps = List<Tap>(), sums = List.filled(blocks, [i32(0); lanes])
    for k in 0..chunk.size / blocks {
      ray = start / blocks + k
      trace_ray(views[ray / detectors], ray % detectors, blocks, edit taps)
      sum_voxels(volume.blocks, taps, edit sums)
      finish(ray, sums, edit chunk[k * blocks..(k + 1) * blocks])
    }
  })
}

// Lists the voxels that a ray passes. It takes them by rows or by columns, whichever it crosses
// more steeply, so that only two in each line can have any weight.
fn trace_ray(view: View, detector: Int, blocks: Int, edit taps: List<Tap>) {
  (size, reach) = (view.size, view.reach)
  (slant, voxel_stride, line_stride) = if view.cos == reach {
    (view.sin, blocks, size * blocks)
  } else {
    (view.cos, size * blocks, blocks)
  }

  // The ray passes `gap` beyond the center of voxel `near` of the current line.
  first_gap = detector * one - view.position(0, 0)
  var near = first_gap.floor_div(reach), gap = first_gap.floor_mod(reach)
  taps.clear()
  for line in 0..size {
    if -1 <= near < size {
      // At an edge one of the two is missing, so the other stands in for it, with no weight.
      taps.push(Tap {
        near: u32(line * line_stride + max(near, 0) * voxel_stride),
        far: u32(line * line_stride + min(near + 1, size - 1) * voxel_stride),
        near_weight: if near >= 0 { view.weight_at(gap) } else { 0 },
        far_weight: if near + 1 < size { view.weight_at(reach - gap) } else { 0 },
      })
    }

    gap -= slant
    carry = Int(gap >= reach) - Int(gap < 0)
    near += carry
    gap -= carry * reach
  }
}

simd fn sum_voxels(voxels: [Block], taps: [Tap], edit sums: [Sums]) {
  require taps.size <= max_extent

  for block in 0..sums.size {
    var total = [i32(0); lanes]
    for done, tap in taps {
      // This removes the overflow guard, which would halve the speed.
      invariant every k in 0..lanes { 0 <= total[k] <= done * 2 * max_weight * max_density }

      near = voxels[tap.near + block]
      far = voxels[tap.far + block]
      for k in 0..lanes {
        total[k] += i32(near[k]) * i32(tap.near_weight) + i32(far[k]) * i32(tap.far_weight)
      }
    }

    sums[block] = total
  }
}

// Sums, for each voxel, the corrections of the rays that saw it. They're in the order of `project`.
// `finish` gets the sums of one row of voxels, and the part of `out` that belongs to that row.
pub fn back_project<T>(
  corrections: [Corrections],
  views: [View],
  blocks: Int,
  edit out: [T],
  finish: pure fn([Sums], edit [T]),
) {
  require 1 <= views.size <= max_views, views.all(view => view.size == views[0].size)
  require corrections.size == views.size * detector_count(views[0].size) * blocks
  require out.size == views[0].size * views[0].size * blocks

  row_size = views[0].size * blocks
  out.parallel_chunks(row_size, (start, edit row) => {
    var sums = List.filled(row_size, [i32(0); lanes])
    sum_rays(corrections, views, start / row_size, blocks, edit sums)
    finish(sums, edit row)
  })
}

// In each view, only the two rays on either side of a voxel's center can have any weight.
simd fn sum_rays(
  corrections: [Corrections],
  views: [View],
  y: Int,
  blocks: Int,
  edit sums: [Sums],
) {
  require 1 <= views.size <= max_views

  size = views[0].size
  var positions = [0; max_views]
  for index, view in views {
    positions[index] = view.position(0, y) + index * detector_count(size) * one
  }

  // The taps of any views that are missing keep their weights of zero.
  var taps = [Tap { near: 0, far: 0, near_weight: 0, far_weight: 0 }; max_views]
  for x in 0..size {
    for index, view in views {
      position = u32(positions[index])
      (ray, gap) = (position / one, position % one)
      taps[index] = Tap {
        near: u32(ray * blocks),
        far: u32((ray + 1) * blocks),
        near_weight: view.weight_at(gap),
        far_weight: view.weight_at(one - gap),
      }

      positions[index] += view.cos
    }

    for block in 0..blocks {
      var total = [i32(0); lanes]
      for index in 0..max_views {
        tap = taps[index]
        near = corrections[tap.near + block]
        far = corrections[tap.far + block]
        for k in 0..lanes {
          total[k] += i32(near[k]) * i32(tap.near_weight) + i32(far[k]) * i32(tap.far_weight)
        }
      }

      sums[x * blocks + block] = total
    }
  }
}

// Sums a slab's voxels along each ray of each view. The views take turns on each tile.
pub fn project_slab(slab: Slab, beams: [Beam]) -> List<Shadow> {
  var shadows = List.filled(beams.size, Shadow(slab.size))
  for tile in slab.tiles {
    for index, beam in beams { shadows[index].add(tile, beam) }
  }

  shadows
}
