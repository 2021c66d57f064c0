// The passes between a volume and its projections. They're gathers: a thread only writes the sums
// of its own rays or voxels. Weights are worked out as they're needed, and never kept.
import ./geometry { View, Weight, detector_count, max_weight, one }
import ./volume { Block, Volume, depth, lanes, max_density }

// One sum of weighted values for each slice of a block.
pub type Sums = [i32; lanes]

// The two neighbors that a sum takes from one line of voxels, as the indexes of their first blocks.
data Tap { near: u32, far: u32, near_weight: Weight, far_weight: Weight }

// Neighboring rays read the same voxels, so it pays to give them to one thread.
const rays_per_chunk = 8

// Sums the voxels along each ray of each view. Rays are numbered by view and then by detector.
// `finish` gets a ray's number and its sums, and the part of `out` that belongs to that ray.
pub fn project<T>(
  volume: Volume,
  views: [View],
  edit out: [T],
  finish: pure fn(Int, [Sums], edit [T]),
) {
  require views.all(view => view.size == volume.size)
  require out.size == views.size * detector_count(volume.size) * depth(volume.slices)

  blocks = depth(volume.slices)
  detectors = detector_count(volume.size)
  out.parallel_chunks(rays_per_chunk * blocks, (start, edit chunk) => {
    var taps = List<Tap>(), sums = List.filled(blocks, [i32(0); lanes])
    for k in 0..chunk.size / blocks {
      ray = start / blocks + k
      trace_ray(views[ray / detectors], ray % detectors, blocks, edit taps)
      sum_voxels(volume.blocks, taps, edit sums)
      finish(ray, sums, edit chunk[k * blocks..(k + 1) * blocks])
    }
  })
}

// Lists the voxels that a ray passes. It takes them by rows or by columns, whichever it crosses
// more steeply, so that only two in each line can have any weight.
fn trace_ray(view: View, detector: Int, blocks: Int, edit taps: List<Tap>) {
  (size, reach) = (view.size, view.reach)
  (slant, voxel_stride, line_stride) = if view.cos == reach {
    (view.sin, blocks, size * blocks)
  } else {
    (view.cos, size * blocks, blocks)
  }

  // The ray passes `gap` beyond the center of voxel `near` of the current line.
  first_gap = detector * one - view.position(0, 0)
  var near = first_gap.floor_div(reach), gap = first_gap.floor_mod(reach)
  taps.clear()
  for line in 0..size {
    if -1 <= near < size {
      // At an edge one of the two is missing, so the other stands in for it, with no weight.
      taps.push(Tap {
        near: u32(line * line_stride + max(near, 0) * voxel_stride),
        far: u32(line * line_stride + min(near + 1, size - 1) * voxel_stride),
        near_weight: if near >= 0 { view.weight_at(gap) } else { 0 },
        far_weight: if near + 1 < size { view.weight_at(reach - gap) } else { 0 },
      })
    }

    gap -= slant
    carry = Int(gap >= reach) - Int(gap < 0)
    near += carry
    gap -= carry * reach
  }
}

simd fn sum_voxels(voxels: [Block], taps: [Tap], edit sums: [Sums]) {
  require taps.size <= 1024

  for block in 0..sums.size {
    var total = [i32(0); lanes]
    for done, tap in taps {
      // This removes the overflow guard, which would halve the speed.
      invariant every k in 0..lanes { 0 <= total[k] <= done * 2 * max_weight * max_density }

      near = voxels[tap.near + block]
      far = voxels[tap.far + block]
      for k in 0..lanes {
        total[k] += i32(near[k]) * i32(tap.near_weight) + i32(far[k]) * i32(tap.far_weight)
      }
    }

    sums[block] = total
  }
}
