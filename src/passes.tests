import random
import ./geometry { all_views }
import ./volume { Volume, depth }

type SmallSize = Int where 1 <= it <= 9
type FewSlices = Int where 1 <= it <= 35
type FewAngles = Int where 1 <= it <= 12

// A wider slice has too many entries to visit, so only a voxel's six nearest rays are tried there.
// `a_voxel_meets_two_rays` proves that the rest have no weight.
const max_size_in_full = 258

fn rays_to_try(view: View, x: Int, y: Int) -> (Int, Int) {
  (near, count) = (view.position(x, y) / one, detector_count(view.size))
  if view.size <= max_size_in_full { (0, count) } else { (near - 2, near + 4) }
}

// Visits the entries of the projection matrix, one at a time.
fn each_weight(size: Int, views: [View], visit: fn(Int, Int, Int, Int)) {
  for y in 0..size {
    for x in 0..size {
      for index, view in views {
        (first, end) = rays_to_try(view, x, y)
        for detector in first..end {
          weight = view.weight(x, y, detector)
          if weight != 0 { visit(x, y, index * detector_count(size) + detector, weight) }
        }
      }
    }
  }
}

// The sums by ray and then by slice. Unlike the real pass, this scatters each voxel to its rays.
fn slow_project(volume: Volume, views: [View]) -> List<Int> {
  var sums = List.filled(views.size * detector_count(volume.size) * volume.slices, 0)
  each_weight(volume.size, views, (x, y, ray, weight) => {
    for z in 0..volume.slices { sums[ray * volume.slices + z] += weight * volume.at(x, y, z) }
  })

  sums
}

fn without_padding(sums: [Sums], slices: Int) -> List<Int> {
  sums.chunks(depth(slices)).list().flat_map(column => {
    List.filled_by(slices, z => Int(column[z / lanes][z % lanes]))
  })
}

fn fast_project(volume: Volume, views: [View]) -> List<Int> {
  beams = views.map(view => Beam(view))
  slabs = List.filled_by(depth(volume.slices), number => {
    project(Slab.of(volume.size, volume.slab_slices(number)), beams)
  })

  var sums = List<Sums>()
  for index in 0..views.size {
    for detector in 0..detector_count(volume.size) {
      for shadows in slabs { sums.push(shadows[index].at(detector)) }
    }
  }

  without_padding(sums, volume.slices)
}

fn random_volume(size: Int, slices: Int, seed: u32) -> Volume {
  Volume.filled_by(size, slices, (x, y, z) => {
    var rng = random.stream(seed, (z * size + y) * size + x)
    i16(rng.between(0, max_density))
  })
}

test "projecting agrees with the slow version" (
  size: SmallSize,
  slices: FewSlices,
  angles: FewAngles,
  seed: u32,
) {
  volume = random_volume(size, slices, seed)
  views = all_views(size, angles)
  expect fast_project(volume, views) == slow_project(volume, views)
}

test "projecting agrees with the slow version at each of the finest angles" {
  volume = random_volume(4, 1, 1)
  views = all_views(4, 1024)
  expect fast_project(volume, views) == slow_project(volume, views)
}

test "projecting a slice of the usual size agrees with the slow version" {
  volume = random_volume(128, 1, 1)
  views = [View(128, 7, 100), View(128, 88, 100)]
  expect fast_project(volume, views) == slow_project(volume, views)
}

test "projecting a slice of several tiles agrees with the slow version" {
  volume = random_volume(258, 1, 1)
  views = [View(258, each(7, 88), 100)]
  expect fast_project(volume, views) == slow_project(volume, views)
}

// Along both diagonals and both axes, a ray can run down a seam or through a corner of four tiles.
// The finest angles beside those cross a seam as slowly as any can.
fn seam_views(size: Int, beside: Int) -> List<View> {
  [0, 256, 512, 768].map(angle => View(size, (angle + beside).floor_mod(1024), 1024))
}

// 129 fills one tile's width, 131 has two tiles side by side, 257 fills two, and 259 has six.
test "projecting agrees with the slow version at the seams between tiles" {
  set_time_limit(120s)
  size = each(129, 131, 257, 259)
  (volume, views) = (random_volume(size, 2, 1), seam_views(size, each(-1, 0, 1)))
  expect fast_project(volume, views) == slow_project(volume, views)
}

// The narrowest odd slice that has a tile with neighbors on every side.
const surrounding_size = 517

expect Slab.empty(surrounding_size).tiles.any(tile => {
  radius = surrounding_size / 2
  (tile.left > -radius and tile.left + tile.width <= radius)
    and (tile.top > 0 and tile.top + tile.height <= radius)
})

test "projecting agrees with the slow version where a tile has neighbors on every side" {
  set_time_limit(120s)
  volume = random_volume(surrounding_size, 1, 1)
  views = seam_views(surrounding_size, each(0, 77))
  expect fast_project(volume, views) == slow_project(volume, views)
}

test "the longest ray through the densest volume doesn't overflow" {
  var volume = Volume.empty(1024, 1)
  volume.densities.fill(max_density)
  longest = fast_project(volume, [View(1024, 0, 4)]).max()
  expect longest == 1024 * 181 * max_density
}

// The sums by voxel and then by slice, in 32nds. Unlike the real pass, this scatters each ray to
// its voxels.
fn slow_back_project(corrections: [Correction], views: [View], slices: Int) -> List<Int> {
  size = views[0].size
  var sums = List.filled(size * size * slices, 0)
  each_weight(size, views, (x, y, ray, weight) => {
    for z in 0..slices {
      correction = corrections[ray * depth(slices) + z / lanes][z % lanes]
      sums[(y * size + x) * slices + z] += fineness * weight * correction
    }
  })

  sums
}

fn fast_back_project(corrections: [Correction], views: [View], slices: Int) -> List<Int> {
  (size, slabs) = (views[0].size, depth(slices))
  var out = List.filled(size * size * slabs, [i32(0); lanes])
  for number in 0..slabs {
    var paired = Corrections(size)
    for index, view in views {
      paired.set(
        index,
        view,
        ray => corrections[(index * detector_count(size) + ray) * slabs + number],
      )
    }

    var empty = Slab.empty(size)
    for edit tile in empty.tiles {
      back_project(edit tile, Subset(views), paired, 0, (x, y, sums, edit _cell) => {
        for side, sign in [1, -1] {
          (column, row) = (size / 2 + sign * x, size / 2 + sign * y)
          if column < size and row < size {
            out[(row * size + column) * slabs + number] = sums[side]
          }
        }
      })
    }
  }

  without_padding(out, slices)
}

fn random_corrections(views: [View], slices: Int, seed: u32) -> List<Correction> {
  var rng = random.new(seed)
  List.filled_by(views.size * detector_count(views[0].size) * depth(slices), _ => {
    var block: Correction = [0; lanes]
    for edit value in block { value = i32(rng.between(-32_768, 32_767)) }
    block
  })
}

test "back-projecting agrees with the slow version" (
  size: SmallSize,
  slices: FewSlices,
  angles: FewAngles,
  seed: u32,
) {
  for views in all_views(size, angles).chunks(max_views) {
    corrections = random_corrections(views, slices, seed)
    expect fast_back_project(corrections, views, slices)
      == slow_back_project(corrections, views, slices)
  }
}

test "back-projecting agrees with the slow version at each of the finest angles" {
  for views in all_views(4, 1024).chunks(max_views) {
    corrections = random_corrections(views, 1, 1)
    expect fast_back_project(corrections, views, 1) == slow_back_project(corrections, views, 1)
  }
}

test "back-projecting a slice of the usual size agrees with the slow version" {
  views = [View(128, 7, 100), View(128, 88, 100)]
  corrections = random_corrections(views, 1, 1)
  expect fast_back_project(corrections, views, 1) == slow_back_project(corrections, views, 1)
}

test "back-projecting a slice of several tiles agrees with the slow version" {
  views = [View(258, each(7, 88), 100)]
  corrections = random_corrections(views, 1, 1)
  expect fast_back_project(corrections, views, 1) == slow_back_project(corrections, views, 1)
}

test "back-projecting agrees with the slow version at the seams between tiles" {
  set_time_limit(120s)
  views = seam_views(each(129, 131, 257, 259), each(-1, 0, 1))
  corrections = random_corrections(views, 2, 1)
  expect fast_back_project(corrections, views, 2) == slow_back_project(corrections, views, 2)
}

test "back-projecting agrees with the slow version where a tile has neighbors on every side" {
  set_time_limit(120s)
  views = seam_views(surrounding_size, each(0, 77))
  corrections = random_corrections(views, 1, 1)
  expect fast_back_project(corrections, views, 1) == slow_back_project(corrections, views, 1)
}

test "the largest corrections don't overflow" {
  views = List.filled(max_views, View(3, 0, 4))
  largest: Short = each(-32_768, 32_767)
  corrections = List<Correction>.filled(max_views * detector_count(3), [largest; lanes])
  expect fast_back_project(corrections, views, 1) == slow_back_project(corrections, views, 1)
}
