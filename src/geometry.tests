test "the views cover half a turn in equal steps" {
  directions = all_views(8, 4).map(view => (view.cos, view.sin))
  expect directions == [(11_585, -11_585), (one, 0), (11_585, 11_585), (0, one)]
}

test "a ray along the grid crosses its own voxels and no others" {
  view = View(8, 1, 4)
  for x in 0..8 {
    for detector in 0..detector_count(8) {
      expect view.weight(x, 5, detector) == if detector == x + 4 { 128 } else { 0 }
    }
  }
}

test "the weights of the central ray add up to its length" (angle: u8) {
  view = View(20, angle, 256)
  var total = 0
  for y in 0..20 {
    for x in 0..20 { total += view.weight(x, y, detector_count(20) / 2) }
  }

  radians = pi * (F64(angle) / 256.0 - 0.25)
  length = 20.0 / max(radians.cos().abs(), radians.sin().abs())

  // The axis is half a voxel off the center, so a diagonal ray can leave one line early.
  expect length - 1.5 <= F64(total) / 128.0 <= length + 0.1
}

test "every corner falls between two detectors" (size: Extent, angles: Extent) {
  for view in all_views(size, angles) {
    for (x, y) in [(0, 0), (0, size - 1), (size - 1, 0), (size - 1, size - 1)] {
      expect 0 <= view.position(x, y) < (detector_count(size) - 1) * one
      expect view.weight_at(0) >= unit_weight
    }
  }
}

// `--every` rests on this, and rounding could have broken it.
test "every Nth view of any scan is exactly that of a scan with fewer angles" {
  for angles in 1..=max_extent {
    views = all_views(8, angles)
    for interval in 2..=angles {
      if angles % interval != 0 { continue }
      expect all_views(8, angles / interval) == views.chunks(interval).map(run => run[0])
    }
  }
}
