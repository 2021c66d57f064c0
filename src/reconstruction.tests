import ./scanner

// A disc of papyrus, which has a denser spot in a different place in each slice.
fn spotted_disc() -> Volume {
  Volume.filled_by(16, 3, (x, y, z) => {
    if (x - 8).pow(2) + (y - 8).pow(2) > 36 { return 0 }
    if x / 2 == 3 + z and y / 2 == 4 { 2240 } else { 2000 }
  })
}

fn largest_error(estimate: Volume, truth: Volume) -> Int {
  var largest = 0
  for at, block in estimate.blocks {
    for k in 0..lanes {
      largest = max(largest, (Int(block[k]) - truth.blocks[at][k]).abs())
    }
  }

  largest
}

test "more rounds bring the estimate closer, until ink stands out" {
  truth = spotted_disc()
  measured = scanner.scan(truth, 30, Int.max_value(), 1)
  errors = [1, 10, 100].map(rounds => largest_error(reconstruct(measured, rounds), truth))
  expect errors[0] > errors[1] > errors[2]
  expect errors[2] < (2240 - 2000) / 2  // Every voxel is on the right side of halfway.
}

test "a scan of nothing gives an empty volume" {
  empty = Volume.empty(9, 2)
  expect reconstruct(scanner.scan(empty, 5, Int.max_value(), 1), 3) == empty
}

test "a round uses each angle once" {
  for angles in 1..=1024 {
    steps = subsets(angles)
    expect steps.all(step => 1 <= step.size <= max_views)
    expect steps.flatten().sorted() == List.filled_by(angles, angle => angle)
  }
}

test "readings that no volume could explain drive the estimate to its limits" {
  size = each(1, 6)
  (reading, density) = each((i32.min_value(), 0), (i32.max_value(), max_density))
  readings = List.filled(5 * detector_count(size), [reading; lanes])
  estimate = reconstruct(Scan { size, slices: 1, angles: 5, readings }, 2)
  expect estimate.blocks.all(block => block[0] == density)
}
