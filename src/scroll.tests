fn total_density(volume: Volume, z: Int) -> Int {
  var total = 0
  for y in 0..volume.size {
    for x in 0..volume.size { total += volume.at(x, y, z) }
  }

  total
}

test "the smallest scroll has room for a line" (seed: u64) {
  expect Roll(64, layout.min_slices, seed).capacity() >= cells_per_line
}

test "a slice holds the whole sheet, and none of it touches the sides" {
  roll = Roll(64, 30, each(1, 2, 3))
  volume = roll.written([])
  expected = roll.length() * thickness * papyrus_density
  expect (F64(total_density(volume, 15)) / expected).is_near(1.0, 0.04)
  for z in 0..30 {
    for k in 0..64 {
      for (x, y) in [(0, k), (63, k), (k, 0), (k, 63)] { expect volume.at(x, y, z) == 0 }
    }
  }
}

test "ink is slightly denser than the sheet, and only where the line is" {
  roll = Roll(64, 30, 1)
  blank = roll.written([])
  inked = roll.written(['E', 'E', 'E'])
  for z in 0..30 {
    expect (total_density(inked, z) > total_density(blank, z)) == (8 <= z < 22)
    for y in 0..64 {
      for x in 0..64 {
        expect blank.at(x, y, z) <= inked.at(x, y, z) <= Int(blank.at(x, y, z)) * 112 / 100 + 2
      }
    }
  }
}

test "the seed chooses the scroll" {
  expect Roll(64, 30, 1).written([]) == Roll(64, 30, 1).written([])
  expect Roll(64, 30, 1).written([]) != Roll(64, 30, 2).written([])
}

test "a surface covers the right share of a voxel" {
  expect covered_share(0.25, 0.0) == 0.75
  expect covered_share(0.0, 1.0).is_near(0.5, 1e-9)
  expect covered_share(-0.5 / 2.0.sqrt(), tau / 8.0).is_near(0.125, 1e-9)
  expect covered_share(-0.8, 1.0) == 0.0
  expect covered_share(0.8, 1.0) == 1.0
}

fn plain_slice(roll: Roll, cells: [Letter], z: Int) -> List<Density> {
  tops = layout.line_tops(roll.slices)
  List.filled_by(roll.size * roll.size, at => {
    roll.density(cells, tops, at % roll.size, at / roll.size, z)
  })
}

fn drawn_slice(roll: Roll, cells: [Letter], z: Int) -> List<Density> {
  var slice = List<Density>.filled(roll.size * roll.size, 0)
  roll.draw_slice(cells, layout.line_tops(roll.slices), z, edit slice)
  slice
}

fn full_sheet(roll: Roll) -> List<Letter> {
  List.filled_by(roll.capacity(), at => alphabet.letters[at * 5 % alphabet.letters.size])
}

test "a slice is drawn just as the scroll is defined" (
  seed: u64,
  extra: u8,
  slices: Height,
  z: u16,
) {
  roll = Roll(64 + extra % 20, slices, seed)
  cells = full_sheet(roll)
  expect drawn_slice(roll, cells, z % slices) == plain_slice(roll, cells, z % slices)
}

test "every slice of a scroll is drawn as it's defined, to its burnt edges" {
  roll = Roll(67, 31, each(1, 2))
  cells = full_sheet(roll)
  expect roll.written(cells).densities
    == List.filled_by(31, z => plain_slice(roll, cells, z)).flatten()
}

test "a slice of the widest scroll is drawn as it's defined" {
  set_time_limit(120s)
  roll = Roll(max_extent, 30, 1)
  cells = full_sheet(roll)
  expect drawn_slice(roll, cells, 12) == plain_slice(roll, cells, 12)
}

// The most that any of a row's estimates is off by, before it's rounded. That's the density, and
// where there's any sheet, the count of steps.
fn largest_error(roll: Roll, cells: [Letter], sketch: Sketch, y: Int, z: Int) -> F64 {
  (tops, drift, axis) = (layout.line_tops(roll.slices), roll.drift(z), roll.size / 2)
  var largest = 0.0
  for first in 0..roll.size by run {
    (steps, shares) = sketch.locate(F64(first - axis) - drift.0, F64(y - axis) - drift.1)
    densities = sketch.densities(roll.lengths, steps, shares)
    for k in 0..min(run, roll.size - first) {
      if sketch.steps_from_end(steps[k]).abs() <= max_doubt { continue }

      var error = (densities[k] - roll.exact_density(cells, tops, first + k, y, z)).abs()
      if roll.sheet_at(first + k, y, z) is some((along, _)) {
        error += (steps[k] - steps_from_core(roll, roll.length() - along)).abs()
      }

      if error.is_nan() { return F64.infinity() }
      largest = max(largest, error)
    }
  }

  largest
}

fn steps_from_core(roll: Roll, length: F64) -> F64 {
  step = roll.lengths.partition_point(known => known <= length) - 1
  F64(step) + (length - roll.lengths[step]) / (roll.lengths[step + 1] - roll.lengths[step])
}

test "an estimated voxel is far within its margin" (
  seed: u64,
  size: Width,
  slices: Height,
  y: u16,
  z: u16,
) {
  roll = Roll(size, slices, seed)
  cells = full_sheet(roll)
  sketch = roll.sketch(cells, layout.line_tops(slices), z % slices)
  expect largest_error(roll, cells, sketch, (size / 2 + y) % size, z % slices) < max_doubt / 100.0
}

// The errors grow with the radius, and with the distance along the sheet.
test "the widest scroll's estimates are far within their margin, at its edges and in its ink" {
  set_time_limit(120s)
  (roll, z) = (Roll(max_extent, 30, each(1, 2)), each(0, 12, 28))
  cells = full_sheet(roll)
  sketch = roll.sketch(cells, layout.line_tops(30), z)
  for y in 0..max_extent by 8 {
    expect largest_error(roll, cells, sketch, y, z) < max_doubt / 100.0
  }
}
