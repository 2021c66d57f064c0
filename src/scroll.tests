fn total_density(volume: Volume, z: Int) -> Int {
  var total = 0
  for y in 0..volume.size {
    for x in 0..volume.size { total += volume.at(x, y, z) }
  }

  total
}

test "the smallest scroll has room for a line" (seed: u64) {
  expect Roll(64, layout.min_slices, seed).capacity() >= cells_per_line
}

test "a slice holds the whole sheet, and none of it touches the sides" {
  roll = Roll(64, 30, each(1, 2, 3))
  volume = roll.written([])
  expected = roll.length() * thickness * papyrus_density
  expect (F64(total_density(volume, 15)) / expected).is_near(1.0, 0.04)
  for z in 0..30 {
    for k in 0..64 {
      for (x, y) in [(0, k), (63, k), (k, 0), (k, 63)] { expect volume.at(x, y, z) == 0 }
    }
  }
}

test "ink is slightly denser than the sheet, and only where the line is" {
  roll = Roll(64, 30, 1)
  blank = roll.written([])
  inked = roll.written(['E', 'E', 'E'])
  for z in 0..30 {
    expect (total_density(inked, z) > total_density(blank, z)) == (8 <= z < 22)
    for y in 0..64 {
      for x in 0..64 {
        expect blank.at(x, y, z) <= inked.at(x, y, z) <= Int(blank.at(x, y, z)) * 112 / 100 + 2
      }
    }
  }
}

test "the seed chooses the scroll" {
  expect Roll(64, 30, 1).written([]) == Roll(64, 30, 1).written([])
  expect Roll(64, 30, 1).written([]) != Roll(64, 30, 2).written([])
}

test "a surface covers the right share of a voxel" {
  expect covered_share(0.25, 0.0) == 0.75
  expect covered_share(0.0, 1.0).is_near(0.5, 1e-9)
  expect covered_share(-0.5 / 2.0.sqrt(), tau / 8.0).is_near(0.125, 1e-9)
  expect covered_share(-0.8, 1.0) == 0.0
  expect covered_share(0.8, 1.0) == 1.0
}

fn plain_slice(roll: Roll, cells: [Letter], z: Int) -> List<Density> {
  tops = layout.line_tops(roll.slices)
  List.filled_by(roll.size * roll.size, at => {
    roll.density(cells, tops, at % roll.size, at / roll.size, z)
  })
}

fn drawn_slice(roll: Roll, cells: [Letter], z: Int) -> List<Density> {
  var slice = List<Density>.filled(roll.size * roll.size, 0)
  roll.draw_slice(cells, layout.line_tops(roll.slices), z, edit slice)
  slice
}

fn full_sheet(roll: Roll) -> List<Letter> {
  List.filled_by(roll.capacity(), at => alphabet.letters[at * 5 % alphabet.letters.size])
}

test "a slice is drawn just as the scroll is defined" (
  seed: u64,
  extra: u8,
  slices: Height,
  z: u16,
) {
  roll = Roll(64 + extra % 20, slices, seed)
  cells = full_sheet(roll)
  expect drawn_slice(roll, cells, z % slices) == plain_slice(roll, cells, z % slices)
}

test "every slice of a scroll is drawn as it's defined, to its burnt edges" {
  roll = Roll(67, 31, each(1, 2))
  cells = full_sheet(roll)
  expect roll.written(cells).densities
    == List.filled_by(31, z => plain_slice(roll, cells, z)).flatten()
}

test "a slice of the widest scroll is drawn as it's defined" {
  set_time_limit(120s)
  roll = Roll(max_extent, 30, 1)
  cells = full_sheet(roll)
  expect drawn_slice(roll, cells, 12) == plain_slice(roll, cells, 12)
}
