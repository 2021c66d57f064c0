// A stack of square slices.
import ./geometry { Extent }

// The passes work on this many slices at once, which make up a slab.
pub const lanes = 16
pub const max_density = 4095

pub type Density = i16 where 0 <= it <= max_density

// The densities go by slice, and then by row.
pub data Volume { size: Extent, slices: Extent, densities: List<Density> }
  where densities.size == size * size * slices

// The number of slabs that it takes to hold the slices.
pub fn depth(slices: Extent) -> Int { (slices + lanes - 1) / lanes }

pub fn Volume.empty(size: Extent, slices: Extent) -> Volume {
  Volume { size, slices, densities: List<Density>.filled(size * size * slices, 0) }
}

// Calls `density(x, y, z)` for each voxel, on all cores.
pub fn Volume.filled_by(
  size: Extent,
  slices: Extent,
  density: pure fn(Int, Int, Int) -> Density,
) -> Volume {
  var volume = Volume.empty(size, slices)
  volume.densities.parallel_chunks(size, (start, edit row) => {
    for x in 0..size {
      row[x] = density(x, start / size % size, start / size / size)
    }
  })

  volume
}

pub fn Volume.at(self, x: Int, y: Int, z: Int) -> Density {
  require 0 <= x < @size, 0 <= y < @size, 0 <= z < @slices

  @densities[(z * @size + y) * @size + x]
}

pub fn Volume.slice(self, z: Int) -> [Density] { @densities.chunk(z, @size * @size) }

pub fn Volume.slab_slices(self, number: Int) -> [Density] {
  @densities[number * lanes * @size * @size..].first_items(lanes * @size * @size)
}

test "each voxel holds what it was given" {
  volume = Volume.filled_by(3, 20, (x, y, z) => i16(1000 * x + 100 * y + z))
  expect volume.at(0, 0, 0) == 0
  expect volume.at(2, 1, 15) == 2115
  expect volume.at(1, 2, 19) == 1219
}
