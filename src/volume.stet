// A stack of square slices. All slices have the same weights, so the voxels at one (x, y) are kept
// side by side, in blocks that fill a vector. A pass works out each weight once for all of them.
import ./geometry { Extent }

pub const lanes = 16
pub const max_density = 4095

pub type Density = i16 where 0 <= it <= max_density
pub type Block = [Density; lanes]

// The lanes after the last slice are padding.
pub data Volume { size: Extent, slices: Extent, blocks: List<Block> }
  where blocks.size == size * size * depth(slices)

// The number of blocks that it takes to hold one value for each slice.
pub fn depth(slices: Extent) -> Int { (slices + lanes - 1) / lanes }

pub fn Volume.empty(size: Extent, slices: Extent) -> Volume {
  air: Block = [0; lanes]
  Volume { size, slices, blocks: List.filled(size * size * depth(slices), air) }
}

// Calls `density(x, y, z)` for each voxel, on all cores.
pub fn Volume.filled_by(
  size: Extent,
  slices: Extent,
  density: pure fn(Int, Int, Int) -> Density,
) -> Volume {
  var volume = Volume.empty(size, slices)
  volume.blocks.parallel_chunks(depth(slices), (start, edit column) => {
    cell = start / depth(slices)
    for z in 0..slices {
      column[z / lanes][z % lanes] = density(cell % size, cell / size, z)
    }
  })

  volume
}

pub fn Volume.at(self, x: Int, y: Int, z: Int) -> Density {
  require 0 <= x < @size, 0 <= y < @size, 0 <= z < @slices

  @blocks[(y * @size + x) * depth(@slices) + z / lanes][z % lanes]
}

test "each voxel holds what it was given" {
  volume = Volume.filled_by(3, 20, (x, y, z) => i16(1000 * x + 100 * y + z))
  expect volume.at(0, 0, 0) == 0
  expect volume.at(2, 1, 15) == 2115
  expect volume.at(1, 2, 19) == 1219
}
