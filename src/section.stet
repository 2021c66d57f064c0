// A cross-section of a volume, which can be sampled between its voxels.
import ./volume { Volume }

// A place or a direction within a slice, in voxels.
pub data Point { x: F64, y: F64 }

pub fn Point.moved(self, direction: Point, distance: F64) -> Point {
  Point { x: @x + direction.x * distance, y: @y + direction.y * distance }
}

pub fn Point.from(self, origin: Point) -> Point { @moved(origin, -1.0) }
pub fn Point.length(self) -> F64 { (@x * @x + @y * @y).sqrt() }
pub fn Point.perpendicular(self) -> Point { Point { x: -@y, y: @x } }

// The direction of this vector, or none if it has no length.
pub fn Point.unit(self) -> Point? {
  length = @length()
  if length > 0.0 { Point { x: @x / length, y: @y / length } } else { none }
}

pub type Section { pub readonly size: Size, densities: List<F64> }
  where densities.size == size * size

// The mean of the slices from `first` up to `end`.
pub fn Section.new(volume: Volume, first: Int, end: Int) -> Section {
  require 0 <= first < end <= volume.slices

  var densities = List.filled(volume.size * volume.size, 0.0)
  for z in first..end {
    for cell, density in volume.slice(z) { densities[cell] += F64(density) }
  }

  for edit density in densities { density /= F64(end - first) }
  Section { size: volume.size, densities }
}

// There's only air outside the slice.
fn Section.voxel(self, x: Int, y: Int) -> F64 {
  if 0 <= x < @size and 0 <= y < @size { @densities[y * @size + x] } else { 0.0 }
}

// Interpolates between the four nearest voxels.
pub fn Section.at(self, point: Point) -> F64 {
  (left, top) = (point.x.floor(), point.y.floor())
  x = left.to_int(-1, @size) else return 0.0
  y = top.to_int(-1, @size) else return 0.0
  (across, down) = (point.x - left, point.y - top)
  upper = @voxel(x, y) * (1.0 - across) + @voxel(x + 1, y) * across
  lower = @voxel(x, y + 1) * (1.0 - across) + @voxel(x + 1, y + 1) * across
  upper * (1.0 - down) + lower * down
}

// The mean density of a line that reaches this many voxels to each side of the point.
pub fn Section.mean_along(self, point: Point, direction: Point, reach: u8) -> F64 {
  var total = 0.0
  for step in -Int(reach)..=reach { total += @at(point.moved(direction, F64(step))) }
  total / F64(2 * Int(reach) + 1)
}

test "a section averages its slices, and fades into air at its sides" {
  section = Section(Volume.filled_by(2, 3, (x, y, z) => i16(100 * x + 1000 * y + 2 * z)), 1, 3)
  expect section.at(Point { x: 1.0, y: 0.0 }) == 103.0
  expect section.at(Point { x: 0.25, y: 0.5 }) == 528.0
  expect section.at(Point { x: 1.5, y: 0.0 }) == 51.5
  expect section.at(Point { x: -40.0, y: 1e30 }) == 0.0
}
