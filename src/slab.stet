// Sixteen slices, laid out for the passes.
//
// All slices have the same weights. So do a voxel and the one opposite it across the axis, for rays
// that are opposite too. So a slab is folded in half, and each of its cells holds 32 voxels that
// share their weights. Places are counted from the axis, and cell (x, y) has the voxels at (x, y)
// on its front and those at (-x, -y) on its back.
import ./geometry { Extent, max_extent }
import ./volume { Density, lanes }

pub type Cell = [Density; 2 * lanes]
const air: Cell = [0; 2 * lanes]

// A tile stays in a core's cache while each view crosses it. A slice that's a power of two across
// folds to one more than a power of two.
pub const max_side = 129

// The cells of air around a tile. A ray that's outside the tile reads those, and needs no branch.
pub const border = 2

pub type Side = Int where 1 <= it <= max_side
type Place = Int where -max_extent <= it <= max_extent

// The border at the end of one row is also the one at the start of the next.
pub data Tile { left: Place, top: Place, width: Side, height: Side, cells: List<Cell> }
  where cells.size == (width + border) * (height + 2 * border) + border

pub data Slab { size: Extent, tiles: List<Tile> }

fn Tile.empty(left: Place, top: Place, width: Side, height: Side) -> Tile {
  claim result.has_air_border()

  cells = List.filled((width + border) * (height + 2 * border) + border, air)
  Tile { left, top, width, height, cells }
}

pub inline fn Tile.stride(self) -> Int { @width + border }

pub inline fn Tile.index(self, column: Int, row: Int) -> Int {
  (row + border) * @stride() + column + border
}

// One lane of a cell, which may be in the border.
pub spec fn Tile.density(self, column: Int, row: Int, k: Int) -> Int {
  density_in(@cells, (row + border) * (@width + border) + column + border, k)
}

pub spec fn density_in(cells: [Cell], index: Int, k: Int) -> Int {
  if 0 <= index < cells.size and 0 <= k < 2 * lanes { cells[index][k] } else { 0 }
}

pub spec fn Tile.has_air_border(self) -> Bool { is_air_outside(@cells, 0, @width, @height) }

pub spec fn Slab.has_air_borders(self) -> Bool {
  every tile in @tiles { tile.has_air_border() }
}

// The same, of a tile's cells from `start` on.
pub spec fn is_air_outside(cells: [Cell], start: Int, width: Side, height: Side) -> Bool {
  every at in 0..cells.size { is_inside(start + at, width, height) or cells[at] == air }
}

pub spec fn is_inside(index: Int, width: Side, height: Side) -> Bool {
  opaque

  index % (width + border) >= border and border <= index / (width + border) < height + border
}

pub proof fn inside_is_by_place(width: Side, height: Side, column: Int, row: Int) {
  require -border <= column < width + border, -border <= row

  spec index = (row + border) * (width + border) + column + border
  claim is_inside(index, width, height) == (0 <= column < width and 0 <= row < height)
}

pub proof fn the_border_is_air(tile: Tile, column: Int, row: Int, k: Int) {
  require tile.has_air_border(), -border <= column < tile.width + border, -border <= row
  claim (0 <= column < tile.width and 0 <= row < tile.height) or tile.density(column, row, k) == 0

  // The border is defined by index, and this is by place.
  inside_is_by_place(tile.width, tile.height, column, row)
}

// Where a cell keeps a slice's voxel.
pub inline fn lane(slice: Int, is_back: Bool) -> Int { 2 * slice + Int(is_back) }

// The reverse of `lane`.
pub inline fn slice_in(k: Int) -> Int { k / 2 }
pub inline fn is_on_back(k: Int) -> Bool { k % 2 == 1 }

pub fn Slab.empty(size: Extent) -> Slab {
  claim result.has_air_borders()

  radius = size / 2
  var tiles = List<Tile>()
  for (top, height) in even_parts(radius + 1, max_side) {
    for (left, width) in even_parts(2 * radius + 1, max_side) {
      tiles.push(Tile.empty(left - radius, top, width, height))
    }
  }

  Slab { size, tiles }
}

// The starts and lengths of the fewest parts of nearly equal length that are all within the limit.
fn even_parts(total: Int, limit: Int) -> List<(Int, Int)> {
  count = total.ceil_div(limit)
  List.filled_by(count, k => (total * k / count, total * (k + 1) / count - total * k / count))
}

// Whether one side of a cell holds voxels. The row on the fold is only kept on the front, and a
// slice of even size reaches one voxel further on one side of its axis than on the other.
inline fn holds_voxels(size: Extent, x: Int, y: Int, is_back: Bool) -> Bool {
  if is_back { y > 0 and size / 2 - x < size } else { size / 2 + max(x, y) < size }
}

// A pass treats all of a tile's cells alike, so this empties the sides that hold no voxels again.
// They're all at the slab's edges.
pub simd fn Tile.trim(edit self, size: Extent) {
  claim if (old self).has_air_border() { @has_air_border() }

  for column in 0..@width {
    @trim_cell(size, column, 0)
    @trim_cell(size, column, @height - 1)
  }

  for row in 0..@height {
    @trim_cell(size, 0, row)
    @trim_cell(size, @width - 1, row)
  }
}

inline fn Tile.trim_cell(edit self, size: Extent, column: Int, row: Int) {
  claim if (old self).has_air_border() { @has_air_border() }

  (x, y, index) = (@left + column, @top + row, @index(column, row))
  if not holds_voxels(size, x, y, false) { empty_side(edit @cells[index], false) }
  if not holds_voxels(size, x, y, true) { empty_side(edit @cells[index], true) }
}

inline fn empty_side(edit cell: Cell, is_back: Bool) {
  claim if old cell == air { cell == air }

  for k in 0..2 * lanes {
    cell[k] = if is_on_back(k) == is_back { 0 } else { cell[k] }
  }
}

// The voxels from one row of a slice that a tile holds. They're in one `lane` of `count` cells from
// `cell` on. The first is at `voxel` among the slab's slices, and the rest follow in `direction`.
type Lane = Int where 0 <= it < 2 * lanes
data Run { cell: Int, count: Int, lane: Lane, voxel: Int, direction: i8 }

spec fn Run.is_inside(self, width: Side, height: Side) -> Bool {
  every index in @cell..@cell + @count { is_inside(index, width, height) }
}

// The runs in one row of a tile, which all stay in the cache while they're copied.
fn Tile.runs(self, size: Extent, row: Int, slices: Int) -> List<Run> {
  proved require 0 <= row < @height
  claim every run in result { run.is_inside(@width, @height) }

  var runs = List<Run>()
  y = @top + row

  for (is_back, direction) in [(false, i8(1)), (true, i8(-1))] {
    // Only the cell at either end of a row can be the odd one out.
    first = Int(not holds_voxels(size, @left, y, is_back))
    end = @width - Int(not holds_voxels(size, @left + @width - 1, y, is_back))
    if first >= end or not holds_voxels(size, @left + first, y, is_back) { continue }

    voxel = (size / 2 + direction * y) * size + size / 2 + direction * (@left + first)
    for slice in 0..slices {
      runs.push(Run {
        cell: @index(first, row),
        count: end - first,
        lane: lane(slice, is_back),
        voxel: slice * size * size + voxel,
        direction,
      })
    }
  }

  runs
}

// Folds up to sixteen slices. Any that are missing are air.
pub fn Slab.of(size: Extent, slices: [Density]) -> Slab {
  claim result.has_air_borders()

  var slab = Slab.empty(size)
  for edit tile in slab.tiles { tile.fill(size, slices) }
  slab
}

fn Tile.fill(edit self, size: Extent, slices: [Density]) {
  claim if (old self).has_air_border() { @has_air_border() }

  for row in 0..@height {
    for run in @runs(size, row, slices.size / (size * size)) {
      for k, edit cell in @cells[run.cell..run.cell + run.count] {
        cell[run.lane] = slices[run.voxel + k * run.direction]
      }
    }
  }
}

// Copies out as many of the slab's slices as there's room for.
pub fn Slab.unfold(self, edit slices: [Density]) {
  for tile in @tiles {
    for row in 0..tile.height {
      for run in tile.runs(@size, row, slices.size / (@size * @size)) {
        for k, cell in tile.cells[run.cell..run.cell + run.count] {
          slices[run.voxel + k * run.direction] = cell[run.lane]
        }
      }
    }
  }
}
