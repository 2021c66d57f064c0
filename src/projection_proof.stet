// Why a path's taps give the matrix's sums.
part of passes

// Whether a distance is this many whole cells, and this gap.
spec fn is_split(distance: Int, reach: Int, cells: Int, gap: Int) -> Bool {
  cells * reach + gap == distance and 0 <= gap < reach
}

proof fn steps_add(start: Int, cells: Int, gap: Int, distance: Int, step: Step, reach: Int) {
  require is_split(start, reach, cells, gap), is_split(distance, reach, step.cells, step.gap)
  claim if gap + step.gap >= reach {
    is_split(start + distance, reach, cells + step.cells + 1, gap + step.gap - reach)
  } else {
    is_split(start + distance, reach, cells + step.cells, gap + step.gap)
  }
}

// How much further along its line the tap in lane k is than the one in lane 0.
spec fn spread_of(k: Int, slant: Int) -> Int {
  require 0 <= k < vector_taps

  k % bundle * one - line_of(k) * slant
}

// How far the tap in lane k of a path's vector is from the start of its line's border.
spec fn Beam.crossing(self, beyond: Int, first: Int, vector: Int, k: Int) -> Int {
  require 0 <= k < vector_taps

  beyond - (first + vector * vector_lines) * @slant + border * @view.reach + spread_of(k, @slant)
}

// A tap's near cell, if it has passed this many from the start of the line's border.
spec fn Grid.index(self, passed: Int, line: Int) -> Int {
  min(max(passed, 0), @length + border) * @along + line * @across
}

// Whether a tap has the two cells that its ray passes between, and the matrix's weights for them.
spec fn Path.has_tap(self, tap: Int, beam: Beam, grid: Grid, beyond: Int, first: Int) -> Bool {
  0 <= tap < max_taps
    and beam.is_tap(
      grid,
      beyond + tap % bundle * one,
      first + tap / bundle,
      @cells[tap],
      @weights[2 * tap],
      @weights[2 * tap + 1],
    )
}

spec fn Beam.is_tap(
  self,
  grid: Grid,
  beyond: Int,
  line: Int,
  index: Int,
  near: Int,
  far: Int,
) -> Bool {
  opaque

  (offset, reach) = (beyond - line * @slant, @view.reach)
  index == grid.index(offset.floor_div(reach) + border, line)
    and near == @view.share(offset.floor_mod(reach))
    and far == @view.share(offset.floor_mod(reach) - reach)
}

proof fn split_is_division(distance: Int, reach: Int, cells: Int, gap: Int) {
  require is_split(distance, reach, cells, gap)
  claim distance.floor_div(reach) == cells and distance.floor_mod(reach) == gap
}

proof fn lane_gives_tap(
  path: Path,
  tap: Int,
  beam: Beam,
  grid: Grid,
  beyond: Int,
  first: Int,
  vector: Int,
  passed: Int,
  gap: Gap,
) {
  require 0 <= vector * vector_taps <= tap < (vector + 1) * vector_taps <= max_taps

  spec k = lane_of(tap - vector * vector_taps)

  require is_split(beam.crossing(beyond, first, vector, k), beam.view.reach, passed, gap)
  require path.cells[tap] == grid.index(passed, first + vector * vector_lines + line_of(k))
  require path.weights[2 * tap] == whole_weight(beam.kernel.near(k, gap))
  require path.weights[2 * tap + 1] == whole_weight(beam.kernel.far(k, gap))

  claim path.has_tap(tap, beam, grid, beyond, first)

  prove tap / bundle == vector * vector_lines + line_of(k) and tap % bundle == k % bundle
  offset = beyond + tap % bundle * one - (first + tap / bundle) * beam.slant
  split_is_division(offset, beam.view.reach, passed - border, gap)

  // This is where the vector weights meet the matrix's.
  vector_weights_are_exact(beam.kernel, k, beam.view, beam.view.reach, gap)
}

// What one of a bundle's rays gathers from lane k of the cells, in a path's first `count` lines.
spec fn Path.total(self, near: [Cell], far: [Cell], ray: Int, k: Int, count: Int) -> Int {
  tap = (count - 1) * bundle + ray
  if count <= 0 or not (0 <= tap < max_taps) { return 0 }
  @total(near, far, ray, k, count - 1)
    + density_in(near, @cells[tap], k) * @weights[2 * tap]
    + density_in(far, @cells[tap], k) * @weights[2 * tap + 1]
}

// Whether a row of `gather`'s sums has its half of a ray's totals.
spec fn Path.gives(self, sums: Sums, near: [Cell], far: [Cell], row: Int, count: Int) -> Bool {
  every k in 0..lanes {
    sums[k] == @total(near, far, row / 2, widened(k, row % 2), count)
  }
}

// How far beyond the first cell of one of a tile's lines a ray passes.
spec fn Beam.offset(self, tile: Tile, ray: Int, line: Int) -> Int {
  ray * one - @view.center(tile.left, tile.top) - line * @slant
}

spec fn Beam.misses(self, tile: Tile, ray: Int, line: Int) -> Bool {
  not (-@view.reach < @offset(tile, ray, line) < @grid(tile).length * @view.reach)
}

// These four are the slow version, in the beam's order.
spec fn Beam.density(self, tile: Tile, k: Int, line: Int, place: Int) -> Int {
  if @view.cos == @view.reach { tile.density(place, line, k) } else { tile.density(line, place, k) }
}

spec fn Beam.term(self, tile: Tile, ray: Int, k: Int, line: Int, place: Int) -> Int {
  @view.share(@offset(tile, ray, line) - place * @view.reach) * @density(tile, k, line, place)
}

spec fn Beam.line_total(self, tile: Tile, ray: Int, k: Int, line: Int) -> Int {
  opaque

  range_list(0, @grid(tile).length).sum(place => @term(tile, ray, k, line, place))
}

spec fn Beam.total(self, tile: Tile, ray: Int, k: Int) -> Int {
  opaque

  range_list(0, @grid(tile).lines).sum(line => @line_total(tile, ray, k, line))
}

proof fn line_is_row_or_column(tile: Tile, beam: Beam, ray: Int, k: Int, line: Int) {
  claim beam.line_total(tile, ray, k, line)
    == if beam.view.cos == beam.view.reach {
      range_list(0, tile.width).sum(column => weighted_voxel(tile, beam.view, ray, k, column, line))
    } else {
      range_list(0, tile.height).sum(row => weighted_voxel(tile, beam.view, ray, k, line, row))
    }

  if beam.view.cos == beam.view.reach {
    sum_same(
      range_list(0, tile.width),
      place => beam.term(tile, ray, k, line, place),
      column => weighted_voxel(tile, beam.view, ray, k, column, line),
    )
  } else {
    sum_same(
      range_list(0, tile.height),
      place => beam.term(tile, ray, k, line, place),
      row => weighted_voxel(tile, beam.view, ray, k, line, row),
    )
  }
}

proof fn lines_cover_the_tile(tile: Tile, beam: Beam, ray: Int, k: Int) {
  claim beam.total(tile, ray, k) == projected(tile, beam.view, ray, k)

  (rows, columns, view) = (range_list(0, tile.height), range_list(0, tile.width), beam.view)
  if view.cos == view.reach {
    prove every row in rows {
      beam.line_total(tile, ray, k, row)
        == columns.sum(column => weighted_voxel(tile, view, ray, k, column, row))
    } by {
      line_is_row_or_column(tile, beam, ray, k, row)
    }
  } else {
    prove every column in columns {
      beam.line_total(tile, ray, k, column)
        == rows.sum(row => weighted_voxel(tile, view, ray, k, column, row))
    } by {
      line_is_row_or_column(tile, beam, ray, k, column)
    }

    sum_by_rows_or_columns(
      rows,
      columns,
      (row, column) => weighted_voxel(tile, view, ray, k, column, row),
      row => columns.sum(column => weighted_voxel(tile, view, ray, k, column, row)),
      column => beam.line_total(tile, ray, k, column),
    )
  }
}

// Of a line's first `count` cells, only the two that the ray passes between add anything.
proof fn two_terms(tile: Tile, beam: Beam, ray: Int, k: Int, line: Int, near: Int, count: Int) {
  require count >= 0, 0 <= beam.offset(tile, ray, line) - near * beam.view.reach < beam.view.reach
  decreases count
  claim range_list(0, count).sum(place => beam.term(tile, ray, k, line, place))
    == (if 0 <= near < count { beam.term(tile, ray, k, line, near) } else { 0 })
      + (if 0 <= near + 1 < count { beam.term(tile, ray, k, line, near + 1) } else { 0 })

  if count > 0 {
    two_terms(tile, beam, ray, k, line, near, count - 1)
    if not (near <= count - 1 <= near + 1) {
      prove (beam.offset(tile, ray, line) - (count - 1) * beam.view.reach).abs() >= beam.view.reach
    }
  }
}

proof fn line_is_missed(tile: Tile, beam: Beam, ray: Int, k: Int, line: Int) {
  require beam.misses(tile, ray, line)
  claim beam.line_total(tile, ray, k, line) == 0

  prove every place in 0..beam.grid(tile).length { beam.term(tile, ray, k, line, place) == 0 }
}

// A ray that passes to the same side of the first line and the last has no weight in the tile.
proof fn ray_misses(tile: Tile, beam: Beam, ray: Int, k: Int) {
  spec grid = beam.grid(tile)
  spec at_first = beam.offset(tile, ray, 0)
  spec at_last = beam.offset(tile, ray, grid.lines - 1)

  require max(at_first, at_last) <= -beam.view.reach
    or min(at_first, at_last) >= grid.length * beam.view.reach

  claim beam.total(tile, ray, k) == 0

  prove every line in 0..grid.lines { beam.line_total(tile, ray, k, line) == 0 } by {
    line_is_missed(tile, beam, ray, k, line)
  }
}

// Whether `near` is a tile's cells from the border of its first line, and `far` from the next cell.
spec fn Grid.reads(self, tile: Tile, near: [Cell], far: [Cell]) -> Bool {
  start = border * (tile.width + border) + border - border * @along
  0 <= start <= tile.cells.size - @along
    and near == tile.cells[start..tile.cells.size - @along]
    and far == tile.cells[start + @along..]
}

proof fn index_finds_cells(
  tile: Tile,
  beam: Beam,
  near: [Cell],
  far: [Cell],
  k: Int,
  line: Int,
  place: Int,
) {
  spec grid = beam.grid(tile)

  require grid.reads(tile, near, far), 0 <= line < grid.lines, -border <= place <= grid.length

  spec index = (place + border) * grid.along + line * grid.across
  claim density_in(near, index, k) == beam.density(tile, k, line, place)
  claim density_in(far, index, k) == beam.density(tile, k, line, place + 1)
  claim if tile.has_air_border() {
    every at in place..place + 2 {
      0 <= at < grid.length or beam.density(tile, k, line, at) == 0
    }
  }

  if tile.has_air_border() {
    prove every at in place..place + 2 {
      0 <= at < grid.length or beam.density(tile, k, line, at) == 0
    }
  }
}

proof fn tap_gives_line(
  tile: Tile,
  beam: Beam,
  near: [Cell],
  far: [Cell],
  ray: Int,
  k: Int,
  line: Int,
  index: Int,
  near_weight: Int,
  far_weight: Int,
) {
  spec grid = beam.grid(tile)

  require tile.has_air_border(),
    grid.reads(tile, near, far),
    0 <= line < grid.lines,
    0 <= k < 2 * lanes
  require beam.is_tap(grid, beam.offset(tile, ray, 0), line, index, near_weight, far_weight)

  claim density_in(near, index, k) * near_weight + density_in(far, index, k) * far_weight
    == beam.line_total(tile, ray, k, line)

  (offset, reach) = (beam.offset(tile, ray, line), beam.view.reach)
  place = offset.floor_div(reach)
  two_terms(tile, beam, ray, k, line, place, grid.length)
  index_finds_cells(tile, beam, near, far, k, line, min(max(place, -border), grid.length))
  prove density_in(near, index, k)
    == if 0 <= place < grid.length { beam.density(tile, k, line, place) } else { 0 }
  prove density_in(far, index, k)
    == if 0 <= place + 1 < grid.length { beam.density(tile, k, line, place + 1) } else { 0 }
}

// The bundle starts at `ray`, and this is about its ray n.
proof fn path_gives_lines(
  path: Path,
  tile: Tile,
  beam: Beam,
  near: [Cell],
  far: [Cell],
  ray: Int,
  first: Int,
  count: Int,
  n: Int,
  k: Int,
  lines: Int,
) {
  spec grid = beam.grid(tile)

  require tile.has_air_border(), grid.reads(tile, near, far), 0 <= n < bundle, 0 <= k < 2 * lanes
  require 0 <= first, 0 <= lines <= grid.lines
  require every tap in 0..count * bundle {
    path.has_tap(tap, beam, grid, beam.offset(tile, ray, 0), first)
  }

  require every line in 0..grid.lines {
    first <= line < first + count or beam.misses(tile, ray + n, line)
  }

  decreases lines

  claim path.total(near, far, n, k, min(lines - first, count))
    == range_list(0, lines).sum(line => beam.line_total(tile, ray + n, k, line))

  if lines > 0 {
    line = lines - 1
    path_gives_lines(path, tile, beam, near, far, ray, first, count, n, k, line)
    if first <= line < first + count {
      tap = (line - first) * bundle + n
      prove tap / bundle == line - first and tap % bundle == n
      tap_gives_line(
        tile,
        beam,
        near,
        far,
        ray + n,
        k,
        line,
        path.cells[tap],
        path.weights[2 * tap],
        path.weights[2 * tap + 1],
      )
    } else {
      line_is_missed(tile, beam, ray + n, k, line)
    }
  }
}

// Whether the rays before `end` have gained their totals, and the rest nothing.
spec fn has_gained(
  rows: [[u32; lanes]],
  before: [[u32; lanes]],
  tile: Tile,
  beam: Beam,
  end: Int,
) -> Bool {
  every ray in 0..detector_count(beam.view.size) {
    every k in 0..2 * lanes {
      sum_in(rows, ray, k)
        == sum_in(before, ray, k) + if ray < end { beam.total(tile, ray, k) } else { 0 }
    }
  }
}
