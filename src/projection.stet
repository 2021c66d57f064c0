// The pass from a slab to its projections. Each ray gathers its own voxels.
part of passes

// Neighboring rays read some of the same cells, so a bundle of them crosses a tile together.
const bundle = taps_per_line

// The most that one line can add to a ray's sum.
const max_line_sum = 2 * max_vector_weight * max_density

// A distance along a line, as whole cells and the gap that's left over.
const max_cells = 2 * max_side
type Cells = i16 where -max_cells <= it <= max_cells
data Step { cells: Cells, gap: Gap }

inline fn Step.of(distance: Int, reach: Int) -> Step {
  claim if reach > 0 { is_split(distance, reach, result.cells, result.gap) }

  cells: Cells = i16(distance.floor_div(reach))
  Step { cells, gap: i16(distance - Int(cells) * reach) }
}

// How many cells this step takes a ray past, if it starts at this gap.
inline fn Step.cells_passed(self, gap: Gap, reach: i16) -> i16 {
  if gap + @gap >= reach { @cells + 1 } else { @cells }
}

inline fn Step.move_gaps(self, edit gaps: [Gap; vector_taps], reach: i16) {
  claim every k in 0..vector_taps {
    gap = (old gaps)[k] + @gap
    gaps[k] == if gap >= reach { gap - reach } else { gap }
  }

  for k in 0..vector_taps {
    gap = gaps[k] + @gap
    gaps[k] = if gap >= reach { gap - reach } else { gap }
  }
}

// A view's rays are taken by rows or by columns, whichever they cross more steeply, so that only
// two cells in each line can have any weight.
pub type Beam {
  pub readonly view: View,
  kernel: Kernel,
  slant: Component,                    // how much further along the detectors each line is
  step: Step,                          // how far a ray moves in a vector's worth of lines
  spread_cells: [Cells; vector_taps],  // a bundle's first crossings, less the very first
  spread_gaps: [Gap; vector_taps],
}
  claim @slant == if @view.cos == @view.reach { @view.sin } else { @view.cos }
  claim is_split(-vector_lines * @slant, @view.reach, @step.cells, @step.gap)
  claim every k in 0..vector_taps { @kernel.holds(k, @view, @view.reach) }
  claim every k in 0..vector_taps {
    is_split(spread_of(k, @slant), @view.reach, @spread_cells[k], @spread_gaps[k])
  }

pub fn Beam.new(view: View) -> Beam {
  claim result.view == view

  slant = if view.cos == view.reach { view.sin } else { view.cos }
  var kernel = Kernel {}
  for ray in 0..bundle {
    invariant every k in 0..vector_taps {
      if k % bundle < ray { kernel.holds(k, view, view.reach) }
    }

    kernel.set(ray, view, view.reach)
  }

  var spread_cells: [Cells; vector_taps] = [0; vector_taps]
  var spread_gaps: [Gap; vector_taps] = [0; vector_taps]
  for k in 0..vector_taps {
    spread = Step.of(k % bundle * one - line_of(k) * slant, view.reach)
    (spread_cells[k], spread_gaps[k]) = (spread.cells, spread.gap)
  }

  step = Step.of(-vector_lines * slant, view.reach)
  Beam { view, kernel, slant, step, spread_cells, spread_gaps }
}

// A tile as a beam takes it: some lines of one length. Neighboring cells are `along` apart in the
// tile's list, and neighboring lines are `across` apart.
type Stride = i16 where 1 <= it <= max_side + border
data Grid { lines: Side, length: Side, along: Stride, across: Stride }

inline fn Beam.grid(self, tile: Tile) -> Grid {
  if @view.cos == @view.reach {
    Grid { lines: tile.height, length: tile.width, along: 1, across: i16(tile.stride()) }
  } else {
    Grid { lines: tile.width, length: tile.height, along: i16(tile.stride()), across: 1 }
  }
}

// The first line and the number of lines in which a bundle meets any of the grid's cells. Its first
// ray passes this far beyond the grid's first cell.
inline fn Beam.lines_met(self, grid: Grid, beyond: Int) -> (Int, Int) {
  claim 0 <= result.0 and result.0 + result.1 <= grid.lines

  // The whole bundle is out of reach of every other line.
  claim every line in 0..grid.lines {
    result.0 <= line < result.0 + result.1
      or beyond - line * @slant >= grid.length * @view.reach
      or beyond - line * @slant + (bundle - 1) * one <= -@view.reach
  }

  (low, high) = (beyond - grid.length * @view.reach, beyond + (bundle - 1) * one + @view.reach)
  (first, end) = if @slant > 0 {
    (low.floor_div(@slant) + 1, high.ceil_div(@slant))
  } else if @slant < 0 {
    ((-high).floor_div(-@slant) + 1, (-low).ceil_div(-@slant))
  } else {
    (0, grid.lines)
  }

  (max(first, 0), min(end, grid.lines) - max(first, 0))
}

// The taps of one bundle in one tile, line by line. `cells` has the index of each tap's near cell,
// counted from the border at the start of the first line.
const max_taps = (max_side / vector_lines + 1) * vector_taps
data Path { cells: [u32; max_taps], weights: [VectorWeight; 2 * max_taps] }

// Lists a bundle's taps in `count` lines from `first`.
inline fn Path.trace(edit self, beam: Beam, grid: Grid, beyond: Int, first: Int, count: Int) {
  require 0 <= first <= max_side, count <= max_side, beam.step.gap < beam.view.reach
  claim every tap in 0..count * bundle { @has_tap(tap, beam, grid, beyond, first) }

  reach = i16(beam.view.reach)
  start = Step.of(beyond - first * beam.slant + border * reach, reach)
  var passed = [i16(0); vector_taps], gaps = beam.spread_gaps, lines = [i16(0); vector_taps]
  for k in 0..vector_taps {
    passed[k] = beam.spread_cells[k] + start.cells_passed(gaps[k], reach)
  }

  for k in 0..vector_taps { lines[k] = i16(first) + i16(line_of(k)) }
  start.move_gaps(edit gaps, reach)
  prove every k in 0..vector_taps {
    is_split(beam.crossing(beyond, first, 0, k), reach, passed[k], gaps[k])
  } by {
    steps_add(
      spread_of(k, beam.slant),
      beam.spread_cells[k],
      beam.spread_gaps[k],
      beyond - first * beam.slant + border * reach,
      start,
      reach,
    )
  }

  for vector in 0..(count + vector_lines - 1) / vector_lines {
    // The invariants here and in `gather` remove overflow guards, which would halve the speed.
    invariant every k in 0..vector_taps {
      -(vector + 2) * max_cells <= passed[k] <= (vector + 2) * (max_cells + 1)
    }

    invariant every k in 0..vector_taps {
      is_split(beam.crossing(beyond, first, vector, k), reach, passed[k], gaps[k])
    }

    invariant every k in 0..vector_taps { lines[k] == first + vector * vector_lines + line_of(k) }
    invariant every tap in 0..vector * vector_taps { @has_tap(tap, beam, grid, beyond, first) }

    spec (passed_before, gaps_before) = (passed, gaps)
    @write(vector * vector_taps, beam, grid, passed, gaps, lines)

    prove every tap in vector * vector_taps..(vector + 1) * vector_taps {
      @has_tap(tap, beam, grid, beyond, first)
    } by {
      k = lane_of(tap - vector * vector_taps)
      lane_gives_tap(self, tap, beam, grid, beyond, first, vector, passed[k], gaps[k])
    }

    for k in 0..vector_taps { passed[k] += beam.step.cells_passed(gaps[k], reach) }
    beam.step.move_gaps(edit gaps, reach)
    for k in 0..vector_taps { lines[k] += vector_lines }
    prove every k in 0..vector_taps {
      is_split(beam.crossing(beyond, first, vector + 1, k), reach, passed[k], gaps[k])
    } by {
      steps_add(
        beam.crossing(beyond, first, vector, k),
        passed_before[k],
        gaps_before[k],
        -vector_lines * beam.slant,
        beam.step,
        reach,
      )
    }
  }
}

// Lists a vector of taps, from `at` on.
inline fn Path.write(
  edit self,
  at: Int,
  beam: Beam,
  grid: Grid,
  passed: [i16; vector_taps],
  gaps: [Gap; vector_taps],
  lines: [i16; vector_taps],
) {
  require 0 <= at <= max_taps - vector_taps
  claim every tap in at..at + vector_taps {
    k = lane_of(tap - at)
    @cells[tap] == grid.index(passed[k], lines[k])
  }

  claim every tap in at..at + vector_taps {
    k = lane_of(tap - at)
    @weights[2 * tap] == whole_weight(beam.kernel.near(k, gaps[k]))
      and @weights[2 * tap + 1] == whole_weight(beam.kernel.far(k, gaps[k]))
  }

  claim every tap in 0..at { @cells[tap] == (old @cells)[tap] }
  claim every k in 0..2 * at { @weights[k] == (old @weights)[k] }

  // A ray that's outside the tile reads its border.
  var cells = [i16(0); vector_taps]
  for k in 0..vector_taps { cells[k] = min(max(passed[k], 0), i16(grid.length + border)) }

  for half in 0..2 {
    for k in 0..lanes {
      from = widened(k, half)
      @cells[at + half * lanes + k] =
        u32(i32(cells[from]) * i32(grid.along) + i32(lines[from]) * i32(grid.across))
    }
  }

  beam.kernel.weigh(gaps, edit @weights[2 * at..2 * at + 2 * vector_taps], whole_weight)
}

// The sums along one view's rays, through the tiles that have been added so far. Each ray has a row
// for the fronts of its cells, and then one for their backs, which belongs to the opposite ray. The
// last bundle may end beyond the last detector.
pub type Shadow { size: Extent, rows: List<[u32; lanes]> }
  where rows.size == 2 * (detector_count(size) + bundle)

pub fn Shadow.new(size: Extent) -> Shadow {
  Shadow { size, rows: List.filled(2 * (detector_count(size) + bundle), [0; lanes]) }
}

pub inline fn Shadow.at(self, detector: Int) -> Sums {
  claim every slice in 0..lanes {
    result[slice] == @sum(detector, 2 * slice) + @sum(opposite(@size, detector), 2 * slice + 1)
  }

  (front, back) = (@rows[2 * detector], @rows[2 * opposite(@size, detector) + 1])
  var both = [u32(0); lanes], sums = [i32(0); lanes]
  for k in 0..lanes { both[k] = front[k] + back[k] }
  for k in 0..lanes { sums[k] = i32(both[k]) }
  sums
}

// Returns a ray's sums, and leaves it empty for the next view.
pub inline fn Shadow.remove(edit self, detector: Int) -> Sums {
  sums = @at(detector)
  (@rows[2 * detector], @rows[2 * opposite(@size, detector) + 1]) = ([0; lanes], [0; lanes])
  sums
}

// What a ray has gathered from lane k of the cells.
pub spec fn Shadow.sum(self, ray: Int, k: Int) -> Int { sum_in(@rows, ray, k) }

spec fn sum_in(rows: [[u32; lanes]], ray: Int, k: Int) -> Int {
  if 0 <= 2 * ray < rows.size - 1 and 0 <= k < 2 * lanes { rows[2 * ray + k % 2][k / 2] } else { 0 }
}

// The slow version, which applies a ray's entry of the matrix to lane k of every cell of a tile.
pub spec fn projected(tile: Tile, view: View, ray: Int, k: Int) -> Int {
  range_list(0, tile.height).sum(row => {
    range_list(0, tile.width).sum(column => weighted_voxel(tile, view, ray, k, column, row))
  })
}

spec fn weighted_voxel(tile: Tile, view: View, ray: Int, k: Int, column: Int, row: Int) -> Int {
  view.entry(tile.left + column, tile.top + row, ray) * tile.density(column, row, k)
}

pub simd fn Shadow.add(edit self, tile: Tile, beam: Beam) {
  require beam.view.size == @size
  proved require tile.has_air_border()
  claim @size == old @size

  // Every ray gains exactly what the slow version gives it.
  claim every ray in 0..detector_count(@size) {
    every k in 0..2 * lanes {
      @sum(ray, k) == (old self).sum(ray, k) + projected(tile, beam.view, ray, k)
    }
  }

  grid = beam.grid(tile)
  start = tile.index(0, 0) - border * grid.along
  far_cells = tile.cells[start + grid.along..]
  near_cells = tile.cells[start..start + far_cells.size]

  (view, shift) = (beam.view, (grid.lines - 1) * beam.slant)
  corner = view.position(@size / 2 + tile.left, @size / 2 + tile.top)
  first_ray = (corner + min(shift, 0) - view.reach).floor_div(one) + 1
  end_ray = (corner + max(shift, 0) + grid.length * view.reach).ceil_div(one)
  var path = Path { cells: [0; max_taps], weights: [0; 2 * max_taps] }
  prove every ray in 0..detector_count(@size) {
    every k in 0..2 * lanes { first_ray <= ray < end_ray or beam.total(tile, ray, k) == 0 }
  } by {
    if not (first_ray <= ray < end_ray) { ray_misses(tile, beam, ray, k) }
  }

  for ray in first_ray..end_ray by bundle {
    invariant has_gained(@rows, old @rows, tile, beam, ray)

    spec before = @rows
    (first, count) = beam.lines_met(grid, ray * one - corner)
    path.trace(beam, grid, ray * one - corner, first, count)
    gather(near_cells, far_cells, path, count, edit @rows[2 * ray..2 * (ray + bundle)])
    prove has_gained(@rows, old @rows, tile, beam, ray + bundle) by {
      prove every n in 0..bundle {
        every k in 0..2 * lanes {
          sum_in(@rows, ray + n, k) == sum_in(before, ray + n, k) + beam.total(tile, ray + n, k)
        }
      } by {
        path_gives_lines(
          path, tile, beam, near_cells, far_cells, ray, first, count, n, k, grid.lines,
        )
        prove sum_in(@rows[2 * ray..2 * (ray + bundle)], n, k) == sum_in(@rows, ray + n, k)
        prove sum_in(before[2 * ray..2 * (ray + bundle)], n, k) == sum_in(before, ray + n, k)
      }
    }
  }

  prove every ray in 0..detector_count(@size) {
    every k in 0..2 * lanes {
      beam.total(tile, ray, k) == projected(tile, beam.view, ray, k)
    }
  } by {
    lines_cover_the_tile(tile, beam, ray, k)
  }
}

simd fn gather(
  near_cells: [Cell],
  far_cells: [Cell],
  path: Path,
  count: Int,
  edit rows: [[u32; lanes]],
) {
  require near_cells.size == far_cells.size, count <= max_side, rows.size == 2 * bundle
  claim every ray in 0..bundle {
    every k in 0..2 * lanes {
      sum_in(rows, ray, k)
        == sum_in(old rows, ray, k) + path.total(near_cells, far_cells, ray, k, count)
    }
  }

  var sums = [[i32(0); lanes]; 2 * bundle]
  for line in 0..count {
    invariant every row in 0..2 * bundle { path.gives(sums[row], near_cells, far_cells, row, line) }

    for row in 0..2 * bundle {
      invariant every other in 0..2 * bundle {
        is_within(sums[other], if other < row { line + 1 } else { line })
      }

      invariant every other in 0..2 * bundle {
        path.gives(
          sums[other],
          near_cells,
          far_cells,
          other,
          if other < row { line + 1 } else { line },
        )
      }

      tap = line * bundle + row / 2
      (near, far) = (near_cells[path.cells[tap]], far_cells[path.cells[tap]])
      (near_weight, far_weight) = (path.weights[2 * tap], path.weights[2 * tap + 1])
      for k in 0..lanes {
        from = widened(k, row % 2)
        sums[row][k] += i32(near[from]) * i32(near_weight) + i32(far[from]) * i32(far_weight)
      }
    }
  }

  // Each ray's sums are the two halves of a widened cell, and its rows go by side.
  for row in 0..2 * bundle {
    invariant every other in 0..2 * bundle {
      every k in 0..lanes {
        gain = path.total(near_cells, far_cells, other / 2, 2 * k + other % 2, count)
        rows[other][k] == (old rows)[other][k] + if other < row { gain } else { 0 }
      }
    }

    var side = [i32(0); lanes]
    for k in 0..lanes {
      at = lane(k, row % 2 == 1)
      from = at / 8 * 4 + at % 4
      side[k] = if at % 8 < 4 { sums[row / 2 * 2][from] } else { sums[row / 2 * 2 + 1][from] }
    }

    prove every k in 0..lanes {
      side[k] == path.total(near_cells, far_cells, row / 2, 2 * k + row % 2, count)
    }

    for k in 0..lanes { rows[row][k] += u32(side[k]) }
  }
}

spec fn is_within(sums: Sums, lines: Int) -> Bool {
  every k in 0..lanes { 0 <= sums[k] <= lines * max_line_sum }
}

// Sums a slab's voxels along each ray of each view. The views take turns on each tile.
pub fn project(slab: Slab, beams: [Beam]) -> List<Shadow> {
  proved require slab.has_air_borders()
  claim result.size == beams.size
    and every index, shadow in result { shadow.is_of(slab.tiles, beams[index].view) }

  var shadows = List.filled(beams.size, Shadow(slab.size))
  for done, tile in slab.tiles {
    invariant shadows.size == beams.size
      and every at, shadow in shadows { shadow.is_of(slab.tiles[..done], beams[at].view) }

    for index, beam in beams {
      invariant shadows.size == beams.size
      invariant every at in 0..index { shadows[at].is_of(slab.tiles[..done + 1], beams[at].view) }
      invariant every at in index..beams.size {
        shadows[at].is_of(slab.tiles[..done], beams[at].view)
      }

      shadows[index].add(tile, beam)
    }
  }

  shadows
}

spec fn Shadow.is_of(self, tiles: [Tile], view: View) -> Bool {
  every ray in 0..detector_count(view.size) {
    every k in 0..2 * lanes {
      @sum(ray, k) == tiles.sum(tile => projected(tile, view, ray, k))
    }
  }
}
