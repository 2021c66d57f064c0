// Why a path's taps give the matrix's sums.
part of passes

// Whether a distance is this many whole cells, and this gap.
spec fn is_split(distance: Int, reach: Int, cells: Int, gap: Int) -> Bool {
  cells * reach + gap == distance and 0 <= gap < reach
}

proof fn steps_add(start: Int, cells: Int, gap: Int, distance: Int, step: Step, reach: Int) {
  require is_split(start, reach, cells, gap), is_split(distance, reach, step.cells, step.gap)
  claim if gap + step.gap >= reach {
    is_split(start + distance, reach, cells + step.cells + 1, gap + step.gap - reach)
  } else {
    is_split(start + distance, reach, cells + step.cells, gap + step.gap)
  }
}

// How much further along its line the tap in lane k is than the one in lane 0.
spec fn spread_of(k: Int, slant: Int) -> Int {
  require 0 <= k < vector_taps

  k % bundle * one - line_of(k) * slant
}

// How far the tap in lane k of a path's vector is from the start of its line's border.
spec fn Beam.crossing(self, beyond: Int, first: Int, vector: Int, k: Int) -> Int {
  require 0 <= k < vector_taps

  beyond - (first + vector * vector_lines) * @slant + border * @view.reach + spread_of(k, @slant)
}

// A tap's near cell, if it has passed this many from the start of the line's border.
spec fn Grid.index(self, passed: Int, line: Int) -> Int {
  min(max(passed, 0), @length + border) * @along + line * @across
}

// Whether a tap has the two cells that its ray passes between, and the matrix's weights for them.
spec fn Path.has_tap(self, tap: Int, beam: Beam, grid: Grid, beyond: Int, first: Int) -> Bool {
  0 <= tap < max_taps
    and beam.is_tap(
      grid,
      beyond + tap % bundle * one,
      first + tap / bundle,
      @cells[tap],
      @weights[2 * tap],
      @weights[2 * tap + 1],
    )
}

spec fn Beam.is_tap(
  self,
  grid: Grid,
  beyond: Int,
  line: Int,
  index: Int,
  near: Int,
  far: Int,
) -> Bool {
  opaque

  (offset, reach) = (beyond - line * @slant, @view.reach)
  index == grid.index(offset.floor_div(reach) + border, line)
    and near == @view.share(offset.floor_mod(reach))
    and far == @view.share(offset.floor_mod(reach) - reach)
}

proof fn split_is_division(distance: Int, reach: Int, cells: Int, gap: Int) {
  require is_split(distance, reach, cells, gap)
  claim distance.floor_div(reach) == cells and distance.floor_mod(reach) == gap
}

proof fn lane_gives_tap(
  path: Path,
  tap: Int,
  beam: Beam,
  grid: Grid,
  beyond: Int,
  first: Int,
  vector: Int,
  passed: Int,
  gap: Gap,
) {
  require 0 <= vector * vector_taps <= tap < (vector + 1) * vector_taps <= max_taps

  spec k = lane_of(tap - vector * vector_taps)

  require is_split(beam.crossing(beyond, first, vector, k), beam.view.reach, passed, gap)
  require path.cells[tap] == grid.index(passed, first + vector * vector_lines + line_of(k))
  require path.weights[2 * tap] == whole_weight(beam.kernel.near(k, gap))
  require path.weights[2 * tap + 1] == whole_weight(beam.kernel.far(k, gap))

  claim path.has_tap(tap, beam, grid, beyond, first)

  prove tap / bundle == vector * vector_lines + line_of(k) and tap % bundle == k % bundle
  offset = beyond + tap % bundle * one - (first + tap / bundle) * beam.slant
  split_is_division(offset, beam.view.reach, passed - border, gap)
  vector_weights_are_exact(beam.kernel, k, beam.view, beam.view.reach, gap)
}
