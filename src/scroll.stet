// Invents a rolled, charred scroll. Only the simulation may use this, and never the reader.
part sketch

import math { tau }
import random
import cpu/simd
import cpu/simd512
import ./alphabet { Letter, has_ink }
import ./geometry { max_extent }
import ./layout { cell_width, cells_per_line, column_width, end_margin, letter_height, stroke }
import ./series { max_doubt }
import ./volume { Density, Volume }

// Anything smaller has no room for a column of writing.
pub type Width = Int where 64 <= it <= max_extent
pub type Height = Int where layout.min_slices <= it <= max_extent

const papyrus_density = 2000.0
const ink_excess = 0.12
const thickness = 2.6
const core_radius = 10.0

// The most that the fire has bent the roll out of round, as a share of its radius.
const squash = 0.06
const dent = 0.025

// The most that it has moved a slice sideways, and eaten into an edge, in voxels.
const sway = 0.8
const max_burn = 3.0

// The most that charring changes the sheet's density, as a share.
const mottling = 0.06

// The sheet's length is measured at this many points in each turn.
const steps_per_turn = 360

// Where each wave of the fire's damage starts, in radians. The blotches are the product of two
// waves, one shorter along the sheet than the other.
data Phases {
  squash: F64,
  dent: F64,
  east_sway: F64,
  north_sway: F64,
  top_burn: F64,
  bottom_burn: F64,
  short_blotch: F64,
  long_blotch: F64,
}

// Drawing these in another order would change the scroll that each seed gives.
fn Phases.random(edit rng: random.Rng) -> Phases {
  Phases {
    squash: tau * rng.float(),
    dent: tau * rng.float(),
    east_sway: tau * rng.float(),
    north_sway: tau * rng.float(),
    top_burn: tau * rng.float(),
    bottom_burn: tau * rng.float(),
    short_blotch: tau * rng.float(),
    long_blotch: tau * rng.float(),
  }
}

// A spiral that's `pitch` wider with each turn, before it's bent. `lengths` has the sheet's length
// from its inner end to each step.
pub type Roll {
  size: Width,
  slices: Height,
  pitch: F64,
  is_mirrored: Bool,
  start_angle: F64,
  phases: Phases,
  lengths: List<F64> = [],
}

pub fn Roll.new(size: Width, slices: Height, seed: u64) -> Roll {
  var rng = random.new(seed)
  var roll = Roll {
    size,
    slices,
    pitch: 5.8 + 0.5 * rng.float(),
    is_mirrored: rng.chance(0.5),
    start_angle: tau * rng.float(),
    phases: Phases.random(edit rng),
  }

  outer_radius = (F64(size) / 2.0 - 4.0) / (1.0 + squash + dent)
  steps = round((outer_radius - core_radius) / roll.pitch * F64(steps_per_turn))
  var length = 0.0, last = roll.point(0.0)
  for step in 0..=steps {
    point = roll.point(F64(step) / F64(steps_per_turn))
    length += (point.0 - last.0).hypot(point.1 - last.1)
    roll.lengths.push(length)
    last = point
  }

  roll
}

// The length of the sheet, in voxels.
pub fn Roll.length(self) -> F64 { @lengths[@lengths.size - 1] }

// How many cells the sheet has, in whole columns.
pub fn Roll.capacity(self) -> Int {
  columns = (round(@length()) - 2 * end_margin) / column_width
  columns * layout.line_tops(@slices).size * cells_per_line
}

// The scroll with these cells written on it.
pub fn Roll.written(self, cells: [Letter]) -> Volume {
  require cells.size <= @capacity()

  tops = layout.line_tops(@slices)
  var volume = Volume.empty(@size, @slices)
  volume.densities.parallel_chunks(@size * @size, (start, edit slice) => {
    @draw_slice(cells, tops, start / slice.size, edit slice)
  })

  volume
}

// This defines the scroll. `draw_slice` gives the same, much faster.
fn Roll.density(self, cells: [Letter], tops: [Int], x: Int, y: Int, z: Int) -> Density {
  Density(i16(round(@exact_density(cells, tops, x, y, z))))
}

fn Roll.exact_density(self, cells: [Letter], tops: [Int], x: Int, y: Int, z: Int) -> F64 {
  (along, share) = @sheet_at(x, y, z) else return 0.0
  material = @charred_density(along, z) * (1.0 + ink_excess * ink_at(cells, tops, along, z))
  share * material
}

fn round(number: F64) -> Int {
  number.round().to_int() else panic("a scroll's numbers are finite")
}

// How far the bends have turned in this slice, since they twist along the axis.
fn Roll.twist(self, z: Int) -> F64 { 0.1 * (F64(z - @slices / 2) / 60.0).sin() }

// How far east and north the fire has moved this slice.
fn Roll.drift(self, z: Int) -> (F64, F64) {
  (
    sway * (F64(z) / 30.0 + @phases.east_sway).sin(),
    sway * (F64(z) / 37.0 + @phases.north_sway).sin(),
  )
}

// How much the radius is stretched at this fraction of a turn.
fn Roll.stretch(self, turns: F64, z: Int) -> F64 {
  twist = @twist(z)
  1.0
    + squash * (2.0 * tau * turns + @phases.squash + twist).cos()
    + dent * (3.0 * tau * turns + @phases.dent - twist).cos()
}

// The point of the middle slice that's this many turns from the inner end, relative to the core.
fn Roll.point(self, turns: F64) -> (F64, F64) {
  radius = (core_radius + @pitch * turns) * @stretch(turns, @slices / 2)
  (radius * (tau * turns).cos(), radius * (tau * turns).sin())
}

// If the sheet crosses this voxel, returns how far that is from its outer end, and the share of the
// voxel that it fills.
fn Roll.sheet_at(self, x: Int, y: Int, z: Int) -> (F64, F64)? {
  drift = @drift(z)
  (east, north) = (F64(x - @size / 2) - drift.0, F64(y - @size / 2) - drift.1)
  angle = north.atan2(if @is_mirrored { -east } else { east })
  fraction = ((angle - @start_angle) / tau).floor_mod(1.0)
  stretch = @stretch(fraction, z)
  layer = (east.hypot(north) / stretch - core_radius) / @pitch
  turns = fraction + (layer - fraction).round()
  share = covered_share(thickness / 2.0 - (layer - turns).abs() * @pitch * stretch, angle)
  steps = turns * F64(steps_per_turn)
  if share <= 0.0 or steps < 0.0 or steps >= F64(@lengths.size - 1) { return none }

  step = round(steps.floor())
  from_core = @lengths[step] + (@lengths[step + 1] - @lengths[step]) * (steps - F64(step))
  (@length() - from_core, share)
}

// The share of a square voxel that's under a flat surface, if the surface faces this angle and the
// voxel's center is this deep. A plain ramp would put a moiré pattern on the diagonal stretches.
fn covered_share(depth: F64, angle: F64) -> F64 {
  (across, down) = (angle.cos().abs(), angle.sin().abs())
  (wide, narrow) = (max(across, down), min(across, down))
  corner = (wide + narrow) / 2.0 - depth.abs()
  cut_off = if corner <= 0.0 {
    0.0
  } else if corner < narrow {
    corner * corner / (2.0 * wide * narrow)
  } else {
    (corner - narrow / 2.0) / wide
  }

  if depth > 0.0 { 1.0 - cut_off } else { cut_off }
}

// The fire has left the sheet blotchy, and its top and bottom edges ragged.
fn Roll.charred_density(self, along: F64, z: Int) -> F64 {
  from_edge = F64(min(z, @slices - 1 - z))
  edge_phase = if 2 * z < @slices { @phases.top_burn } else { @phases.bottom_burn }
  burn = max_burn * ((along / 7.0 + edge_phase).sin() * (along / 23.0 - edge_phase).sin()).abs()
  blotch = (along / 19.0 + F64(z) / 17.0 + @phases.short_blotch).sin()
    * (along / 43.0 - F64(z) / 13.0 + @phases.long_blotch).sin()
  papyrus_density * (1.0 + mottling * blotch) * (from_edge + 1.0 - burn).clamp(0.0, 1.0)
}

// The share of ink in a stretch of sheet that's one voxel long, and centered on `along`.
fn ink_at(cells: [Letter], tops: [Int], along: F64, z: Int) -> F64 {
  line = line_at(tops, z) else return 0.0
  left = along - 0.5 - F64(end_margin)
  pixel = round(left.floor())
  var ink = 0.0
  for (x, share) in [(pixel, 1.0 - (left - left.floor())), (pixel + 1, left - left.floor())] {
    if is_inked(cells, tops, line, x, z) { ink += share }
  }

  ink
}

fn line_at(tops: [Int], z: Int) -> Int? { tops.find_where(top => top <= z < top + letter_height) }

// Whether a line has ink in slice z, this many voxels after the margin.
fn is_inked(cells: [Letter], tops: [Int], line: Int, x: Int, z: Int) -> Bool {
  if x < 0 { return false }
  cell = (x / column_width * tops.size + line) * cells_per_line + x % column_width / cell_width
  cell < cells.size and has_ink(cells[cell], x % cell_width / stroke, (z - tops[line]) / stroke)
}
