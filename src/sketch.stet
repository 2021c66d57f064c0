// Draws a slice of a scroll a vector at a time, with series in place of the trigonometry.
//
// A density changes smoothly with a voxel's place, except at the sheet's two ends. So an estimate
// that's a tiny bit off rounds to the right density, unless it's at an end or nearly halfway
// between two densities. Those few voxels are left to `Roll.density`.
part of scroll

const in_doubt: i32 = -1

// Each stage works on several vectors, since one alone would mostly wait for its last result.
const run = 32
type Run = [F64; run]

// What's the same throughout a slice. A bend is the cosine and sine of its phase, times its size.
// Other phases are in turns. `ink` goes along the sheet, from one voxel before its outer end.
data Sketch {
  side: F64,
  start_turns: F64,
  pitch: F64,
  squashed: (F64, F64),
  dented: (F64, F64),
  middle_step: F64,
  from_edge: F64,
  edge_phase: F64,
  blotch_phases: (F64, F64),
  ink: List<F64>,
}

fn Roll.sketch(self, cells: [Letter], tops: [Int], z: Int) -> Sketch {
  squash_phase = @phases.squash + @twist(z) - 2.0 * @start_angle
  dent_phase = @phases.dent - @twist(z) - 3.0 * @start_angle
  var ink = List.filled(round(@length()) + 4, 0.0)
  if line_at(tops, z) is some(line) {
    for x in 0..ink.size - end_margin - 1 - stroke by stroke {
      if is_inked(cells, tops, line, x, z) { ink[end_margin + 1 + x..][..stroke].fill(1.0) }
    }
  }

  Sketch {
    side: if @is_mirrored { -1.0 } else { 1.0 },
    start_turns: @start_angle / tau,
    pitch: @pitch,
    squashed: (squash * squash_phase.cos(), squash * squash_phase.sin()),
    dented: (dent * dent_phase.cos(), dent * dent_phase.sin()),
    middle_step: F64(@lengths.size - 1) / 2.0,
    from_edge: F64(min(z, @slices - 1 - z)),
    edge_phase: (if 2 * z < @slices { @phases.top_burn } else { @phases.bottom_burn }) / tau,
    blotch_phases: (
      (F64(z) / 17.0 + @phases.short_blotch) / tau,
      (@phases.long_blotch - F64(z) / 13.0) / tau,
    ),
    ink,
  }
}

// Voxels that the sheet crosses, which are waiting to be shaded: their indexes in the slice, how
// many steps along the spiral they are, and the share of each that's filled.
data Crossed {
  count: Size = 0,
  voxels: [Int; 2 * run] = [0; 2 * run],
  steps: [F64; 2 * run] = [0.0; 2 * run],
  shares: [F64; 2 * run] = [0.0; 2 * run],
}

// Fills in slice z, which starts as air.
simd fn Roll.draw_slice(self, cells: [Letter], tops: [Int], z: Int, edit slice: [Density]) {
  simd512.enable()
  simd.enable_gathers()

  (sketch, drift) = (@sketch(cells, tops, z), @drift(z))
  last_turn = F64(@lengths.size) / F64(steps_per_turn)
  outer_radius = (core_radius + @pitch * last_turn) * (1.0 + squash + dent) + thickness
  var crossed = Crossed {}
  for y in 0..@size {
    north = F64(y - @size / 2) - drift.1
    if north.abs() >= outer_radius { continue }

    half_chord = round((outer_radius * outer_radius - north * north).sqrt() + sway + 1.0)
    end = min(@size / 2 + half_chord + 1, @size)
    for first in max(@size / 2 - half_chord, 0)..end by run {
      (steps, shares) = sketch.locate(F64(first - @size / 2) - drift.0, north)
      crossed.add(y * @size + first, steps, shares, min(run, end - first))
      if crossed.count >= run { @shade_run(sketch, cells, tops, z, edit crossed, edit slice) }
    }
  }

  @shade_run(sketch, cells, tops, z, edit crossed, edit slice)
}

// Keeps those of a run's first voxels that have any sheet, with no branch to mispredict.
inline fn Crossed.add(edit self, first: Int, steps: Run, shares: Run, size: Int) {
  var count = @count
  for k in 0..size {
    (@voxels[count], @steps[count], @shares[count]) = (first + k, steps[k], shares[k])
    count += Int(shares[k] > 0.0)
  }

  @count = count
}

// Draws up to a run of the voxels that are waiting.
simd fn Roll.shade_run(
  self,
  sketch: Sketch,
  cells: [Letter],
  tops: [Int],
  z: Int,
  edit crossed: Crossed,
  edit slice: [Density],
) {
  simd512.enable()
  simd.enable_gathers()

  estimates = sketch.shade(@lengths, crossed.steps[..run], crossed.shares[..run])
  drawn = min(crossed.count, run)
  for k, voxel in crossed.voxels[..drawn] {
    slice[voxel] = if estimates[k] == in_doubt {
      @density(cells, tops, voxel % @size, voxel / @size, z)
    } else {
      i16(estimates[k])
    }
  }

  crossed.count -= drawn
  for k in 0..run { crossed.voxels[k] = crossed.voxels[run + k] }
  for k in 0..run { crossed.steps[k] = crossed.steps[run + k] }
  for k in 0..run { crossed.shares[k] = crossed.shares[run + k] }
}

// How many steps this is from the nearer end of the sheet. It's negative beyond the end.
inline fn Sketch.steps_from_end(self, steps: F64) -> F64 {
  @middle_step - (steps - @middle_step).abs()
}

// For a run of voxels from `west` on, estimates the steps along the spiral to the nearest layer,
// and the share of each voxel that it fills. This follows `sheet_at` and `covered_share`.
inline fn Sketch.locate(self, west: F64, north: F64) -> (Run, Run) {
  var radii = [0.0; run], cosines = [0.0; run], sines = [0.0; run]
  for k in 0..run {
    // The tiny term gives the very center a direction. The sheet is nowhere near it.
    east = (west + F64(k)) * @side
    radii[k] = east.mul_add(east, north * north + 1e-300).sqrt()
    inverse = 1.0 / radii[k]
    (cosines[k], sines[k]) = (east * inverse, north * inverse)
  }

  var bends = [0.0; run], fractions = [0.0; run], steps = [0.0; run], depths = [0.0; run]
  for k in 0..run {
    (cos, sin) = (cosines[k], sines[k])
    (cos2, sin2) = (cos * cos - sin * sin, 2.0 * cos * sin)
    (cos3, sin3) = (cos2 * cos - sin2 * sin, sin2 * cos + cos2 * sin)
    bends[k] = cos2 * @squashed.0 - sin2 * @squashed.1 + (cos3 * @dented.0 - sin3 * @dented.1)
  }

  for k in 0..run {
    fractions[k] = series.angle_turns(cosines[k], sines[k]) - @start_turns
  }

  for k in 0..run {
    // A rough layer is enough to pick the nearest, since there's only air halfway between two.
    (radius, bend, fraction) = (radii[k], bends[k], fractions[k])
    unbent = radius * (1.0 - bend) * bend.mul_add(bend, 1.0)
    turns = fraction + ((unbent - core_radius) * (1.0 / @pitch) - fraction).round_half_even()
    steps[k] = turns * F64(steps_per_turn)
    depths[k] = thickness / 2.0 - (radius - @pitch.mul_add(turns, core_radius) * (1.0 + bend)).abs()
  }

  var shares = [0.0; run]
  for k in 0..run {
    (across, down) = (cosines[k].abs(), sines[k].abs())
    (wide, narrow) = if across > down { (across, down) } else { (down, across) }
    corner = (wide + narrow) / 2.0 - depths[k].abs()
    area = if corner < narrow { corner * corner } else { corner - narrow / 2.0 }
    base = if corner < narrow { 2.0 * wide * narrow } else { wide }
    cut_off = if corner <= 0.0 { 0.0 } else { area / base }
    share = if depths[k] > 0.0 { 1.0 - cut_off } else { cut_off }
    shares[k] = if @steps_from_end(steps[k]) < -max_doubt { 0.0 } else { share }
  }

  (steps, shares)
}

// The densities of a run of voxels, or `in_doubt`.
inline fn Sketch.shade(self, lengths: [F64], steps: [F64], shares: [F64]) -> [i32; run] {
  require steps.size == run, shares.size == run

  densities = @densities(lengths, steps, shares)
  var estimates = [in_doubt; run]
  for k in 0..run {
    rounded = densities[k].round_half_even()
    is_sure = (@steps_from_end(steps[k]) > max_doubt) & series.is_clear(densities[k])
    estimate = if is_sure { rounded } else { F64(in_doubt) }
    estimates[k] = i32(estimate.to_int_clamped(in_doubt, i32.max_value()))
  }

  estimates
}

// Estimates `exact_density`. This follows `charred_density` and `ink_at`.
inline fn Sketch.densities(self, lengths: [F64], steps: [F64], shares: [F64]) -> Run {
  require steps.size == run, shares.size == run

  var alongs = interpolated(lengths, k => steps[k]), densities = [0.0; run]
  length = lengths[lengths.size - 1]
  for k in 0..run { alongs[k] = length - alongs[k] }

  inks = interpolated(@ink, k => alongs[k] + 0.5)
  for k in 0..run {
    blotch = series.sin_turns(alongs[k].mul_add(1.0 / (19.0 * tau), @blotch_phases.0))
      * series.sin_turns(alongs[k].mul_add(1.0 / (43.0 * tau), @blotch_phases.1))
    material = papyrus_density * mottling.mul_add(blotch, 1.0) * ink_excess.mul_add(inks[k], 1.0)
    densities[k] = shares[k] * material
  }

  if @from_edge < max_burn {
    for k in 0..run {
      burn = series.sin_turns(alongs[k].mul_add(1.0 / (7.0 * tau), @edge_phase))
        * series.sin_turns(alongs[k].mul_add(1.0 / (23.0 * tau), -@edge_phase))
      densities[k] *= (@from_edge + 1.0 - max_burn * burn.abs()).clamp(0.0, 1.0)
    }
  }

  densities
}

// Reads a list between its entries. A place just outside it continues the nearest stretch.
inline fn interpolated(known: [F64], place: fn(Int) -> F64) -> Run {
  require 2 <= known.size < 1 << 30

  var entries = [i32(0); run], values = [0.0; run]
  for k in 0..run { entries[k] = i32(place(k).to_int_clamped(0, known.size - 2)) }
  for k in 0..run {
    (low, high) = (known[Int(entries[k])], known[Int(entries[k]) + 1])
    values[k] = (high - low).mul_add(place(k) - F64(entries[k]), low)
  }

  values
}
