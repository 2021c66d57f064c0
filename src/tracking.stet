// Tracks the sheet from slice to slice, a vector of probes at a time. Each probe's arithmetic is in
// the same order as in `Section.at`, `Section.mean_along` and `sheet.offset_to_middle`.
part of page

const run = 16
type Run = [F64; run]

// A run of probes. The last run is filled up with ones at the origin.
data Probes { xs: Run, ys: Run, normal_xs: Run, normal_ys: Run }

// A probe samples this many voxels to each side, which covers the sheet and a little air.
const probe_reach = 2

// The air around a slice, so that a sample outside it needs no branch.
const border = 2

// `pairs` has each voxel of the current slice with its right neighbor, so that one read gets both.
// `offsets` has each probe's distance from the sheet's middle, with zeros before and after, and
// `weights` has the total weight of the probes that are near each.
type Tracker {
  size: Extent,
  count: Size,
  runs: List<Probes>,
  pairs: List<i32>,
  offsets: List<F64>,
  weights: List<Run>,
}

fn Tracker.new(size: Extent, probes: [Probe]) -> Tracker {
  zeros = [0.0; run]
  var runs = List.filled(probes.size.ceil_div(run), Probes {
    xs: zeros,
    ys: zeros,
    normal_xs: zeros,
    normal_ys: zeros,
  })

  var weights = List.filled(runs.size, [1.0; run])
  for at, probe in probes {
    edit some_probes = runs[at / run]
    (some_probes.xs[at % run], some_probes.ys[at % run]) = (probe.point.x, probe.point.y)
    (some_probes.normal_xs[at % run], some_probes.normal_ys[at % run]) =
      (probe.normal.x, probe.normal.y)

    var total = 0.0
    for away in max(-column_reach, -at)..min(column_reach + 1, probes.size - at) {
      total += weight(away)
    }

    weights[at / run][at % run] = total
  }

  pairs = List.filled((size + 2 * border) * (size + 2 * border), i32(0))
  offsets = List.filled(runs.size * run + 2 * column_reach, 0.0)
  Tracker { size, count: probes.size, runs, pairs, offsets, weights }
}

// The weights have to taper. With equal ones, some ripples would be corrected the wrong way, and
// grow with each slice until the sheet was lost.
inline fn weight(columns_away: Int) -> F64 { F64(column_reach + 1 - columns_away.abs()) }

// Moves the probes onto the sheet in the next slice, and writes that slice's row of the page.
simd fn Tracker.follow(edit self, slice: [Density], edit row: [Density]) {
  require slice.size == @size * @size, row.size == @count

  simd512.enable()
  simd.enable_gathers()
  for y in 0..@size {
    pair_up(slice.chunk(y, @size), edit @pairs.chunk(y + border, @size + 2 * border))
  }

  for number, probes in @runs {
    var masses = [0.0; run], moments = [0.0; run]
    for step in -probe_reach..=probe_reach {
      densities = sample(@pairs, @size, probes, F64(step))
      for k in 0..run {
        masses[k] += densities[k]
        moments[k] += densities[k] * F64(step)
      }
    }

    edit offsets = @offsets[column_reach..].chunk(number, run)
    for k in 0..run {
      offsets[k] = if masses[k] > 0.0 { moments[k] / masses[k] } else { 0.0 }
    }
  }

  @offsets[column_reach + @count..].fill(0.0)
  for number, edit probes in @runs {
    probes.move(@offsets[number * run..][..run + 2 * column_reach], @weights[number])
    densities = densities_through(@pairs, @size, probes)
    for k, edit density in row.chunk_up_to(number, run) { density = i16(densities[k]) }
  }
}

inline fn pair_up(voxels: [Density], edit pairs: [i32]) {
  require voxels.size >= 1, pairs.size == voxels.size + 2 * border

  pairs[border - 1] = i32(voxels[0]) << 16
  for x in 0..voxels.size - 1 {
    pairs[border + x] = i32(voxels[x]) | (i32(voxels[x + 1]) << 16)
  }

  pairs[border + voxels.size - 1] = voxels[voxels.size - 1]
}

// The density at this distance along each probe's normal, from the four nearest voxels.
inline fn sample(pairs: [i32], size: Extent, probes: Probes, distance: F64) -> Run {
  stride = size + 2 * border
  var acrosses = [0.0; run], downs = [0.0; run], places = [i32(0); run]
  for k in 0..run {
    (x, y) =
      (probes.xs[k] + probes.normal_xs[k] * distance, probes.ys[k] + probes.normal_ys[k] * distance)
    (acrosses[k], downs[k]) = (x - x.floor(), y - y.floor())
    column = i32(x.floor().to_int_clamped(-max_extent, max_extent)).clamp(-border, i32(size))
    row = i32(y.floor().to_int_clamped(-max_extent, max_extent)).clamp(-border, i32(size))
    places[k] = (row + border) * i32(stride) + column + border
  }

  var uppers = [i32(0); run], lowers = [i32(0); run], densities = [0.0; run]
  below = pairs[stride..]
  for k in 0..run { uppers[k] = pairs[Int(places[k])] }
  for k in 0..run { lowers[k] = below[Int(places[k])] }
  for k in 0..run {
    (across, down) = (acrosses[k], downs[k])
    upper = F64(uppers[k] & 0xffff) * (1.0 - across) + F64(uppers[k] >> 16) * across
    lower = F64(lowers[k] & 0xffff) * (1.0 - across) + F64(lowers[k] >> 16) * across
    densities[k] = upper * (1.0 - down) + lower * down
  }

  densities
}

// Moves each probe by the mean of the offsets near it.
inline fn Probes.move(edit self, offsets: [F64], weights: Run) {
  require offsets.size == run + 2 * column_reach

  var totals = [0.0; run]
  for at in 0..=2 * column_reach {
    for k in 0..run { totals[k] += weight(at - column_reach) * offsets[at + k] }
  }

  for k in 0..run {
    distance = totals[k] / weights[k]
    @xs[k] += @normal_xs[k] * distance
    @ys[k] += @normal_ys[k] * distance
  }
}

// Ink soaks through the sheet, so this averages over its whole thickness, with a little air on each
// side. A narrower average would show stripes where the sheet crosses the grid.
inline fn densities_through(pairs: [i32], size: Extent, probes: Probes) -> [i32; run] {
  var totals = [0.0; run], means = [i32(0); run]
  for step in -probe_reach..=probe_reach {
    densities = sample(pairs, size, probes, F64(step))
    for k in 0..run { totals[k] += densities[k] }
  }

  for k in 0..run {
    mean = (totals[k] / F64(2 * probe_reach + 1)).round()
    means[k] = i32(mean.to_int_clamped(i16.min_value(), i16.max_value()))
  }

  means
}
