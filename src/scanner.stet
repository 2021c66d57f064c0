// Simulates a noisy X-ray scan.
import parallel
import random
import cpu/simd512
import ./geometry { Extent, View, detector_count, unit_weight }
import ./passes { Beam, Sums }
import ./scan_file
import ./series
import ./sinograms { Sinogram, Sinograms }
import ./slab { Slab }
import ./volume { Volume, depth, lanes }

// How many photons are sent along each ray. With fewer, a scan is noisier.
pub type Photons = Int where it >= 1

// The sum at which a ray keeps 1/e of its photons. That's about 100 voxels of papyrus.
const opaque_sum = 200_000.0 * F64(unit_weight)

// A thread takes a few views at once, since each can use the tile that the last left in its cache.
const views_per_piece = 5

// A volume that's ready to be scanned.
pub type Scanner {
  size: Extent,
  slices: Extent,
  angles: Extent,
  photons: Photons,
  seed: u64,
  slabs: List<Slab>,
}
  claim every slab in @slabs { slab.has_air_borders() }

// This takes the volume, so that it's dropped before the readings need room.
pub fn Scanner.new(take volume: Volume, angles: Extent, photons: Photons, seed: u64) -> Scanner {
  slabs = parallel.filled_by(
    depth(volume.slices),
    number => Slab.of(volume.size, volume.slab_slices(number)),
  )

  Scanner { size: volume.size, slices: volume.slices, angles, photons, seed, slabs }
}

pub fn Scanner.scan(self) -> Sinograms {
  var by_slab = List.filled(@slabs.size, Sinogram { views_per_piece, pieces: [] })
  for piece in take parallel.filled_by(@pieces(), number => @piece(number)) {
    for number, readings in take piece { by_slab[number].pieces.push(readings) }
  }

  Sinograms { size: @size, slices: @slices, angles: @angles, by_slab }
}

// Passes `add` the bytes of that scan's file, as they're measured.
pub fn Scanner.encode<E>(self, threads: Int, add: fn([u8]) fails E) {
  shape = scan_file.Shape { size: @size, slices: @slices, angles: @angles }
  _ = scan_file.encode(shape, @pieces(), threads, number => @piece(number), add)
}

fn Scanner.pieces(self) -> Int { @angles.ceil_div(views_per_piece) }

// Each slab's readings, for the views of one piece.
fn Scanner.piece(self, number: Int) -> List<List<Sums>> {
  first = number * views_per_piece
  beams = List.filled_by(
    min(views_per_piece, @angles - first),
    k => Beam(View(@size, first + k, @angles)),
  )
  var by_slab = @slabs.map(slab => project(slab, beams))
  add_noise(edit by_slab, first * detector_count(@size), @slices, @photons, @seed)
  by_slab
}

// The sums by view and then by detector.
simd fn project(slab: Slab, beams: [Beam]) -> List<Sums> {
  proved require slab.has_air_borders()

  simd512.enable()

  var sums = List<Sums>()
  sums.reserve(beams.size * detector_count(slab.size))
  for shadow in passes.project(slab, beams) {
    for detector in 0..detector_count(slab.size) { sums.push(shadow.at(detector)) }
  }

  sums
}

// Turns each slab's sums of the rays from `first_ray` on into what their detectors measure.
simd fn add_noise(
  edit by_slab: [List<Sums>],
  first_ray: Int,
  slices: Extent,
  photons: Photons,
  seed: u64,
) {
  simd512.enable()

  // The lanes after the last slice have no sum and no deviation, so they go on reading zero.
  var deviations = List.filled(depth(slices) * lanes, 0.0)
  for ray in 0..by_slab[0].size {
    // Each ray has its own generator, so its noise doesn't depend on which thread takes it.
    var rng = random.stream(seed, first_ray + ray)
    for edit deviation in deviations[..slices] { deviation = rng.normal() }
    for number, edit readings in by_slab {
      edit sums = readings[ray]
      drawn = deviations.chunk(number, lanes)
      if not estimate_readings(edit sums, photons, drawn) { measure_all(edit sums, photons, drawn) }
    }
  }
}

// Does what `measure_all` does, without its logarithms, or returns false if it can't be sure to.
inline fn estimate_readings(edit sums: Sums, photons: Photons, deviations: [F64]) -> Bool {
  require deviations.size == lanes

  spread_in_air = 1.0 / F64(photons).sqrt()
  var readings = [0.0; lanes], doubts: u32 = 0
  for k in 0..lanes {
    (reading, is_in_range) = estimate_reading(sums[k], spread_in_air, deviations[k])
    readings[k] = reading.round_half_even()
    is_sure = is_in_range & series.is_clear(reading)
    doubts |= if is_sure { 0 } else { u32(1) << k }
  }

  if doubts != 0 { return false }
  for k in 0..lanes {
    sums[k] = i32(readings[k].to_int_clamped(i32.min_value(), i32.max_value()))
  }

  true
}

// Estimates `exact_reading`, and says whether the series hold there. A count that's a small share
// above its expected value takes the logarithm of that share off the sum.
inline fn estimate_reading(sum: i32, spread_in_air: F64, deviation: F64) -> (F64, Bool) {
  exponent = F64(sum) * (0.5 / opaque_sum)
  spread = spread_in_air * series.exp(exponent)
  excess = deviation * spread

  // With at least one photon expected, the count is above the least that a detector reports.
  is_in_range =
    (exponent.abs() <= series.max_exponent) & (spread <= 1.0) & (excess.abs() <= series.max_excess)
  (series.log1p(excess).mul_add(-opaque_sum, F64(sum)), is_in_range)
}

simd fn measure_all(edit sums: Sums, photons: Photons, deviations: [F64]) {
  require deviations.size == lanes

  for k in 0..lanes { sums[k] = measure(sums[k], photons, deviations[k]) }
}

inline fn measure(sum: i32, photons: Photons, deviation: F64) -> i32 {
  measured = exact_reading(sum, photons, deviation)
  i32(measured.round().to_int() else panic("the count is positive and finite"))
}

// Counts the photons that get through, and works the sum out again from that count. The count's
// noise is the normal approximation to a Poisson distribution, and `deviation` is its draw.
inline fn exact_reading(sum: i32, photons: Photons, deviation: F64) -> F64 {
  expected = F64(photons) * (-F64(sum) / opaque_sum).exp()

  // A detector that counts nothing reports half a photon, since zero has no logarithm.
  counted = max(expected + deviation * expected.sqrt(), 0.5)
  opaque_sum * (F64(photons) / counted).ln()
}
