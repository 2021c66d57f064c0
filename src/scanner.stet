// Simulates a noisy X-ray scan.
import random
import ./geometry { Extent, all_views, detector_count, unit_weight }
import ./passes
import ./scan { Scan }
import ./volume { Volume, depth, lanes }

// How many photons are sent along each ray. With fewer, a scan is noisier.
pub type Photons = Int where it >= 1

// The sum at which a ray keeps 1/e of its photons. That's about 100 voxels of papyrus.
const opaque_sum = 200_000.0 * F64(unit_weight)

pub fn scan(volume: Volume, angles: Extent, photons: Photons, seed: u64) -> Scan {
  (size, slices) = (volume.size, volume.slices)
  var readings = List.filled(angles * detector_count(size) * depth(slices), [i32(0); lanes])
  passes.project(volume, all_views(size, angles), edit readings, (ray, sums, edit out) => {
    // Each ray has its own generator, so its noise doesn't depend on which thread takes it.
    var rng = random.stream(seed, ray)
    for z in 0..slices {
      out[z / lanes][z % lanes] = measure(sums[z / lanes][z % lanes], photons, rng.normal())
    }
  })

  Scan { size, slices, angles, readings }
}

// Counts the photons that get through, and works the sum out again from that count. The count's
// noise is the normal approximation to a Poisson distribution, and `deviation` is its draw.
fn measure(sum: i32, photons: Photons, deviation: F64) -> i32 {
  expected = F64(photons) * (-F64(sum) / opaque_sum).exp()

  // A detector that counts nothing reports half a photon, since zero has no logarithm.
  counted = max(expected + deviation * expected.sqrt(), 0.5)
  measured = opaque_sum * (F64(photons) / counted).ln()
  i32(measured.round().to_int() else panic("the count is positive and finite"))
}
