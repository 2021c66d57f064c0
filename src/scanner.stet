// Simulates a noisy X-ray scan.
import parallel
import random
import ./geometry { Extent, View, all_views, detector_count, unit_weight }
import ./passes { Sums }
import ./scan { Scan }
import ./slab { Slab }
import ./volume { Volume, depth, lanes }

// How many photons are sent along each ray. With fewer, a scan is noisier.
pub type Photons = Int where it >= 1

// The sum at which a ray keeps 1/e of its photons. That's about 100 voxels of papyrus.
const opaque_sum = 200_000.0 * F64(unit_weight)

// A thread takes a few views at once, since each can use the tile that the last left in its cache.
const views_per_chunk = 5

pub fn scan(volume: Volume, angles: Extent, photons: Photons, seed: u64) -> Scan {
  (size, slices) = (volume.size, volume.slices)
  slabs = parallel.filled_by(depth(slices), number => Slab.of(size, volume.slab_slices(number)))
  views = all_views(size, angles)
  view_size = detector_count(size) * slabs.size
  var readings = List.filled(angles * view_size, [i32(0); lanes])
  readings.parallel_chunks(views_per_chunk * view_size, (start, edit chunk) => {
    project(slabs, views[start / view_size..][..chunk.size / view_size], edit chunk)
    add_noise(edit chunk, start / slabs.size, slices, photons, seed)
  })

  Scan { size, slices, angles, readings }
}

fn project(slabs: [Slab], views: [View], edit readings: [Sums]) {
  beams = views.map(view => passes.Beam(view))
  for number, slab in slabs {
    detectors = detector_count(slab.size)
    for index, shadow in passes.project(slab, beams) {
      for detector in 0..detectors {
        readings[(index * detectors + detector) * slabs.size + number] = shadow.at(detector)
      }
    }
  }
}

// Turns the sums of the rays from `first_ray` on into what their detectors measure.
fn add_noise(edit readings: [Sums], first_ray: Int, slices: Extent, photons: Photons, seed: u64) {
  for ray in 0..readings.size / depth(slices) {
    // Each ray has its own generator, so its noise doesn't depend on which thread takes it.
    var rng = random.stream(seed, first_ray + ray)
    for z in 0..slices {
      edit reading = readings[ray * depth(slices) + z / lanes][z % lanes]
      reading = measure(reading, photons, rng.normal())
    }
  }
}

// Counts the photons that get through, and works the sum out again from that count. The count's
// noise is the normal approximation to a Poisson distribution, and `deviation` is its draw.
fn measure(sum: i32, photons: Photons, deviation: F64) -> i32 {
  expected = F64(photons) * (-F64(sum) / opaque_sum).exp()

  // A detector that counts nothing reports half a photon, since zero has no logarithm.
  counted = max(expected + deviation * expected.sqrt(), 0.5)
  measured = opaque_sum * (F64(photons) / counted).ln()
  i32(measured.round().to_int() else panic("the count is positive and finite"))
}
