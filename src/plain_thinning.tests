// What `--every` has to give, for tests to compare with.
import ./passes { Sums }
import ./scan { Scan }

// The first angle and every `stride`th after it, with their readings as they were measured.
pub fn plain_thinned(scan: Scan, stride: Int) -> Scan {
  var readings = List<Sums>(), angles = 0
  for angle in 0..scan.angles by stride {
    readings.extend(scan.readings.chunk(angle, scan.readings.size / scan.angles))
    angles += 1
  }

  Scan { size: scan.size, slices: scan.slices, angles, readings }
}
