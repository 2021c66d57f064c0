// Whole scans, for tests to compare with.
import ./geometry { detector_count }
import ./passes { Sums }
import ./scan { Scan }
import ./sinograms { Sinograms }

// The reverse of `Sinograms.of`.
pub fn joined(measured: Sinograms) -> Scan {
  var readings = List<Sums>()
  for angle in 0..measured.angles {
    for detector in 0..detector_count(measured.size) {
      for sinogram in measured.by_slab {
        readings.push(sinogram.view(measured.size, angle)[detector])
      }
    }
  }

  Scan { size: measured.size, slices: measured.slices, angles: measured.angles, readings }
}

// What `--every` has to give: the first angle and every Nth after it, with their readings as they
// were measured.
pub fn plain_thinned(scan: Scan, interval: Int) -> Scan {
  var readings = List<Sums>(), angles = 0
  for angle in 0..scan.angles by interval {
    readings.extend(scan.readings.chunk(angle, scan.readings.size / scan.angles))
    angles += 1
  }

  Scan { size: scan.size, slices: scan.slices, angles, readings }
}
