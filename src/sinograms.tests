import ./plain_scans { joined, plain_thinned }
import ./scanner { Scanner }
import ./volume { Volume }

type SmallSize = Int where 1 <= it <= 5
type FewSlices = Int where 1 <= it <= 40
type FewAngles = Int where 1 <= it <= 7

// No two of its blocks are alike.
fn numbered_scan(size: Int, slices: Int, angles: Int) -> Scan {
  blocks = angles * detector_count(size) * depth(slices)
  Scan { size, slices, angles, readings: List.filled_by(blocks, block => [i32(block); 16]) }
}

test "each slab gets its own readings, and they join up again" {
  readings = List.filled_by(3 * 5 * 2, block => [i32(block); 16])
  scan = Scan { size: 1, slices: 17, angles: 3, readings }
  expect Sinograms.of(scan).by_slab[1].view(1, 2).map(sums => sums[0]) == [21, 23, 25, 27, 29]
  expect joined(Sinograms.of(scan)) == scan
}

test "every 4th of 12 angles is the 1st, the 5th and the 9th" {
  thinned = joined(Sinograms.of(numbered_scan(1, 1, 12)).thinned(4))
  expect thinned.angles == 3
  expect thinned.readings.map(sums => sums[0])
    == [0, 1, 2, 3, 4, 20, 21, 22, 23, 24, 40, 41, 42, 43, 44]
}

test "a thinned scan is the one that has only those angles" (
  size: SmallSize,
  slices: FewSlices,
  kept: FewAngles,
  interval: FewAngles,
) {
  scan = numbered_scan(size, slices, kept * interval)
  expect Sinograms.of(scan).thinned(interval) == Sinograms.of(plain_thinned(scan, interval))
}

test "a scan that's in the scanner's pieces thins just as the plain version says" (
  slices: FewSlices,
  kept: FewAngles,
  interval: FewAngles,
  seed: u64,
) {
  measured = Scanner(Volume.empty(2, slices), kept * interval, 1000, seed).scan()
  expect joined(measured.thinned(interval)) == plain_thinned(joined(measured), interval)
}

test "an interval that doesn't divide the angles is refused" {
  interval = each(5, 8, 11, 13, 24, Int.max_value())
  expect Sinograms.of(numbered_scan(1, 1, 12)).thinned(interval) fails Uneven { angles: 12 }
}
