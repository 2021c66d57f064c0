// Proves that thinning a scan gives exactly the scan that has only those angles.
part of sinograms

pub proof fn thinning_gives_the_smaller_scan(
  measured: Sinograms,
  scan: Scan,
  smaller: Scan,
  interval: Interval,
) {
  require measured.holds(scan), has_only_every_nth(smaller, scan, interval)
  claim if measured.thinned(interval) returns thinned { thinned.holds(smaller) }

  if measured.thinned(interval) returns thinned {
    prove thinned.angles == smaller.angles
    if interval == 1 {
      prove every number, sinogram in measured.by_slab {
        sinogram.is_every_nth(sinogram, scan.size, scan.angles, 1)
      }
    }

    prove every number, kept in thinned.by_slab {
      is_share(kept.pieces[0], number, depth(scan.slices), smaller.readings, smaller.readings.size)
    } by {
      a_slab_has_its_share(kept, measured.by_slab[number], number, scan, smaller, interval)
    }
  }
}

// Whether `smaller` is the first angle of `scan` and every Nth after it, and nothing else.
spec fn has_only_every_nth(smaller: Scan, scan: Scan, interval: Int) -> Bool {
  smaller.size == scan.size
    and smaller.slices == scan.slices
    and smaller.angles * interval == scan.angles
    and every angle in 0..smaller.angles {
      every detector in 0..detector_count(scan.size) {
        every slab in 0..depth(scan.slices) {
          block_in(smaller, angle, detector, slab)
            == block_in(scan, angle * interval, detector, slab)
        }
      }
    }
}

spec fn block_in(scan: Scan, angle: Int, detector: Int, slab: Int) -> Sums? {
  scan.readings.get((angle * detector_count(scan.size) + detector) * depth(scan.slices) + slab)
}

// Whether this has `angles` views and no more, and view k is view k * interval of `whole`.
spec fn Sinogram.is_every_nth(
  self,
  whole: Sinogram,
  size: Extent,
  angles: Int,
  interval: Int,
) -> Bool {
  rays = detector_count(size)
  @views_per_piece == angles
    and @pieces.size == 1
    and @pieces[0].size == angles * rays
    and every angle in 0..angles {
      whole.has_view(size, angle * interval, @pieces[0][angle * rays..(angle + 1) * rays])
    }
}

spec fn Sinogram.has_view(self, size: Extent, angle: Int, readings: [Sums]) -> Bool {
  start = angle % @views_per_piece * detector_count(size)
  @pieces.get(angle / @views_per_piece) is some(piece)
    and 0 <= start <= piece.size - detector_count(size)
    and piece[start..start + detector_count(size)] == readings
}

proof fn a_slab_has_its_share(
  kept: Sinogram,
  whole: Sinogram,
  number: Int,
  scan: Scan,
  smaller: Scan,
  interval: Interval,
) {
  spec slabs = depth(scan.slices)
  spec rays = detector_count(scan.size)

  require 0 <= number < slabs, has_only_every_nth(smaller, scan, interval)
  require whole.views_per_piece == scan.angles, whole.pieces.size == 1
  require is_share(whole.pieces[0], number, slabs, scan.readings, scan.readings.size)
  require kept.is_every_nth(whole, scan.size, smaller.angles, interval)

  claim is_share(kept.pieces[0], number, slabs, smaller.readings, smaller.readings.size)

  prove every ray, block in kept.pieces[0] {
    smaller.readings.get(ray * slabs + number) == block
  } by {
    spec angle = ray / rays
    spec detector = ray % rays
    prove 0 <= angle < smaller.angles and 0 <= angle * interval < scan.angles
    prove whole.has_view(
      scan.size,
      angle * interval,
      kept.pieces[0][angle * rays..(angle + 1) * rays],
    )
    prove block == block_in(scan, angle * interval, detector, number)
    prove block == block_in(smaller, angle, detector, number)
  }
}
