// A scan, with each slab's readings kept together. A step of the reconstruction then reads them in
// order, and they can be dropped as soon as their slab is finished.
part thinning_proof

import ./geometry { Extent, detector_count }
import ./passes { Sums }
import ./scan { Scan }
import ./volume { depth }

// One slab's readings, by angle and then by detector. They stay in the pieces that they were made
// in, which all have `views_per_piece` views, apart from the last.
pub data Sinogram { views_per_piece: Extent, pieces: List<List<Sums>> }

pub data Sinograms { size: Extent, slices: Extent, angles: Extent, by_slab: List<Sinogram> }
  where by_slab.size == depth(slices)

pub fn Sinogram.view(self, size: Extent, angle: Int) -> [Sums] {
  claim @has_view(size, angle, result)

  @pieces[angle / @views_per_piece].chunk(angle % @views_per_piece, detector_count(size))
}

// Whether this has a scan's shape, and each slab has all of its own readings in one piece.
pub spec fn Sinograms.holds(self, scan: Scan) -> Bool {
  @size == scan.size
    and @slices == scan.slices
    and @angles == scan.angles
    and every number, sinogram in @by_slab {
      sinogram.views_per_piece == @angles
        and sinogram.pieces.size == 1
        and is_share(sinogram.pieces[0], number, @by_slab.size, scan.readings, scan.readings.size)
    }
}

// Whether this is what one slab gets, when the first `count` readings are dealt to each in turn.
pub spec fn is_share(share: [Sums], number: Int, slabs: Int, readings: [Sums], count: Int) -> Bool {
  count <= share.size * slabs + number < count + slabs
    and every ray, block in share { readings.get(ray * slabs + number) == block }
}

pub fn Sinograms.of(scan: Scan) -> Sinograms {
  claim result.holds(scan)

  slabs = depth(scan.slices)
  by_slab = List.filled_by(slabs, number => {
    readings =
      List.filled_by(scan.readings.size / slabs, ray => scan.readings[ray * slabs + number])
    Sinogram { views_per_piece: scan.angles, pieces: [readings] }
  })

  Sinograms { size: scan.size, slices: scan.slices, angles: scan.angles, by_slab }
}

// The N of `--every`: how far it is from one angle that's used to the next.
pub type Interval = Int where it >= 1

// An interval doesn't divide this count of angles, so those that it picks wouldn't be evenly
// spaced.
pub data Uneven { angles: Int }

pub fn refuse_uneven(angles: Extent, interval: Interval) {
  claim fails == (angles % interval != 0)

  if angles % interval != 0 { fail Uneven { angles } }
}

// The scan that has only the first angle and every Nth after it. Each slab's other readings
// are dropped before the next slab's are copied.
pub fn Sinograms.thinned(take self, interval: Interval) -> Sinograms {
  claim fails == (old @angles % interval != 0)
  claim if interval == 1 { succeeds and result == old self }
  claim if succeeds {
    result.size == old @size
      and result.slices == old @slices
      and result.angles * interval == old @angles
  }

  claim if succeeds and interval > 1 {
    every number, sinogram in result.by_slab {
      sinogram.is_every_nth((old self).by_slab[number], result.size, result.angles, interval)
    }
  }

  refuse_uneven(@angles, interval)
  if interval == 1 { return self }

  Sinograms { size, slices, angles: all_angles, by_slab: whole } = take self
  angles = all_angles / interval
  var by_slab = List<Sinogram>()
  for sinogram in take whole { by_slab.push(sinogram.thinned(size, angles, interval)) }

  Sinograms { size, slices, angles, by_slab }
}

// Keeps `angles` views, in one piece.
fn Sinogram.thinned(self, size: Extent, angles: Extent, interval: Interval) -> Sinogram {
  claim result.is_every_nth(self, size, angles, interval)

  var readings = List<Sums>()
  readings.reserve(angles * detector_count(size))
  for angle in 0..angles { readings.extend(@view(size, angle * interval)) }

  Sinogram { views_per_piece: angles, pieces: [readings] }
}
