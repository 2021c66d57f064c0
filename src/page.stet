// Unrolls the sheet in a volume into a flat page.
//
// This uses floats, but each value is worked out by one thread in a fixed order.
part tracking

import parallel
import cpu/simd
import cpu/simd512
import ./geometry { Extent, max_extent }
import ./section { Point, Section }
import ./sheet
import ./volume { Density, Volume }

// A row is a slice, and a column is a distance from the sheet's outer end.
pub data Page { width: Size, height: Size, densities: List<Density> }
  where densities.size == width * height

// A place on the sheet, and the direction through the sheet there.
data Probe { point: Point, normal: Point }

// The sheet bends slowly, so its place is averaged over this many slices or columns to each side.
const guide_reach = 2
const column_reach = 6

pub fn Page.at(self, x: Int, y: Int) -> Density {
  require 0 <= x < @width, 0 <= y < @height

  @densities[y * @width + x]
}

// Finds the sheet in the middle slices, and then tracks it to the top and to the bottom. A probe
// only moves through the sheet and never along it, which keeps the columns straight.
pub fn unroll(volume: Volume) -> Page {
  middle = volume.slices / 2
  guide =
    Section(volume, max(middle - guide_reach, 0), min(middle + guide_reach + 1, volume.slices))
  probes = probes_along(sheet.follow(guide))
  var densities = List<Density>.filled(probes.size * volume.slices, 0)
  parallel.parts(edit densities, [0, middle * probes.size, densities.size], (half, edit rows) => {
    var tracker = Tracker(volume.size, probes)
    for k in 0..rows.size / probes.size {
      (z, row) = if half == 0 { (middle - 1 - k, middle - 1 - k) } else { (middle + k, k) }
      tracker.follow(volume.slice(z), edit rows.chunk(row, probes.size))
    }
  })

  Page { width: probes.size, height: volume.slices, densities }
}

fn probes_along(points: [Point]) -> List<Probe> {
  List.filled_by(points.size, at => {
    chord = points[min(at + 3, points.size - 1)].from(points[max(at - 3, 0)])
    direction = chord.unit() else fail sheet.Lost.no_sheet  // The path has folded back on itself.
    Probe { point: points[at], normal: direction.perpendicular() }
  })
}
