// Unrolls the sheet in a volume into a flat page.
//
// This uses floats, but each value is worked out by one thread in a fixed order.
import parallel
import ./section { Point, Section }
import ./sheet
import ./volume { Density, Volume }

// A row is a slice, and a column is a distance from the sheet's outer end.
pub data Page { width: Size, height: Size, densities: List<Density> }
  where densities.size == width * height

// A place on the sheet, and the direction through the sheet there.
data Probe { point: Point, normal: Point }

// The sheet bends slowly, so its place is averaged over this many slices or columns to each side.
const guide_reach = 2
const column_reach = 6

pub fn Page.at(self, x: Int, y: Int) -> Density {
  require 0 <= x < @width, 0 <= y < @height

  @densities[y * @width + x]
}

// Finds the sheet in the middle slices, and then tracks it to the top and to the bottom. A probe
// only moves through the sheet and never along it, which keeps the columns straight.
pub fn unroll(volume: Volume) -> Page {
  middle = volume.slices / 2
  guide =
    Section(volume, max(middle - guide_reach, 0), min(middle + guide_reach + 1, volume.slices))
  probes = probes_along(sheet.follow(guide))
  (upward, downward) = parallel.both_complete(
    () => track(volume, probes, List.filled_by(middle, k => middle - 1 - k)),
    () => track(volume, probes, List.filled_by(volume.slices - middle, k => middle + k)),
  )

  rows = upward.reversed() + downward
  Page { width: probes.size, height: volume.slices, densities: rows.flatten() }
}

fn probes_along(points: [Point]) -> List<Probe> {
  List.filled_by(points.size, at => {
    chord = points[min(at + 3, points.size - 1)].from(points[max(at - 3, 0)])
    direction = chord.unit() else fail sheet.Lost.no_sheet  // The path has folded back on itself.
    Probe { point: points[at], normal: direction.perpendicular() }
  })
}

// Returns the page's row for each of these slices, each of which is next to the one before.
fn track(volume: Volume, take probes: List<Probe>, slices: [Int]) -> List<List<Density>> {
  var rows = List<List<Density>>()
  for z in slices {
    section = Section(volume, z, z + 1)
    offsets = probes.map(probe => sheet.offset_to_middle(section, probe.point, probe.normal))
    for at, edit probe in probes {
      probe.point = probe.point.moved(probe.normal, mean_near(offsets, at))
    }

    rows.push(probes.map(probe => density_through(section, probe)))
  }

  rows
}

// The weights have to taper. With equal ones, some ripples would be corrected the wrong way, and
// grow with each slice until the sheet was lost.
fn mean_near(offsets: [F64], center: Int) -> F64 {
  var total = 0.0, weights = 0.0
  for at in max(center - column_reach, 0)..min(center + column_reach + 1, offsets.size) {
    weight = F64(column_reach + 1 - (at - center).abs())
    total += weight * offsets[at]
    weights += weight
  }

  total / weights
}

// Ink soaks through the sheet, so this averages over its whole thickness, with a little air on each
// side. A narrower average would show stripes where the sheet crosses the grid.
fn density_through(section: Section, probe: Probe) -> Density {
  mean = section.mean_along(probe.point, probe.normal, 2)
  i16(mean.round().to_int() else panic("a mean of densities is finite"))
}
