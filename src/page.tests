import random
import ./scroll { Roll }

fn mean_density(page: Page, left: Int, top: Int, width: Int, height: Int) -> Int {
  var total = 0
  for y in top..top + height {
    for x in left..left + width { total += page.at(x, y) }
  }

  total / (width * height)
}

test "the page stays on the sheet, from the top of a tall scroll to its bottom" {
  page = unroll(Roll(64, 200, each(1, 2)).written([]))
  expect page.height == 200

  // The darkest blotch averages 978, and sampling across the grid can take a tenth off that.
  for y in 3..197 {
    for x in 3..page.width - 3 { expect page.at(x, y) > 880 }
  }
}

test "a letter comes out upright and not mirrored, whichever way the scroll is rolled" {
  roll = Roll(64, 30, u64(each(1..=6)))
  (inked, blank) = (unroll(roll.written(['L'])), unroll(roll.written([])))

  // Each is a patch of the letter's cell, whose left edge is near column 12.
  [stem, foot, upper_right] = [(10, 8, 6, 10), (16, 20, 4, 2), (17, 8, 6, 10)].map(patch => {
    (left, top, width, height) = patch
    mean_density(inked, left, top, width, height) - mean_density(blank, left, top, width, height)
  }) else panic("there are three patches")

  expect stem > 30
  expect foot > 100
  expect upper_right.abs() < 10
}

// The plain version of `Tracker`, which returns the page's row for each of these slices.
fn plain_track(volume: Volume, take probes: List<Probe>, slices: [Int]) -> List<List<Density>> {
  var rows = List<List<Density>>()
  for z in slices {
    section = Section(volume, z, z + 1)
    offsets = probes.map(probe => sheet.offset_to_middle(section, probe.point, probe.normal))
    for at, edit probe in probes {
      probe.point = probe.point.moved(probe.normal, mean_near(offsets, at))
    }

    rows.push(probes.map(probe => density_through(section, probe)))
  }

  rows
}

fn mean_near(offsets: [F64], center: Int) -> F64 {
  var total = 0.0, weights = 0.0
  for at in max(center - column_reach, 0)..min(center + column_reach + 1, offsets.size) {
    weight = F64(column_reach + 1 - (at - center).abs())
    total += weight * offsets[at]
    weights += weight
  }

  total / weights
}

fn density_through(section: Section, probe: Probe) -> Density {
  mean = section.mean_along(probe.point, probe.normal, 2)
  i16(mean.round().to_int() else panic("a mean of densities is finite"))
}

fn fast_track(volume: Volume, probes: [Probe], slices: [Int]) -> List<List<Density>> {
  var tracker = Tracker(volume.size, probes)
  slices.map(z => {
    var row = List<Density>.filled(probes.size, 0)
    tracker.follow(volume.slice(z), edit row)
    row
  })
}

test "a page is what the plain version tracks" {
  volume = Roll(64, 31, each(1, 2)).written(['A', 'B'])
  probes = probes_along(sheet.follow(Section(volume, 13, 18)))
  upward = plain_track(volume, probes, List.filled_by(15, k => 14 - k))
  downward = plain_track(volume, probes, List.filled_by(16, k => 15 + k))
  expect unroll(volume).densities == (upward.reversed() + downward).flatten()
}

test "probes anywhere, even outside the slice, move as in the plain version" (
  seed: u64,
  count: u8,
) {
  var rng = random.new(seed)
  size = 1 + rng.below(9)
  var volume = Volume.empty(size, 4)
  for edit density in volume.densities { density = i16(max(rng.between(-2000, 4095), 0)) }
  probes = List.filled_by(1 + count % 70, _ => {
    angle = 7.0 * rng.float()
    point = Point { x: 20.0 * rng.float() - 6.0, y: F64(rng.between(-6, 14)) }
    Probe { point, normal: Point { x: angle.cos(), y: angle.sin() } }
  })

  expect fast_track(volume, probes, [0, 1, 2, 3]) == plain_track(volume, probes, [0, 1, 2, 3])
}
