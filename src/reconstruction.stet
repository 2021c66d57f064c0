// Recovers a volume from its scan, by the algebraic method with ordered subsets. Each step projects
// the estimate at a few angles, and back-projects what's missing from the measurements.
//
// It's all done in integers, so the result can't depend on the order of a sum.
import ./geometry { Extent, View, all_views, detector_count, unit_weight }
import ./passes { Corrections, Sums, max_views }
import ./scan { Scan }
import ./volume { Block, Volume, depth, lanes, max_density }

// A round uses each of the scan's angles once.
pub type Rounds = Int where it >= 1

// A correction counts sixteenths of a unit of density, and a weight counts 128ths of a voxel.
const correction_scale = 16
const sum_bits = (unit_weight * correction_scale).trailing_zeros()

// The binary places of the factor that turns a missing sum into a correction.
const gain_bits = 30

pub fn reconstruct(scan: Scan, rounds: Rounds) -> Volume {
  views = all_views(scan.size, scan.angles)
  steps = subsets(scan.angles)
  var estimate = Volume.empty(scan.size, scan.slices)
  for _ in 0..rounds {
    for angles in steps {
      correct(edit estimate, scan, angles, angles.map(angle => views[angle]))
    }
  }

  estimate
}

// Deals the angles into subsets, each of which is spread over the half turn. Similar views repeat
// each other's corrections, so the subsets are visited in strides of about the golden section.
fn subsets(angles: Extent) -> List<List<Int>> {
  count = angles.ceil_div(max_views)
  var stride = count * 382 / 1000 + 1
  while stride.gcd(count) != 1 { stride += 1 }
  List.filled_by(count, step => {
    first = step * stride % count
    List.filled_by((angles - first).ceil_div(count), k => first + k * count)
  })
}

fn correct(edit estimate: Volume, scan: Scan, angles: [Int], views: [View]) {
  blocks = depth(scan.slices)
  detectors = detector_count(scan.size)

  // What a ray is missing is spread over the width of a slice, and shared among the views.
  gain = i32((correction_scale << gain_bits) / (unit_weight * scan.size * max_views))
  var corrections = List.filled(views.size * detectors * blocks, [i16(0); lanes])
  passes.project(estimate, views, edit corrections, (ray, projected, edit out) => {
    at = (angles[ray / detectors] * detectors + ray % detectors) * blocks
    compare(scan.readings[at..at + blocks], projected, gain, edit out)
  })

  passes.back_project(corrections, views, blocks, edit estimate.blocks, (sums, edit row) => {
    apply(sums, edit row)
  })
}

// Only a reading that no volume could explain is cut short, and that just makes its step smaller.
simd fn compare(measured: [Sums], projected: [Sums], gain: i32, edit out: [Corrections]) {
  require measured.size == out.size, projected.size == out.size, 0 <= gain < 1 << gain_bits

  for block in 0..out.size {
    for k in 0..lanes {
      missing = Int(measured[block][k]) - Int(projected[block][k])
      correction = (missing * gain + (1 << (gain_bits - 1))) >> gain_bits
      out[block][k] = i16(correction.clamp(-32_768, 32_767))
    }
  }
}

// No density is negative. Most of a scroll is air, so that rule removes most of the streaks that
// come from having few angles.
simd fn apply(sums: [Sums], edit row: [Block]) {
  require sums.size == row.size

  for block in 0..row.size {
    for k in 0..lanes {
      change = ((sums[block][k] >> (sum_bits - 1)) + 1) >> 1  // This rounds to the nearest.
      row[block][k] = i16((i32(row[block][k]) + change).clamp(0, max_density))
    }
  }
}
