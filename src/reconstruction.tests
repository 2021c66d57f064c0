import random
import ./geometry { View, detector_count, one }
import ./one_thread { reconstruct_on_one_thread }
import ./scan { Scan }
import ./scanner
import ./volume { depth }

type SmallSize = Int where 1 <= it <= 9
type FewSlices = Int where 1 <= it <= 18
type FewAngles = Int where 1 <= it <= 10

// Visits the weights of one view, as a voxel's index within a slice, a detector and a weight.
fn each_weight(view: View, visit: fn(Int, Int, Int)) {
  for at in 0..view.size * view.size {
    (x, y) = (at % view.size, at / view.size)
    near = view.position(x, y) / one
    for detector in near..near + 2 { visit(at, detector, view.weight(x, y, detector)) }
  }
}

// The update rule, one voxel and one weight at a time.
fn plain_reconstruct(scan: Scan, rounds: Int) -> Volume {
  (size, detectors) = (scan.size, detector_count(scan.size))
  gain = (16 << 30) / (128 * size * 4)
  var estimate = Volume.empty(size, scan.slices)
  for z in 0..scan.slices {
    edit slice = estimate.densities.chunk(z, size * size)
    for _ in 0..rounds {
      for angles in subsets(scan.angles) {
        var sums = List.filled(size * size, 0)
        for angle in angles {
          view = View(size, angle, scan.angles)
          var missing = List.filled_by(detectors, detector => {
            Int(scan.readings[(angle * detectors + detector) * depth(scan.slices) + z / 16][z % 16])
          })

          each_weight(view, (at, detector, weight) => { missing[detector] -= weight * slice[at] })
          each_weight(view, (at, detector, weight) => {
            sums[at] += weight
              * ((missing[detector] * gain + (1 << 29)) >> 30).clamp(-32_768, 32_767)
          })
        }

        for at, sum in sums {
          slice[at] = i16((((sum + 1024) >> 11) + slice[at]).clamp(0, 4095))
        }
      }
    }
  }

  estimate
}

// Its readings are up to `bits` wide, so they range from faint to ones that no volume could
// explain.
fn random_scan(size: Int, slices: Int, angles: Int, bits: Int, seed: u32) -> Scan {
  var rng = random.new(seed)
  readings = List.filled_by(angles * detector_count(size) * depth(slices), _ => {
    var block = [i32(0); lanes]
    for edit reading in block { reading = i32(rng.between(-(1 << bits), (1 << bits) - 1)) }
    block
  })

  Scan { size, slices, angles, readings }
}

test "a reconstruction agrees with the plain version" (
  size: SmallSize,
  slices: FewSlices,
  angles: FewAngles,
  seed: u32,
) {
  measured = random_scan(size, slices, angles, 16 + seed % 16, seed)
  expect reconstruct_on_one_thread(Sinograms.of(measured), 2) == plain_reconstruct(measured, 2)
}

test "a reconstruction of several tiles agrees with the plain version" {
  measured = random_scan(258, 1, 5, each(25, 31), 1)
  expect reconstruct_on_one_thread(Sinograms.of(measured), 1) == plain_reconstruct(measured, 1)
}

// Eight angles include the axes and the diagonals. The second round starts from the shadows that
// the first one left.
test "two rounds on an odd slice of several tiles agree with the plain version" {
  set_time_limit(120s)
  measured = random_scan(each(131, 259), 1, 8, 25, 1)
  expect reconstruct_on_one_thread(Sinograms.of(measured), 2) == plain_reconstruct(measured, 2)
}

// A disc of papyrus, which has a denser spot in a different place in each slice.
fn spotted_disc() -> Volume {
  Volume.filled_by(16, 3, (x, y, z) => {
    if (x - 8).pow(2) + (y - 8).pow(2) > 36 { return 0 }
    if x / 2 == 3 + z and y / 2 == 4 { 2240 } else { 2000 }
  })
}

fn largest_error(estimate: Volume, truth: Volume) -> Int {
  var largest = 0
  for at, density in estimate.densities {
    largest = max(largest, (Int(density) - truth.densities[at]).abs())
  }

  largest
}

test "more rounds bring the estimate closer, until ink stands out" {
  truth = spotted_disc()
  measured = scanner.Scanner(truth, 30, Int.max_value(), 1).scan()
  errors =
    [1, 10, 100].map(rounds => largest_error(reconstruct_on_one_thread(measured, rounds), truth))
  expect errors[0] > errors[1] > errors[2]
  expect errors[2] < (2240 - 2000) / 2  // Every voxel is on the right side of halfway.
}

test "a scan of nothing gives an empty volume" {
  empty = Volume.empty(9, 2)
  expect reconstruct_on_one_thread(scanner.Scanner(empty, 5, Int.max_value(), 1).scan(), 3) == empty
}

test "a round uses each angle once" {
  for angles in 1..=1024 {
    steps = subsets(angles)
    expect steps.all(step => 1 <= step.size <= max_views)
    expect steps.flatten().sorted() == List.filled_by(angles, angle => angle)
  }
}

test "readings that no volume could explain drive the estimate to its limits" {
  size = each(1, 6)
  (reading, density) = each((i32.min_value(), 0), (i32.max_value(), max_density))
  readings = List.filled(5 * detector_count(size), [reading; lanes])
  estimate =
    reconstruct_on_one_thread(Sinograms.of(Scan { size, slices: 1, angles: 5, readings }), 2)
  expect estimate.densities.all(found => found == density)
}

test "turns give the same volume, however they overlap" (seed: u32, threads: u8) {
  measured = Sinograms.of(random_scan(4, 70, 5, 20, seed))
  problem = Problem(measured)
  var agenda = Agenda(measured, 3, 1 + threads % 6), begun = List<Turn>(), rng = random.new(seed)
  loop {
    if (begun.is_empty() or rng.chance(0.6)) and agenda.next() is some(turn) {
      begun.push(turn)
    } else if begun.is_empty() {
      break
    } else {
      agenda.finish(problem.work(begun.swap_remove(rng.below(begun.size))))
    }
  }

  expect agenda.volume() == reconstruct_on_one_thread(measured, 3)
}

test "every schedule that the proof is about comes to an end" (
  seed: u32,
  threads: u8,
  choices: List<u8>,
) {
  measured = random_scan(3, 70, 2, 20, seed)
  schedule = Schedule { threads: 1 + threads % 6, choices: choices.map(choice => Size(choice % 5)) }
  expect take_turns(Sinograms.of(measured), 3, schedule).volume() == plain_reconstruct(measured, 3)
}
