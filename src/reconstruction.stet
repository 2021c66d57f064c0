// Recovers a volume from its scan, by the algebraic method with ordered subsets. Each step projects
// the estimate at a few angles, and back-projects what's missing from the measurements.
//
// It's all done in integers, so the result can't depend on the order of a sum.
part any_order

import ./geometry { Extent, all_views, unit_weight }
import ./passes { Beam, Correction, Corrections, Shadow, Subset, Sums, max_views }
import ./sinograms { Sinogram, Sinograms }
import ./slab { Slab, Tile, is_on_back, slice_in }
import ./volume { Volume, lanes, max_density }

// A round uses each of the scan's angles once.
pub type Rounds = Int where it >= 1

// A correction counts sixteenths of a unit of density, and a weight counts 32nds of 128ths of a
// voxel. So a voxel's change is the high half of its sum, which is cheap to pick out.
const correction_scale = 16
const sum_bits = (unit_weight * passes.fineness * correction_scale).trailing_zeros()

// The binary places of the factor that turns a missing sum into a correction.
const gain_bits = 30
type Gain = i32 where 0 <= it <= 1 << 25

// The angles that one step uses, as each pass needs them.
data Step { angles: List<Int>, beams: List<Beam>, subset: Subset }

// The steps of a round, which are the same for every slab.
pub type Problem { size: Extent, steps: List<Step> }

pub fn Problem.new(scan: Sinograms) -> Problem {
  views = all_views(scan.size, scan.angles)
  steps = subsets(scan.angles).map(angles => Step {
    angles,
    beams: angles.map(angle => Beam(views[angle])),
    subset: Subset(angles.map(angle => views[angle])),
  })

  Problem { size: scan.size, steps }
}

// Some rounds of work on one slab, which has had `done` of them.
pub type Turn { number: Int, done: Size, rounds: Size, sinogram: Sinogram, estimate: Estimate? }

pub fn Problem.work(self, take turn: Turn) -> Turn {
  claim result.number == old turn.number and result.sinogram == old turn.sinogram
  claim result.rounds == old turn.rounds and result.done == old turn.done + old turn.rounds
  claim result.estimate is not none
  claim if @is_on_course(old turn) { @is_on_course(result) }

  spec given = turn
  var estimate = (take turn.estimate) else Estimate(@size)
  for round in 0..turn.rounds {
    invariant if @is_on_course(given) {
      @estimate_after(given.sinogram, given.done + round) == estimate
    }

    estimate.run_round(turn.sinogram, @steps)
  }

  Turn {
    number: turn.number,
    done: turn.done + turn.rounds,
    rounds: turn.rounds,
    sinogram: take turn.sinogram,
    estimate,
  }
}

// The turns that are waiting for a thread, and the slabs that are finished. No ray leaves its
// slice, so each slab is reconstructed by itself, and the order of the turns can't change the
// volume.
pub type Agenda {
  size: Extent,
  slices: Extent,
  rounds: Rounds,
  waiting: Deque<Turn>,
  finished: List<Slab?>,
}

pub fn Agenda.new(take scan: Sinograms, rounds: Rounds, threads: Int) -> Agenda {
  require threads >= 1
  claim result.size == old scan.size
    and result.slices == old scan.slices
    and result.rounds == rounds
  claim result.finished.size == old scan.by_slab.size
    and every slab in result.finished { slab is none }
  claim result.waiting.size == old scan.by_slab.size
    and every number, turn in result.waiting.items() {
      turn.is_first(number, (old scan).by_slab[number], rounds)
    }

  // If the slabs can't be shared evenly, they take turns a round at a time, so that all of the
  // threads are busy to the end. Otherwise each stays in one core's cache.
  Sinograms { size, slices, by_slab, .. } = take scan
  slabs = by_slab.size
  rounds_per_turn = if slabs > threads and slabs % threads != 0 { 1 } else { rounds }
  var waiting = Deque<Turn>()
  for number, sinogram in take by_slab {
    invariant waiting.size == number
      and every at, turn in waiting.items() { turn.is_first(at, (old scan).by_slab[at], rounds) }

    waiting.push_back(Turn { number, done: 0, rounds: rounds_per_turn, sinogram, estimate: none })
  }

  Agenda { size, slices, rounds, waiting, finished: List<Slab?>.filled(slabs, none) }
}

pub fn Agenda.next(edit self) -> Turn? { @waiting.pop_front() }

pub fn Agenda.finish(edit self, take turn: Turn) {
  if turn.done < @rounds {
    @waiting.push_back(turn)
    return
  }

  estimate = (take turn.estimate) else panic("a turn leaves an estimate")
  @finished[turn.number] = take estimate.slab
}

// The volume, once every turn is finished.
pub fn Agenda.volume(take self) -> Volume { stacked(@size, @slices, @finished) }

fn stacked(size: Extent, height: Extent, slabs: [Slab?]) -> Volume {
  var volume = Volume.empty(size, height)
  slab_size = lanes * size * size
  volume.densities.parallel_chunks(slab_size, (start, edit slices) => {
    slab = slabs[start / slab_size] else panic("every slab is finished")
    slab.unfold(edit slices)
  })

  volume
}

// Deals the angles into subsets, each of which is spread over the half turn. Similar views repeat
// each other's corrections, so the subsets are visited in jumps of about the golden section.
fn subsets(angles: Extent) -> List<List<Int>> {
  count = angles.ceil_div(max_views)
  var jump = count * 382 / 1000 + 1
  while jump.gcd(count) != 1 { jump += 1 }
  List.filled_by(count, step => {
    first = step * jump % count
    List.filled_by((angles - first).ceil_div(count), k => first + k * count)
  })
}

// One slab of the estimate, and its shadows in the views of the next step.
type Estimate { slab: Slab, shadows: List<Shadow>, corrections: Corrections }
  claim @slab.has_air_borders()

fn Estimate.new(size: Extent) -> Estimate {
  shadows = List.filled(max_views, Shadow(size))
  Estimate { slab: Slab.empty(size), shadows, corrections: Corrections(size) }
}

// Each tile is projected for the next step as soon as it's corrected, while it's still in the
// cache.
fn Estimate.run_round(edit self, sinogram: Sinogram, steps: [Step]) {
  for index, step in steps {
    for place, angle in step.angles {
      readings = sinogram.view(@slab.size, angle)
      compare(readings, edit @shadows[place], step.subset, place, edit @corrections)
    }

    size = @slab.size
    for edit tile in @slab.tiles {
      apply(edit tile, step.subset, @corrections)
      tile.trim(size)
      for place, beam in steps[(index + 1) % steps.size].beams { @shadows[place].add(tile, beam) }
    }
  }
}

// A view's readings are too few for the processor to fetch them ahead by itself.
const prefetch_distance = 24

simd fn compare(
  readings: [Sums],
  edit shadow: Shadow,
  subset: Subset,
  place: Int,
  edit corrections: Corrections,
) {
  // What a ray is missing is spread over the width of a slice, and shared among the views.
  view = subset.views[place]
  gain: Gain = i32((correction_scale << gain_bits) / (unit_weight * view.size * max_views))
  corrections.set(place, view, detector => {
    readings.prefetch(detector + prefetch_distance)
    correction(readings[detector], shadow.remove(detector), gain)
  })
}

// Only a reading that no volume could explain is cut short, and that just makes its step smaller.
inline fn correction(measured: Sums, projected: Sums, gain: Gain) -> Correction {
  // A difference that doesn't fit in 32 bits is far beyond the largest correction anyway.
  var missing = [i32(0); lanes], scaled = [i32(0); lanes], out: Correction = [0; lanes]
  for k in 0..lanes { missing[k] = measured[k].saturating_sub(projected[k]) }
  for k in 0..lanes {
    scaled[k] = i32((Int(missing[k]) * Int(gain) + (1 << (gain_bits - 1))) >> gain_bits)
  }

  for k in 0..lanes { out[k] = scaled[k].clamp(-32_768, 32_767) }
  out
}

// No density is negative. Most of a scroll is air, so that rule removes most of the streaks that
// come from having few angles.
simd fn apply(edit tile: Tile, subset: Subset, corrections: Corrections) {
  claim if (old tile).has_air_border() { tile.has_air_border() }

  half: i32 = 1 << (sum_bits - 1)  // Starting from this rounds each change to the nearest.
  passes.back_project(edit tile, subset, corrections, half, (_, _, sums, edit cell) => {
    var changes = [i16(0); 2 * lanes]
    for k in 0..2 * lanes {
      changes[k] = if is_on_back(k) {
        i16(sums[1][slice_in(k)] >> sum_bits)
      } else {
        i16(sums[0][slice_in(k)] >> sum_bits)
      }
    }

    for k in 0..2 * lanes {
      cell[k] = cell[k].saturating_add(changes[k]).clamp(0, max_density)
    }
  })
}
