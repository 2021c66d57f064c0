// Proves that neither the count of threads nor the order of the turns can change the volume.
part of reconstruction

pub proof fn the_schedule_cannot_change_the_volume(
  scan: Sinograms,
  rounds: Rounds,
  a: Schedule,
  b: Schedule,
) {
  claim if take_turns(scan, rounds, a) returns one and take_turns(scan, rounds, b) returns other {
    one.finished == other.finished and one.volume() == other.volume()
  }
}

// Each choice is the place of the turn that ends next, among those that have begun. One that's
// beyond them begins another turn, if any is waiting.
pub data Schedule { threads: Int where it >= 1, choices: List<Size> }

// Makes the calls that `parallel.work_through` makes for main, in any order that it could.
pub fn take_turns(scan: Sinograms, rounds: Rounds, schedule: Schedule) -> Agenda {
  claim result.size == scan.size and result.slices == scan.slices and result.rounds == rounds
  claim result.waiting.size == 0 and result.finished.size == scan.by_slab.size

  // Each slab is in its own place, and has had exactly that many rounds on its own readings.
  claim every number, slab in result.finished {
    Problem(scan).gives(scan.by_slab, rounds, number, slab)
  }

  problem = Problem(scan)
  var agenda = Agenda(scan, rounds, schedule.threads)
  var begun = List<Turn>()
  var choices = schedule.choices.reversed()
  loop {
    invariant every turn in agenda.waiting.items() { problem.is_due(turn, scan.by_slab, rounds) }
    invariant every turn in begun { problem.is_due(turn, scan.by_slab, rounds) }
    invariant every number, slab in agenda.finished {
      slab is none or problem.gives(scan.by_slab, rounds, number, slab)
    }

    invariant every number, slab in agenda.finished {
      slab is not none
        or agenda.waiting.items().count(turn => turn.number == number)
            + begun.count(turn => turn.number == number)
          > 0
    }

    choice = choices.pop() else 0
    if choice >= begun.size and agenda.next() is some(turn) {
      begun.push(turn)
    } else if begun.is_empty() {
      return agenda
    } else {
      agenda.finish(problem.work(begun.remove(choice % begun.size)))
    }
  }
}

// A slab's estimate after this many rounds in a row, or none if one of them panics.
spec fn Problem.estimate_after(self, sinogram: Sinogram, rounds: Int) -> Estimate? {
  if rounds <= 0 { return first_estimate(@size) }
  next_estimate(try @estimate_after(sinogram, rounds - 1), sinogram, @steps)
}

// To a proof, an optional result is none if the call doesn't return.
fn first_estimate(size: Extent) -> Estimate? { Estimate(size) }

fn next_estimate(before: Estimate, sinogram: Sinogram, steps: [Step]) -> Estimate? {
  var estimate = copy before
  estimate.run_round(sinogram, steps)
  estimate
}

spec fn Problem.gives(self, by_slab: [Sinogram], rounds: Int, number: Int, slab: Slab?) -> Bool {
  by_slab.get(number) is some(sinogram)
    and @estimate_after(sinogram, rounds) is some(estimate)
    and slab == estimate.slab
}

spec fn Problem.is_on_course(self, turn: Turn) -> Bool {
  if turn.estimate is none {
    turn.done == 0
  } else {
    turn.estimate == @estimate_after(turn.sinogram, turn.done)
  }
}

spec fn Turn.is_first(self, number: Int, sinogram: Sinogram, rounds: Int) -> Bool {
  @number == number
    and @sinogram == sinogram
    and @done == 0
    and @estimate is none
    and (@rounds == 1 or @rounds == rounds)
}

// Whether a turn is still to be worked, and won't take its slab past the last round.
spec fn Problem.is_due(self, turn: Turn, by_slab: [Sinogram], rounds: Int) -> Bool {
  by_slab.get(turn.number) == turn.sinogram
    and @is_on_course(turn)
    and turn.done < rounds
    and (turn.rounds == 1 or turn.done + turn.rounds == rounds)
}
