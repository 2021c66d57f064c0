// A reconstruction for tests. The command's own, in main, shares its turns among threads.
import ./reconstruction { Agenda, Problem, Rounds }
import ./sinograms { Sinograms }
import ./volume { Volume }

// Takes all of the turns in order.
pub fn reconstruct_on_one_thread(take scan: Sinograms, rounds: Rounds) -> Volume {
  problem = Problem(scan)
  var agenda = Agenda(scan, rounds, 1)
  while agenda.next() is some(turn) { agenda.finish(problem.work(turn)) }
  agenda.volume()
}
