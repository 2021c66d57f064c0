// Reconstructs a simulated burnt scroll from X-ray projections, and unrolls it into letters.
part refusals

import cli
import cores
import file_details
import io
import parallel
import system
import ./edition
import ./geometry { Extent }
import ./ink
import ./page { Page }
import ./pgm
import ./picture
import ./proposal { Proposal }
import ./recognition
import ./reconstruction
import ./scan
import ./scan_file { Loaded }
import ./sheet
import ./simulation { Setup, Simulation, Unwritable }
import ./sinograms { Interval, Sinograms, Uneven }
import ./transcript { Transcript }
import ./volume { Volume }
import ./warning { Warning }

// Reads a charred scroll from X-ray projections. With no command, it runs the demo.
data Options {
  threads: Threads?,  // the most threads to use
  command: Command?,
}

type Command =
  | demo(Setup, Reading)           // invent a scroll, scan it and read it
  | scan(file: cli.File, Setup)    // invent a scroll, and save its scan
  | read(file: cli.File, Reading)  // read a saved scan

data Reading {
  rounds: reconstruction.Rounds = 15,  // times to correct the estimate against the whole scan
  interval: Interval = 1,              // use only the first angle and every Nth after it
  volume: cli.File?,                   // save the slices as a PGM picture
  page: cli.File?,                     // save the unrolled page as a PGM picture
  edition: Bool = false,               // number the lines, and list what each ? might be
  proposals: List<Proposal> = [],      // test a reading, as in 1.2.5=GODS
}

type Threads = Int where it >= 1

Options is cli.Cli { command as "COMMAND" }
Reading is cli.Cli { interval as "--every", proposals as "--try PLACE=TEXT" }

// The volume is saved first, since it's what shows why a sheet couldn't be followed.
fn read_scroll(take loaded: Loaded, reading: Reading) {
  spec whole = (old loaded).measured
  spec has_checksum = (old loaded).has_checksum

  // No words are printed until this reading's own warnings have been given.
  spec angles = whole.angles / reading.interval
  claim before io.write_stdout(_) {
    any warn(given) returned _ {
      given == warning.for_reconstruction(has_checksum, whole.size, angles, reading.rounds)
    }
  }

  claim before io.write_stdout(_) {
    any recognition.read_cells(_) returned transcript {
      any warn(given) returned _ { given == warning.for_cells(transcript) }
    }
  }

  // If --every doesn't divide the angles, nothing is saved or printed, and no warning is given.
  claim if whole.angles % reading.interval != 0 {
    fails and io.save_or_print never called and io.write_stdout never called and warn never called
  }

  // What's reconstructed is the thinned scan.
  claim before reconstruct(given, _) { given == whole.thinned(reading.interval) }

  recovered = recover_volume(loaded, reading)
  save_volume(recovered.volume, reading)
  warn(recovered.warnings)
  print_writing(recovered, reading)
}

// A reconstructed volume, with how many angles its scan had before any were left out.
data Recovered { volume: Volume, all_angles: Extent, warnings: List<Warning> }

fn recover_volume(take loaded: Loaded, reading: Reading) -> Recovered {
  Loaded { measured, has_checksum } = take loaded
  all_angles = measured.angles
  used = measured.thinned(reading.interval)
  warnings = warning.for_reconstruction(has_checksum, used.size, used.angles, reading.rounds)
  Recovered { volume: reconstruct(used, reading.rounds).volume(), all_angles, warnings }
}

// Gives each turn to the first thread that's free.
fn reconstruct(take measured: Sinograms, rounds: reconstruction.Rounds) -> reconstruction.Agenda {
  problem = reconstruction.Problem(measured)
  parallel.work_through(
    reconstruction.Agenda(measured, rounds, cores.count()),
    at_once: cores.count(),
    next: (edit agenda) => agenda.next(),
    run: (take turn) => problem.work(turn),
    finish: (edit agenda, take turn) => agenda.finish(turn),
  )
}

fn save_volume(volume: Volume, reading: Reading) {
  file = reading.volume else return
  io.save_or_print(file.path(), add => pgm.write_volume(volume, add))
  undo_save_if_one_file(file, reading.page)
}

fn save_page(unrolled: Page, reading: Reading) {
  file = reading.page else return
  io.save_or_print(file.path(), add => add(pgm.page_file(unrolled)))
}

// Unrolls the sheet, and prints what's written on it.
fn print_writing(recovered: Recovered, reading: Reading) {
  volume = recovered.volume
  (unrolled, fingerprint) =
    parallel.both_complete(() => page.unroll(volume), () => pgm.volume_fingerprint(volume))
  save_page(unrolled, reading)

  ink_lines = ink.lines(unrolled)
  transcript = recognition.read_cells(ink_lines)
  late_warnings = warning.for_cells(transcript)
  warn(late_warnings)
  io.write_stdout("""
    {picture.draw(ink_lines, transcript)}
    text: {transcript.words()}
    volume: {fingerprint}
    page: {pgm.page_fingerprint(unrolled)}
    {appendix(reading, recovered.all_angles, recovered.warnings + late_warnings, transcript)}
    """)
}

// An edition gets passed around without standard error, so it says how far to trust it.
fn appendix(
  reading: Reading,
  all_angles: Int,
  warnings: [Warning],
  transcript: Transcript,
) -> Text {
  if not reading.edition and reading.proposals.is_empty() { return "" }
  var text = "rounds: {reading.rounds}\n"
  if reading.interval > 1 {
    text.add("angles: {all_angles / reading.interval} of {all_angles}\n")
  }

  for each in warnings { text.add("warning: {each.message()}\n") }
  if reading.edition { text.add(edition.text(transcript)) }
  for each in reading.proposals {
    text.add("try {each}: {each.verdict(transcript).message()}\n")
  }

  text
}

fn warn(warnings: [Warning]) {
  for each in warnings { io.print_error("scroll: warning: {each.message()}") }
}

fn save_scan(path: Path, simulated: Simulation) {
  io.save_or_print(path, add => simulated.encode(cores.count(), add))
}

// Anything but a steady, sound file of the usual layout is read whole, which says what's wrong.
fn load_scan(path: Path) -> Loaded {
  (load_in_pieces(path) catch _ { none }) else scan_file.load_whole(io.read(path))
}

fn load_in_pieces(path: Path) -> Loaded? {
  // A pipe can't be opened a second time.
  if (try io.stat(path)).kind is not :file { return none }

  file = io.open(path)
  file.fail_if_changed(() => {
    var loader = scan_file.Loader(file.size())
    file.read_with(piece => loader.add(piece))
    loader.finish()
  })
}

fn run(command: Command) {
  // The demo scans nothing if --every doesn't divide its angles.
  claim if command is :demo(setup, reading) and setup.angles % reading.interval != 0 {
    fails and Simulation.scan never called
  }

  match command {
    :demo(setup, reading) => read_scroll(scan_or_refuse(:invented(setup), reading), reading)
    :scan(file, setup) => save_scan(file.path(), Simulation(setup))
    :read(file, reading) => read_scroll(scan_or_refuse(:saved(file), reading), reading)
  }
}

fn report(exit_code: u8, message: Str) -> u8 {
  io.report(exit_code, "scroll: {system.unquoted_line(message)}")
}

fn main() -> u8 {
  options = cli.read<Options>("scroll") catch e {
    // A command that has no --try says so, as it does of any other option.
    if e.name == "--try" and e.reason is not :unknown_option {
      return report(2, "--try takes a place and letters, as in 1.2.5=GODS")
    }

    return cli.report(e)
  }

  if options.threads is some(threads) { cores.at_most(threads) }
  run(
    options.command else :demo(Setup { text: none }, Reading { volume: none, page: none })
  ) catch failure {
    return match failure {
      sheet.Lost(lost) => report(1, "{lost.message}")
      Unwritable(:not_letters) => report(2, "--text can only have the letters A to Z, and spaces")
      Unwritable(:too_long(needed, capacity)) => {
        report(2, "--text takes {needed} cells, and this scroll has {capacity}")
      }
      scan.NotAScan(_) => report(2, "that file isn't a scan, or it's damaged")
      Uneven(uneven) => report(2, "--every has to divide the scan's angles ({uneven.angles})")
      Clash(:same_file) => report(2, "the scan, --volume and --page have to be different files")
      Clash(:words_file) =>
        report(2, "--volume and --page can't replace the file that the words go to")
      io.Error(reason) => report(2, "{reason}")
    }
  }

  0
}
