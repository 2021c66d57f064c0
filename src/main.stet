// Reconstructs a simulated burnt scroll from X-ray projections, and unrolls it into letters.
import cli
import cores
import io
import system
import ./ink
import ./page
import ./picture
import ./reconstruction
import ./scan { Scan }
import ./sheet
import ./simulation { Setup, Unwritable }
import ./transcript

// Reads a charred scroll from X-ray projections. With no command, it runs the demo.
data Options {
  threads: Threads?,  // the most threads to use
  command: Command?,
}

type Command =
  | demo(Setup, Reading)           // invent a scroll, scan it and read it
  | scan(file: cli.File, Setup)    // invent a scroll, and save its scan
  | read(file: cli.File, Reading)  // read a saved scan

data Reading {
  rounds: reconstruction.Rounds = 15,  // times to correct the estimate against the whole scan
}

type Threads = Int where it >= 1

Options is cli.Cli { command as "COMMAND" }

fn read_scroll(measured: Scan, reading: Reading) {
  volume = reconstruction.reconstruct(measured, reading.rounds)
  lines = ink.lines(page.unroll(volume))
  cells = transcript.read_cells(lines)
  io.write_stdout("{picture.draw(lines, cells)}\ntext: {transcript.words(cells)}\n")
}

fn run(command: Command) {
  match command {
    :demo(setup, reading) => read_scroll(simulation.simulate_scan(setup), reading)
    :scan(file, setup) => io.save(file.path(), simulation.simulate_scan(setup).encode())
    :read(file, reading) => {
      measured = scan.decode(io.read(file.path()))
      read_scroll(measured, reading)
    }
  }
}

fn report(exit_code: u8, message: Str) -> u8 {
  io.report(exit_code, "scroll: {system.unquoted_line(message)}")
}

fn main() -> u8 {
  options = cli.read<Options>("scroll") catch e { return cli.report(e) }
  if options.threads is some(threads) { cores.at_most(threads) }
  run(options.command else :demo(Setup { text: none }, Reading {})) catch failure {
    return match failure {
      sheet.Lost(lost) => report(1, "{lost.message}")
      Unwritable(:not_letters) => report(2, "--text can only have the letters A to Z, and spaces")
      Unwritable(:too_long(needed, capacity)) => {
        report(2, "--text takes {needed} cells, and this scroll has {capacity}")
      }
      scan.NotAScan(_) => report(2, "that file isn't a scan, or it's damaged")
      io.Error(reason) => report(2, "{reason}")
    }
  }

  0
}
