// These tests run the real main on a simulated machine, with scrolls that are as small as can be.
// The scripts in test/ try the usual size, and real threads.
import server/scenarios { CommandResult, run_command }

const small = "--size 64 --slices 30 --angles 40"

fn with_tool(scene: fn()) { scenarios.run(main, autostart: false, scene) }

fn refusal(message: Str) -> CommandResult {
  CommandResult { exit_code: 2, stderr: "scroll: {message}\n" }
}

test "the demo prints the writing and its words" with scenarios {
  with_tool(() => {
    outcome = run_command("demo {small} --rounds 4 --text Herculaneum")
    expect outcome.exit_code == 0
    expect outcome.stdout.contains("█")
    expect outcome.stdout.contains("\ntext: HERCULANEUM\n")
  })
}

test "a text that can't be written is refused" with scenarios {
  with_tool(() => {
    expect run_command("demo {small} --text AD79")
      == refusal("--text can only have the letters A to Z, and spaces")
    expect run_command("demo {small} --text Pneumonoultramicroscopic")
      == refusal("--text takes 24 cells, and this scroll has 13")
  })
}

test "a number that's out of range is refused" with scenarios {
  with_tool(() => {
    for option in ["size 63", "size 1025", "slices 29", "angles 0", "photons 0", "rounds 0"] {
      expect run_command("demo --{option}").exit_code == 2
    }

    expect run_command("--threads 0").exit_code == 2
  })
}

test "a scan that's too poor to follow gives no words" with scenarios {
  with_tool(() => {
    outcome = run_command("demo --size 64 --slices 30 --angles 4 --rounds 2")
    expect (outcome.exit_code, outcome.stdout) == (1, "")
  })
}
