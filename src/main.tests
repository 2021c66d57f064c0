// These tests run the real main on a simulated machine, with scrolls that are as small as can be.
// The scripts in test/ try the usual size, and real threads.
import bytes
import codec
import random
import sha256
import server/scenarios { CommandResult, read_file_bytes, run_command, write_file }
import ./saved_files { Damage, damaged, unwrapped, wrapped }

const small = "--size 64 --slices 30 --angles 40"

// From before scans had checksums: `scan --size 64 --slices 30 --angles 14 --text HERCULANEUM`.
const old_scan: [u8] = embed "../test/old.scan"

fn with_tool(scene: fn()) { scenarios.run(main, autostart: false, scene) }

fn refusal(message: Str) -> CommandResult {
  CommandResult { exit_code: 2, stderr: "scroll: {message}\n" }
}

// The file that `scan` saves with these options.
fn saved_by(options: Str) -> List<u8> {
  expect run_command("scan saved {options}") == CommandResult {}
  read_file_bytes("saved") else panic("the scan was saved")
}

const no_checksum = "scroll: warning: this scan has no checksum, so damage to it may go unseen\n"

fn warning_of(too_few: Str) -> Text {
  "scroll: warning: too few {too_few}, so a letter may be wrong or missing with no ? to show it\n"
}

test "the demo prints the writing and its words" with scenarios {
  with_tool(() => {
    outcome = run_command("demo {small} --rounds 4 --text Herculaneum")
    expect outcome.exit_code == 0
    expect outcome.stdout.contains("█")
    expect outcome.stdout.contains("\ntext: HERCULANEUM\n")
  })
}

test "a text that can't be written is refused" with scenarios {
  with_tool(() => {
    expect run_command("demo {small} --text AD79")
      == refusal("--text can only have the letters A to Z, and spaces")
    expect run_command("demo {small} --text Pneumonoultramicroscopic")
      == refusal("--text takes 24 cells, and this scroll has 13")
  })
}

test "a number that's out of range is refused" with scenarios {
  with_tool(() => {
    for option in ["size 63", "size 1025", "slices 29", "angles 0", "photons 0", "rounds 0"] {
      expect run_command("demo --{option}").exit_code == 2
    }

    expect run_command("--threads 0").exit_code == 2
  })
}

test "a scan that's too poor to follow gives no words" with scenarios {
  with_tool(() => {
    outcome = run_command("demo --size 64 --slices 30 --angles 4 --rounds 2")
    expect (outcome.exit_code, outcome.stdout) == (1, "")
  })
}

// The words that a command prints.
fn words_from(command: Str) -> Text {
  printed = run_command(command).stdout
  printed.lines().filter_map(line => line.strip_prefix("text: ")).join("")
}

test "after one round, when the ink is still faint, a U isn't read as an L" with scenarios {
  with_tool(() => {
    words = words_from("demo {small} --rounds 1 --seed 42 --text UNUSUAL")
    expect words.size == 7
    for at, symbol in words.bytes { expect symbol == '?' or symbol == "UNUSUAL"[at] }
  })
}

test "noise on a blank sheet isn't read as a letter" with scenarios {
  with_tool(() => {
    noisy = "--size 64 --slices 30 --angles 48 --photons 8000 --rounds 8 --seed 23"
    words = words_from("demo {noisy} --text=")
    expect words.contains("?")
    expect not words.bytes.any(symbol => symbol.is_letter())
  })
}

test "a scan whose layers run together doesn't give its word five times" with scenarios {
  with_tool(() => {
    outcome = run_command("demo --size 64 --slices 30 --angles 10 --seed 139 --text HERCULANEUM")
    stderr =
      warning_of("angles (10, under 32)") + "scroll: the sheet's layers can't be told apart\n"
    expect outcome == CommandResult { exit_code: 1, stderr }
  })
}

test "a reading from 13 angles, which puts letters on the wrong line, has a warning"
    with scenarios {
  with_tool(() => {
    outcome = run_command("demo --size 81 --slices 55 --angles 13 --seed 430066")
    expect outcome.exit_code == 0
    expect codec.hex(sha256.sha256(outcome.stdout))[..16] == "162b9d272291d61a"
    expect outcome.stdout.contains(
      "\ntext: ??E ??DS ARE ?T T? BE DFE?RED AN? E?TH IS N?T DT? BE READED W??T\n"
    )
    expect outcome.stderr
      == "scroll: warning: too few angles (13, under 41), "
        + "so a letter may be wrong or missing with no ? to show it\n"
  })
}

test "every thin reading starts with its warnings, and no other has any" with scenarios {
  (size, least_angles) = each((64, 32), (65, 33))
  (angles, rounds) = (each(1, least_angles - 1, least_angles), each(1, 4, 5))
  var warnings = ""
  if angles != least_angles {
    warnings += warning_of("angles ({angles}, under {least_angles})")
  }

  if rounds != 5 { warnings += warning_of("rounds ({rounds}, under 5)") }

  with_tool(() => {
    setup = "--size {size} --slices 30 --angles {angles}"
    _ = saved_by(setup)
    outcome = run_command("read saved --rounds {rounds}")
    expect outcome == run_command("demo {setup} --rounds {rounds}")
    if angles == 1 {
      expect outcome.exit_code == 1
      expect outcome.stderr == warnings + "scroll: only part of the sheet can be followed\n"
    } else {
      expect (outcome.exit_code, outcome.stderr) == (0, warnings)
    }
  })
}

// Takes the start of the SHA-256 of what the command printed before there were any warnings.
fn expect_reading(command: Str, printed: Str, stderr: Str) {
  outcome = run_command(command)
  expect (outcome.exit_code, outcome.stderr) == (0, stderr)
  expect codec.hex(sha256.sha256(outcome.stdout))[..16] == printed
}

test "a warning leaves what's printed as it was" with scenarios {
  with_tool(() => {
    demo = "demo --size 64 --slices 30 --text HERCULANEUM"
    few_rounds = warning_of("rounds (4, under 5)")
    expect_reading("{demo} --angles 48 --rounds 4", "482c334ce434d9c5", few_rounds)
    expect_reading("{demo} --angles 32 --rounds 5", "051c3063021c4355", "")
    both = warning_of("angles (31, under 32)") + few_rounds
    expect_reading("{demo} --angles 31 --rounds 4", "d2e5d6540e892266", both)

    _ = saved_by("--size 65 --angles 32 --slices 30 --text HERCULANEUM")
    expect_reading(
      "read saved --threads 3",
      "e04fee3302ce7738",
      warning_of("angles (32, under 33)"),
    )
  })
}

test "a command that's refused gives no warning" with scenarios {
  with_tool(() => {
    thin = "demo --size 64 --slices 30 --angles 4 --rounds 1"
    expect run_command("{thin} --text AD79")
      == refusal("--text can only have the letters A to Z, and spaces")
    expect run_command("{thin} --volume new --page ./new")
      == refusal("the scan, --volume and --page have to be different files")

    write_file("notes.scan", "This is not a scan.\n")
    write_file("short", old_scan[..old_scan.size - 1])
    for name in ["notes.scan", "short"] {
      expect run_command("read {name} --rounds 1")
        == refusal("that file isn't a scan, or it's damaged")
    }
  })
}

test "a saved scan reads just as the demo does, and doesn't hold the text" with scenarios {
  with_tool(() => {
    expect run_command("scan saved {small} --text EPICURUS") == CommandResult {}
    saved = read_file_bytes("saved") else panic("the scan was saved")
    expect not saved.contains("EPICURUS")

    outcome = run_command("read saved --rounds 4")
    expect outcome.stdout.contains("\ntext: EPICURUS\n")
    expect outcome == run_command("demo {small} --text EPICURUS --rounds 4")
  })
}

test "a scan that an earlier version saved gives what it gave then" with scenarios {
  with_tool(() => {
    write_file("old", old_scan)
    outcome = run_command("read old")
    expect outcome.exit_code == 0
    expect outcome.stderr == no_checksum + warning_of("angles (14, under 32)")
    expect outcome.stdout == """
          ▄▀▀▀▀▀▀ ▀▀▀▀▄▄▄▀▀▀▀▀█   █ █▀    ▄▀▀█▄ █▄▄▄███▀▀▀▀▀█   █▄▄▄▄▄█
      ▄▄▄▄█ ▄▄▄▄  ▄▄▄▄▀▀█    ▄█   █ █     ██▄██▄███████▄▄▄  █   █ █████
          █       ▀ ▀▄  ▀     █  ████     █   █ █▀█████    ▀█   █ █   █
      ▀   ▀ ▀▀▀▀▀ ▀   ▀  ▀▀▀▀▀▀▀▀▀▀▀▀▀▀▀▀▀▀   ▀▀▀   ▀▀▀▀▀▀▀▀▀▀▀▀▀ ▀

      text: HERCULANEUM
      volume: 8eccb0030b962cf16e1869b18d3038633c5ea72f9e1a56fda3e03879d146c263
      page: a0ef9574b283f6b0eee17fd206f0c48fe32bdd48e8156f672786e687b5a044da

      """
  })
}

test "an old scan's warning comes first, and is all that sets it apart" with scenarios {
  (angles, rounds) = each((1, 1), (31, 4), (32, 5))
  with_tool(() => {
    saved = saved_by("--size 64 --slices 30 --angles {angles}")
    write_file("old", unwrapped(saved))
    outcome = run_command("read saved --rounds {rounds}")
    expect run_command("read old --rounds {rounds}")
      == CommandResult { ..outcome, stderr: no_checksum + outcome.stderr }
  })
}

test "a scan that's laid out in another way reads the same" with scenarios {
  with_tool(() => {
    bare = unwrapped(saved_by(small))

    // The first block of readings is at 14. As a list of 8-byte numbers, it's longer than any
    // other.
    var at = 14, wide: List<u8> = [239, 16]
    block = bytes.try_decode_at<[i32; 16]>(bare, edit at) else panic("that's a block")
    for reading in block { wide.put_le64(u64.wrap(reading)) }
    widened = concat([bare[..14], wide, bare[at..]])
    write_file("wide", wrapped(widened))
    expect run_command("read wide --rounds 2") == run_command("read saved --rounds 2")

    write_file("old_wide", widened)
    write_file("old", bare)
    expect run_command("read old_wide --rounds 2") == run_command("read old --rounds 2")
  })
}

test "a file that's missing, or isn't a scan, is refused" with scenarios {
  with_tool(() => {
    write_file("letter", "Dear Pliny")
    expect run_command("read letter") == refusal("that file isn't a scan, or it's damaged")
    expect run_command("read missing") == refusal("\"missing\": no such file or folder")
  })
}

test "a scan with a bit flipped in its slices, or in a reading, is refused" with scenarios {
  at = each(10, 220_153)
  with_tool(() => {
    var saved = saved_by("--size 64 --slices 30 --angles 48 --text HERCULANEUM")
    saved[at] ^= 2
    write_file("saved", saved)
    expect run_command("read saved") == refusal("that file isn't a scan, or it's damaged")
  })
}

test "however a scan is damaged, it's refused, and no picture is saved" (seed: u64) with scenarios {
  var rng = random.new(seed)
  with_tool(() => {
    saved = saved_by("--size 64 --slices 30 --angles 1 --seed {seed}")
    write_file("earlier", "an earlier page")
    for damage in Damage.all {
      write_file("bad", damaged(saved, damage, edit rng))
      expect run_command("read bad --rounds 1 --volume new --page earlier")
        == refusal("that file isn't a scan, or it's damaged")
      expect read_file_bytes("new") is none
      expect read_file_bytes("earlier") == "an earlier page".bytes
    }
  })
}

test "the fingerprints are those of the saved pictures" with scenarios {
  with_tool(() => {
    printed = run_command("demo {small} --rounds 2 --volume volume --page page").stdout
    for name in ["volume", "page"] {
      saved = read_file_bytes(name) else panic("the picture was saved")
      expect printed.contains("\n{name}: {codec.hex(sha256.sha256(saved))}\n")
    }
  })
}

test "a picture never replaces the scan, or the other picture" with scenarios {
  with_tool(() => {
    write_file("saved", "a scan")
    for command in [
      "read saved --page ./saved",
      "read saved --volume saved",
      "demo {small} --page new --volume ./new",
    ] {
      expect run_command(command)
        == refusal("the scan, --volume and --page have to be different files")
    }

    expect read_file_bytes("saved") == "a scan".bytes
  })
}

test "one file that's named for both pictures is refused before it's replaced" with scenarios {
  with_tool(() => {
    write_file("earlier", "an earlier page")
    expect run_command("demo {small} --rounds 2 --volume earlier --page earlier").exit_code == 2
    expect read_file_bytes("earlier") == "an earlier page".bytes
  })
}

test "a command that names a file twice is refused, and replaces nothing" with scenarios {
  (volume, page) = (each("saved", "earlier", "new"), each("saved", "earlier", "new"))
  source = each("read saved", "demo {small}")
  with_tool(() => {
    expect run_command("scan saved {small}") == CommandResult {}
    write_file("earlier", "an earlier page")
    before = (read_file_bytes("saved"), read_file_bytes("earlier"))

    outcome = run_command("{source} --rounds 2 --volume {volume} --page ./{page}")
    if volume == page or (source == "read saved" and (volume == "saved" or page == "saved")) {
      expect outcome == refusal("the scan, --volume and --page have to be different files")
      expect (read_file_bytes("saved"), read_file_bytes("earlier")) == before
    } else {
      expect outcome.exit_code == 0
    }
  })
}

// Expects `options` to add just these lines to what the command prints without them.
fn expect_added(command: Str, options: Str, added: Str) {
  plain = run_command(command)
  expect plain.exit_code == 0
  expect run_command("{command} {options}")
    == CommandResult { ..plain, stdout: plain.stdout + added }
}

const noisy_setup = "--size 88 --angles 64 --photons 17000 --seed 9 --text 'Death is nothing to us'"

test "an edition numbers the lines, and says what each ? might be" with scenarios {
  with_tool(() => {
    expect_added(
      "demo {noisy_setup}",
      "--edition",
      """
        rounds: 15
        line 1.1: D?ATH_IS
        doubt 1.1.2: E B
        line 1.2: N?THING?T???
        doubt 1.2.2: O G
        doubt 1.2.8: _ Y X
        doubt 1.2.10: O B Q G
        doubt 1.2.11: _ Y X V
        doubt 1.2.12: _ V
        line 2.1: US?_?
        doubt 2.1.3: _ Y
        doubt 2.1.5: _ V
        line 3.1: _________??
        doubt 3.1.10: _ H X Y A
        doubt 3.1.11: _ L V Y U
        line 3.2: _?
        doubt 3.2.2: _ V Y X L K
        line 4.1: ___________??
        doubt 4.1.12: _ K Q P
        doubt 4.1.13: _ V
        line 4.2: ___?_??
        doubt 4.2.4: _ X Y
        doubt 4.2.6: _ L U D H O +1
        doubt 4.2.7: H U M N _ X +13

        """,
    )
  })
}

test "an edition repeats every warning" with scenarios {
  with_tool(() => {
    write_file("old", old_scan)
    outcome = run_command("read old --rounds 4 --edition")
    warnings = no_checksum + warning_of("angles (14, under 32)") + warning_of("rounds (4, under 5)")
    expect (outcome.exit_code, outcome.stderr) == (0, warnings)
    expect outcome.stdout.contains("\nrounds: 4\n{warnings.replace("scroll: ", "")}line 1.1: ")
  })
}
