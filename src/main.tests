// These tests run the real main on a simulated machine, with scrolls that are as small as can be.
// The scripts in test/ try the usual size, and real threads.
import bytes
import codec
import file_details
import io
import random
import sha256
import server/scenarios { CommandResult, main_host, read_file_bytes, run_command, write_file }
import ./plain_scans { plain_thinned }
import ./saved_files { Damage, damaged, in_envelope, without_envelope }

const small = "--size 64 --slices 30 --angles 40"

const noisy_setup = "--size 88 --angles 64 --photons 17000 --seed 9 --text 'Death is nothing to us'"

const dense_setup = "--size 64 --slices 30 --angles 192 --photons 12000 --text HERCULANEUM"

// From before scans had checksums: `scan --size 64 --slices 30 --angles 14 --text HERCULANEUM`.
const bare_scan: [u8] = embed "../test/bare.scan"

fn with_tool(scene: fn()) { scenarios.run(main, autostart: false, scene) }

// The file that `scan` saves with these options.
fn saved_by(options: Str) -> List<u8> {
  expect run_command("scan saved {options}") == CommandResult {}
  read_file_bytes("saved") else panic("the scan was saved")
}

fn all_files() -> Map<Text, List<u8>> { main_host().edit_disk(disk => disk.files) }

fn refusal(message: Str) -> CommandResult {
  CommandResult { exit_code: 2, stderr: "scroll: {message}\n" }
}

const same_file = "the scan, --volume and --page have to be different files"
const not_a_scan = "that file isn't a scan, or it's damaged"
const not_letters = "--text can only have the letters A to Z, and spaces"

const no_checksum = "scroll: warning: this scan has no checksum, so damage to it may go unseen\n"

fn warning_of(too_few: Str) -> Text {
  "scroll: warning: too few {too_few}, so a letter may be wrong or missing with no ? to show it\n"
}

fn doubts_warning(counts: Str) -> Text {
  "scroll: warning: too many doubtful cells ({counts}), "
    + "so a letter may be wrong or missing with no ? to show it\n"
}

// A command that gave a reading, and what it printed.
type Printed { command: Text, outcome: CommandResult }

// A reading is too long to write out, so `stdout_hash` is the first 16 digits of its SHA-256.
fn expect_reading(command: Str, stdout_hash: Str, stderr: Str = "") -> Printed {
  outcome = run_command(command)
  expect (outcome.exit_code, outcome.stderr) == (0, stderr)
  expect codec.hex(sha256.sha256(outcome.stdout))[..16] == stdout_hash
  Printed { command, outcome }
}

// Expects `options` to add just these lines to what the command printed without them.
fn Printed.expect_added(self, options: Str, added: Str) {
  expect run_command("{@command} {options}")
    == CommandResult { ..@outcome, stdout: @outcome.stdout + added }
}

// ---- Reading a scroll ----

test "the demo prints the writing and its words" with scenarios {
  with_tool(() => {
    outcome = run_command("demo {small} --rounds 4 --text Herculaneum")
    expect outcome.exit_code == 0
    expect outcome.stdout.contains("█")
    expect outcome.stdout.contains("\ntext: HERCULANEUM\n")
  })
}

test "the fingerprints are those of the saved pictures" with scenarios {
  with_tool(() => {
    printed = run_command("demo {small} --rounds 2 --volume volume --page page").stdout
    for name in ["volume", "page"] {
      saved = read_file_bytes(name) else panic("the picture was saved")
      expect printed.contains("\n{name}: {codec.hex(sha256.sha256(saved))}\n")
    }
  })
}

// The words that a command prints.
fn words_from(command: Str) -> Text {
  printed = run_command(command).stdout
  printed.lines().filter_map(line => line.strip_prefix("text: ")).join("")
}

test "after one round, when the ink is still faint, a U isn't read as an L" with scenarios {
  with_tool(() => {
    words = words_from("demo {small} --rounds 1 --seed 42 --text UNUSUAL")
    expect words.size == 7
    for at, symbol in words.bytes { expect symbol == '?' or symbol == "UNUSUAL"[at] }
  })
}

test "noise on a blank sheet isn't read as a letter" with scenarios {
  with_tool(() => {
    noisy = "--size 64 --slices 30 --angles 48 --photons 8000 --rounds 8 --seed 23"
    words = words_from("demo {noisy} --text=")
    expect words.contains("?")
    expect not words.bytes.any(symbol => symbol.is_letter())
  })
}

test "a scan that's too poor to follow gives no words" with scenarios {
  with_tool(() => {
    outcome = run_command("demo --size 64 --slices 30 --angles 4 --rounds 2")
    expect (outcome.exit_code, outcome.stdout) == (1, "")
  })
}

test "a scan whose layers run together doesn't give its word five times" with scenarios {
  with_tool(() => {
    outcome = run_command("demo --size 64 --slices 30 --angles 10 --seed 139 --text HERCULANEUM")
    stderr =
      warning_of("angles (10, under 32)") + "scroll: the sheet's layers can't be told apart\n"
    expect outcome == CommandResult { exit_code: 1, stderr }
  })
}

test "a lost sheet still saves its volume, which can't be read as a scan" with scenarios {
  with_tool(() => {
    outcome = run_command("demo --size 64 --slices 30 --angles 1 --volume v")
    stderr = warning_of("angles (1, under 32)") + "scroll: only part of the sheet can be followed\n"
    expect outcome == CommandResult { exit_code: 1, stderr }
    expect run_command("read v") == refusal(not_a_scan)
  })
}

// ---- Saved scans ----

test "a saved scan reads just as the demo does, and doesn't hold the text" with scenarios {
  with_tool(() => {
    expect run_command("scan saved {small} --text EPICURUS") == CommandResult {}
    saved = read_file_bytes("saved") else panic("the scan was saved")
    expect not saved.contains("EPICURUS")

    outcome = run_command("read saved --rounds 4")
    expect outcome.stdout.contains("\ntext: EPICURUS\n")
    expect outcome == run_command("demo {small} --text EPICURUS --rounds 4")
  })
}

test "a scan that an earlier version saved gives what it gave then" with scenarios {
  with_tool(() => {
    write_file("bare", bare_scan)
    outcome = run_command("read bare")
    expect outcome.exit_code == 0
    expect outcome.stderr == no_checksum + warning_of("angles (14, under 32)")
    expect outcome.stdout == """
          ▄▀▀▀▀▀▀ ▀▀▀▀▄▄▄▀▀▀▀▀█   █ █▀    ▄▀▀█▄ █▄▄▄███▀▀▀▀▀█   █▄▄▄▄▄█
      ▄▄▄▄█ ▄▄▄▄  ▄▄▄▄▀▀█    ▄█   █ █     ██▄██▄███████▄▄▄  █   █ █████
          █       ▀ ▀▄  ▀     █  ████     █   █ █▀█████    ▀█   █ █   █
      ▀   ▀ ▀▀▀▀▀ ▀   ▀  ▀▀▀▀▀▀▀▀▀▀▀▀▀▀▀▀▀▀   ▀▀▀   ▀▀▀▀▀▀▀▀▀▀▀▀▀ ▀

      text: HERCULANEUM
      volume: 8eccb0030b962cf16e1869b18d3038633c5ea72f9e1a56fda3e03879d146c263
      page: a0ef9574b283f6b0eee17fd206f0c48fe32bdd48e8156f672786e687b5a044da

      """
  })
}

test "a scan that's laid out in another way reads the same" with scenarios {
  with_tool(() => {
    bare = without_envelope(saved_by(small))

    // The first block of readings is at 14. As a list of 8-byte numbers, it's longer than any
    // other.
    var at = 14, wide: List<u8> = [239, 16]
    block = bytes.try_decode_at<[i32; 16]>(bare, edit at) else panic("that's a block")
    for reading in block { wide.put_le64(u64.wrap(reading)) }
    widened = concat([bare[..14], wide, bare[at..]])
    write_file("wide", in_envelope(widened))
    expect run_command("read wide --rounds 2") == run_command("read saved --rounds 2")

    write_file("bare_wide", widened)
    write_file("bare", bare)
    expect run_command("read bare_wide --rounds 2") == run_command("read bare --rounds 2")
  })
}

test "a file that's missing, or isn't a scan, is refused" with scenarios {
  with_tool(() => {
    write_file("letter", "Dear Pliny")
    expect run_command("read letter") == refusal(not_a_scan)
    expect run_command("read missing") == refusal("\"missing\": no such file or folder")
  })
}

test "a scan with a bit flipped in its slices, or in a reading, is refused" with scenarios {
  at = each(10, 220_153)
  with_tool(() => {
    var saved = saved_by("--size 64 --slices 30 --angles 48 --text HERCULANEUM")
    saved[at] ^= 2
    write_file("saved", saved)
    expect run_command("read saved") == refusal(not_a_scan)
  })
}

test "however a scan is damaged, it's refused, and no picture is saved" (seed: u64) with scenarios {
  var rng = random.new(seed)
  with_tool(() => {
    saved = saved_by("--size 64 --slices 30 --angles 1 --seed {seed}")
    write_file("earlier", "an earlier page")
    for damage in Damage.all {
      write_file("bad", damaged(saved, damage, edit rng))
      expect run_command("read bad --rounds 1 --volume new --page earlier") == refusal(not_a_scan)
      expect read_file_bytes("new") is none
      expect read_file_bytes("earlier") == "an earlier page".bytes
    }
  })
}

test "damage to an angle that's left out is refused, whatever --every is" with scenarios {
  with_tool(() => {
    var saved = saved_by(small)
    saved[saved.size - 200] ^= 2  // This is in the last angle.
    write_file("saved", saved)
    for interval in [2, 3] {
      expect run_command("read saved --every {interval}") == refusal(not_a_scan)
    }
  })
}

// ---- Refused options, and the order of refusals ----

test "a text that can't be written is refused" with scenarios {
  with_tool(() => {
    expect run_command("demo {small} --text AD79") == refusal(not_letters)
    expect run_command("demo {small} --text Pneumonoultramicroscopic")
      == refusal("--text takes 24 cells, and this scroll has 13")
  })
}

test "a number that's out of range is refused" with scenarios {
  with_tool(() => {
    for option in ["size 63", "size 1025", "slices 29", "angles 0", "photons 0", "rounds 0"] {
      expect run_command("demo --{option}").exit_code == 2
    }

    expect run_command("--threads 0").exit_code == 2
  })
}

test "a malformed --try is refused before anything is read or saved" with scenarios {
  source = each("demo --size 64 --slices 30", "read missing", "read bare --rounds 1")
  with_tool(() => {
    write_file("bare", bare_scan)
    for value in ["1.1.14=A", "1.1.1=", "''", "-1.1.1=A", "--edition", ""] {
      expect run_command("{source} --volume volume --page page --try 1.1.1=THE --try {value}")
        == refusal("--try takes a place and letters, as in 1.2.5=GODS")
      expect read_file_bytes("volume") is none and read_file_bytes("page") is none
    }
  })
}

test "a bad --every is refused as a bad --rounds is" with scenarios {
  source = each("demo", "read missing")
  with_tool(() => {
    expect run_command("{source} --every 0") == refusal("--every must be at least 1 (see --help)")
    for value in ["0", "-2", "1.5", "two", "''", "99999999999999999999", "--edition", ""] {
      of_rounds = run_command("{source} --rounds {value}").stderr
      expect run_command("{source} --every {value}")
        == CommandResult { exit_code: 2, stderr: of_rounds.replace("--rounds", "--every") }
    }
  })
}

test "an --every that doesn't divide the angles is refused, and saves nothing" with scenarios {
  (command, angles) = each(
    ("read saved --every 5", 192),
    ("demo --every 200", 100),
    ("read bare --every 4", 14),
    ("read bare --every {Int.max_value()}", 14),
  )

  with_tool(() => {
    if command.contains("saved") { _ = saved_by(dense_setup) }
    write_file("bare", bare_scan)
    write_file("earlier", "an earlier page")
    expect run_command("{command} --rounds 1 --edition --volume new --page earlier")
      == refusal("--every has to divide the scan's angles ({angles})")
    expect read_file_bytes("new") is none
    expect read_file_bytes("earlier") == "an earlier page".bytes
  })
}

test "scan takes no option that's for reading" with scenarios {
  with_tool(() => {
    expect run_command("scan saved --edition") == refusal("unknown option --edition (see --help)")
    expect run_command("scan saved --try 1.1.1=A") == refusal("unknown option --try (see --help)")
    expect run_command("scan saved --every 2") == refusal("unknown option --every (see --help)")
  })
}

test "a command with several faults is refused for the first of them" with scenarios {
  with_tool(() => {
    write_file("notes.scan", "This is not a scan.\n")
    write_file("earlier", "an earlier page")
    (demo, uneven) = ("demo --size 64 --slices 30 --angles 48", "--every 5")
    (one_file, one_new_file) = ("--volume earlier --page ./earlier", "--volume new --page ./new")
    before = all_files()

    for picture in ["--page ./notes.scan", "--volume notes.scan"] {
      expect run_command("read notes.scan {picture}") == refusal(same_file)
    }

    expect run_command("read notes.scan {one_file}") == refusal(not_a_scan)
    expect run_command("{demo} --text AD79 {one_file}") == refusal(not_letters)
    expect run_command("{demo} {uneven} {one_file}") == refusal(same_file)
    expect run_command("{demo} {uneven} {one_new_file}")
      == refusal("--every has to divide the scan's angles (48)")
    expect all_files() == before
  })
}

test "a text that can't be written is refused before an --every that doesn't divide"
    with scenarios {
  with_tool(() => {
    for text in ["79AD", "Pneumonoultramicroscopic"] {
      command = "demo {small} --text {text}"
      expect run_command("{command} --every 3") == run_command(command)
    }
  })
}

// ---- One file with two names ----

test "a command is refused just when two of its files are one, and then changes none"
    with scenarios {
  (volume, page) = (each("saved", "earlier", "new"), each("saved", "earlier", "new"))
  source = each("read saved", "demo {small}")
  with_tool(() => {
    _ = saved_by(small)
    write_file("earlier", "an earlier page")
    before = all_files()

    outcome = run_command("{source} --rounds 2 --volume {volume} --page ./{page}")
    if volume == page or (source == "read saved" and (volume == "saved" or page == "saved")) {
      expect outcome == refusal(same_file)
      expect all_files() == before
    } else {
      expect outcome.exit_code == 0
    }
  })
}

// Makes links, and returns many names for the file d/n, which needn't exist.
fn names_of_one_file() -> List<Text> {
  io.make_folders("d/below")
  file_details.make_symlink("d", "folder_link")
  file_details.make_symlink("d/below", "below_link")
  file_details.make_symlink("d/n", "link")
  file_details.make_symlink("../link", "d/link_to_link")
  file_details.make_symlink("/here/folder_link/n", "full_link")
  "d/n ./d//n /here/d/n d/below/../n folder_link/n below_link/../n link d/link_to_link full_link".words()
    .map(name => Text(name))
}

test "however one file is named for both pictures, the disk isn't touched" with scenarios {
  (source, exists) = (each("read bare", "demo --size 64 --slices 30 --angles 1"), each(false, true))
  with_tool(() => {
    write_file("bare", bare_scan)
    names = names_of_one_file()
    if exists { write_file("d/n", "an earlier page") }
    changes = main_host().edit_disk(disk => disk.changes_tried)
    for volume in names {
      for page in names {
        expect run_command("{source} --rounds 1 --volume {volume} --page {page}")
          == refusal(same_file)
        expect main_host().edit_disk(disk => disk.changes_tried) == changes
      }
    }
  })
}

test "new files that only look alike are both saved" with scenarios {
  page = each("n", "d/N", "d/below/n", "below_link/n", "d/n2")
  with_tool(() => {
    _ = names_of_one_file()
    expect run_command("demo {small} --rounds 1 --volume link --page {page}").exit_code == 0
    expect read_file_bytes("d/n") is not none
  })
}

test "two names that differ only in case are refused on a disk that ignores it" with scenarios {
  volume = each("d/n", "link")
  with_tool(() => {
    main_host().edit_disk(disk => { disk.ignores_case = true })
    _ = names_of_one_file()
    before = all_files()
    expect run_command("demo {small} --rounds 1 --volume {volume} --page d/N") == refusal(same_file)
    expect all_files() == before
    expect io.exists("link")
  })
}

// ---- Warnings ----

// The warning of doubtful cells that's due, if any, on a sheet of one line and up to three columns.
// It counts each ? in the words, and each place that a proposal finds on the sheet.
fn doubts_warning_due(command: Str) -> Text {
  options = List.filled_by(3 * 13, at => "--try {at / 13 + 1}.1.{at % 13 + 1}=_").join(" ")
  printed = run_command("{command} {options}").stdout.lines().map(line => Text(line))
  doubts = printed.filter(line => line.starts_with("text: ")).sum(line => line.count("?"))
  cells = printed.count(line => line.starts_with("try ") and not line.ends_with("off the sheet"))
  if doubts > cells / 10 { doubts_warning("{doubts} of {cells}") } else { "" }
}

test "every thin reading starts with its warnings, and no other has any" with scenarios {
  (size, least_angles) = each((64, 32), (65, 33))
  (angles, rounds) = (each(1, least_angles - 1, least_angles), each(1, 4, 5))
  var warnings = ""
  if angles != least_angles {
    warnings += warning_of("angles ({angles}, under {least_angles})")
  }

  if rounds != 5 { warnings += warning_of("rounds ({rounds}, under 5)") }

  with_tool(() => {
    setup = "--size {size} --slices 30 --angles {angles}"
    _ = saved_by(setup)
    outcome = run_command("read saved --rounds {rounds}")
    expect outcome == run_command("demo {setup} --rounds {rounds}")
    if angles == 1 {
      expect outcome.exit_code == 1
      expect outcome.stderr == warnings + "scroll: only part of the sheet can be followed\n"
    } else {
      expect (outcome.exit_code, outcome.stderr)
        == (0, warnings + doubts_warning_due("read saved --rounds {rounds}"))
    }
  })
}

test "a warning leaves what's printed as it was" with scenarios {
  with_tool(() => {
    demo = "demo --size 64 --slices 30 --text HERCULANEUM"
    few_rounds = warning_of("rounds (4, under 5)")
    _ = expect_reading(
      "{demo} --angles 48 --rounds 4",
      stdout_hash: "482c334ce434d9c5",
      stderr: few_rounds,
    )
    _ = expect_reading("{demo} --angles 32 --rounds 5", stdout_hash: "051c3063021c4355")
    both = warning_of("angles (31, under 32)") + few_rounds
    _ = expect_reading(
      "{demo} --angles 31 --rounds 4",
      stdout_hash: "d2e5d6540e892266",
      stderr: both,
    )

    _ = saved_by("--size 65 --angles 32 --slices 30 --text HERCULANEUM")
    _ = expect_reading(
      "read saved --threads 3",
      stdout_hash: "e04fee3302ce7738",
      stderr: warning_of("angles (32, under 33)"),
    )
  })
}

test "a reading from 13 angles, which puts letters on the wrong line, has a warning"
    with scenarios {
  with_tool(() => {
    printed = expect_reading(
      "demo --size 81 --slices 55 --angles 13 --seed 430066",
      stdout_hash: "162b9d272291d61a",
      stderr: warning_of("angles (13, under 41)") + doubts_warning("13 of 89"),
    )
    expect printed.outcome.stdout.contains(
      "\ntext: ??E ??DS ARE ?T T? BE DFE?RED AN? E?TH IS N?T DT? BE READED W??T\n"
    )
  })
}

test "the warning of too few angles counts those that are used" with scenarios {
  (size, stderr) = each((64, ""), (65, warning_of("angles (32, under 33)")))
  with_tool(() => {
    outcome = run_command("demo --size {size} --slices 30 --angles 64 --every 2 --rounds 5")
    expect (outcome.exit_code, outcome.stderr) == (0, stderr)
  })
}

test "a bare scan's warning comes first, and is all that sets it apart" with scenarios {
  (angles, rounds) = each((1, 1), (31, 4), (32, 5))
  with_tool(() => {
    saved = saved_by("--size 64 --slices 30 --angles {angles}")
    write_file("bare", without_envelope(saved))
    outcome = run_command("read saved --rounds {rounds}")
    expect run_command("read bare --rounds {rounds}")
      == CommandResult { ..outcome, stderr: no_checksum + outcome.stderr }
  })
}

test "a noisy reading whose L is a sure U has a warning" with scenarios {
  set_time_limit(120s)
  with_tool(() => {
    command = "demo {dense_setup} --every 6 --seed 1321"
    plain =
      expect_reading(command, stdout_hash: "0dea6fdba3429ea5", stderr: doubts_warning("12 of 22"))
    plain.expect_added(
      "--try 1.1.6=U --try 1.1.6=L",
      """
        rounds: 15
        angles: 32 of 192
        warning: too many doubtful cells (12 of 22), so a letter may be wrong or missing with no ? to show it
        try 1.1.6=U: sure
        try 1.1.6=L: doesn't fit at 1.1.6

        """,
    )
  })
}

const faint_demo = "demo --size 70 --slices 30 --angles 54 --photons 20000 --text 'Live unnoticed'"

test "three doubtful cells in thirty get no warning" with scenarios {
  with_tool(() => {
    plain = expect_reading("{faint_demo} --seed 21", stdout_hash: "bbf3d81fbb6512cd")
    plain.expect_added(
      "--edition",
      """
        rounds: 15
        line 1.1: LIV?
        doubt 1.1.4: E F
        line 2.1: UNN?TIC?D
        doubt 2.1.4: O B Q U
        doubt 2.1.8: E F

        """,
    )
  })
}

test "four doubtful cells in thirty get a warning, with or without an edition" with scenarios {
  with_tool(() => {
    plain = expect_reading(
      "{faint_demo} --seed 13",
      stdout_hash: "908ee47a0ce0c06c",
      stderr: doubts_warning("4 of 30"),
    )
    plain.expect_added(
      "--edition --threads 3",
      """
        rounds: 15
        warning: too many doubtful cells (4 of 30), so a letter may be wrong or missing with no ? to show it
        line 1.1: LIV?
        doubt 1.1.4: E C
        line 2.1: U?N?TICE?
        doubt 2.1.2: N M
        doubt 2.1.4: O Q
        doubt 2.1.9: D L U C O Q +2

        """,
    )
  })
}

test "a command that's refused gives no warning" with scenarios {
  with_tool(() => {
    thin = "demo --size 64 --slices 30 --angles 4 --rounds 1"
    expect run_command("{thin} --text AD79") == refusal(not_letters)
    expect run_command("{thin} --volume new --page ./new") == refusal(same_file)

    write_file("notes.scan", "This is not a scan.\n")
    write_file("short", bare_scan[..bare_scan.size - 1])
    for name in ["notes.scan", "short"] {
      expect run_command("read {name} --rounds 1") == refusal(not_a_scan)
    }
  })
}

// ---- Editions and verdicts ----

test "an edition numbers the lines, and says what each ? might be" with scenarios {
  set_time_limit(120s)
  with_tool(() => {
    plain = expect_reading(
      "demo {noisy_setup}",
      stdout_hash: "0ada93a7badf66d9",
      stderr: doubts_warning("16 of 110"),
    )
    plain.expect_added(
      "--edition",
      """
        rounds: 15
        warning: too many doubtful cells (16 of 110), so a letter may be wrong or missing with no ? to show it
        line 1.1: D?ATH_IS
        doubt 1.1.2: E B
        line 1.2: N?THING?T???
        doubt 1.2.2: O G
        doubt 1.2.8: _ Y X
        doubt 1.2.10: O B Q G
        doubt 1.2.11: _ Y X V
        doubt 1.2.12: _ V
        line 2.1: US?_?
        doubt 2.1.3: _ Y
        doubt 2.1.5: _ V
        line 3.1: _________??
        doubt 3.1.10: _ H X Y A
        doubt 3.1.11: _ L V Y U
        line 3.2: _?
        doubt 3.2.2: _ V Y X L K
        line 4.1: ___________??
        doubt 4.1.12: _ K Q P
        doubt 4.1.13: _ V
        line 4.2: ___?_??
        doubt 4.2.4: _ X Y
        doubt 4.2.6: _ L U D H O +1
        doubt 4.2.7: H U M N _ X +13

        """,
    )
  })
}

test "a small scroll's edition has as much of the default text as fits" with scenarios {
  with_tool(() => {
    _ = expect_reading(
      "demo --size 64 --slices 30 --angles 48 --edition",
      stdout_hash: "f4374be70a59b401",
    )
  })
}

test "an edition repeats every warning" with scenarios {
  with_tool(() => {
    write_file("bare", bare_scan)
    outcome = run_command("read bare --rounds 4 --edition")
    warnings = no_checksum + warning_of("angles (14, under 32)") + warning_of("rounds (4, under 5)")
    expect (outcome.exit_code, outcome.stderr) == (0, warnings)
    expect outcome.stdout.contains("\nrounds: 4\n{warnings.replace("scroll: ", "")}line 1.1: ")
  })
}

test "each proposal gets its verdict, in the order given" with scenarios {
  set_time_limit(120s)
  with_tool(() => {
    _ = saved_by(noisy_setup)
    options = "--try 1.1.7=is --try '1.1.1=Death is' --try 1.1.1=DBATH --try 1.1.1=DEITY "
      + "--try 1.2.9=TO___US --try 4.2.6=A --try 4.2.6=W --try 5.1.3=_ --try 5.1.3=A_ --try 1.3.1=A"
    plain = expect_reading(
      "read saved --threads 3",
      stdout_hash: "0ada93a7badf66d9",
      stderr: doubts_warning("16 of 110"),
    )
    plain.expect_added(options, """
      rounds: 15
      warning: too many doubtful cells (16 of 110), so a letter may be wrong or missing with no ? to show it
      try 1.1.7=IS: sure
      try 1.1.1=DEATH_IS: best fit
      try 1.1.1=DBATH: possible
      try 1.1.1=DEITY: doesn't fit at 1.1.3 1.1.5
      try 1.2.9=TO___US: best fit
      try 4.2.6=A: possible
      try 4.2.6=W: doesn't fit at 4.2.6
      try 5.1.3=_: sure
      try 5.1.3=A_: off the sheet
      try 1.3.1=A: off the sheet

      """)
  })
}

test "a proposal runs on to the next line, and to the next column" with scenarios {
  set_time_limit(120s)
  with_tool(() => {
    command = "demo --size 88 --slices 66 --angles 64 "
      + "--text 'Pneumonoultramicroscopic dust is not to be feared'"
    options = "--edition --try 1.1.9=ultramicro --try '1.3.9=not  to'"
    plain = expect_reading(command, stdout_hash: "1a33852cb8b4fb37")
    plain.expect_added(options, """
      rounds: 15
      line 1.1: PNEUMONOULTRA
      line 1.2: MICROSCOPIC
      line 1.3: DUST_IS_NOT
      line 2.1: TO_BE_FEARED
      try 1.1.9=ULTRAMICRO: sure
      try 1.3.9=NOT__TO: sure

      """)
  })
}

test "a blank sheet has no lines, and only blanks fit it" with scenarios {
  with_tool(() => {
    command = "demo --size 64 --slices 30 --angles 48 --text ''"
    options = "--edition --try 1.1.1=GOD --try 1.1.1=___"
    plain = expect_reading(command, stdout_hash: "a24f9ecbf97fc9f6")
    plain.expect_added(options, """
      rounds: 15
      try 1.1.1=GOD: doesn't fit at 1.1.1 1.1.2 1.1.3
      try 1.1.1=___: sure

      """)
  })
}

const thin_demo = "demo --size 64 --slices 30 --angles 30 --rounds 1 --seed 6 --text UNUSUAL"

test "the warnings come first, then the edition, and then the verdicts" with scenarios {
  with_tool(() => {
    options = "--edition --try 1.1.1=UNUSUAL --try 1.1.5=L"
    warnings = warning_of("angles (30, under 32)")
      + warning_of("rounds (1, under 5)")
      + doubts_warning("3 of 23")
    plain = expect_reading(thin_demo, stdout_hash: "2230a190ec5e0ae0", stderr: warnings)
    plain.expect_added(options, """
      rounds: 1
      warning: too few angles (30, under 32), so a letter may be wrong or missing with no ? to show it
      warning: too few rounds (1, under 5), so a letter may be wrong or missing with no ? to show it
      warning: too many doubtful cells (3 of 23), so a letter may be wrong or missing with no ? to show it
      line 1.1: UNU???L
      doubt 1.1.4: S E
      doubt 1.1.5: U L
      doubt 1.1.6: A R B
      try 1.1.1=UNUSUAL: best fit
      try 1.1.5=L: possible

      """)
  })
}

test "a proposal changes neither what's read nor another's verdict" with scenarios {
  set_time_limit(120s)
  with_tool(() => {
    edition = run_command("{thin_demo} --edition --volume volume --page page").stdout
    pictures = (read_file_bytes("volume"), read_file_bytes("page"))
    proposals = ["1.1.5=L", "1.1.1=UNUSUAL", "1.1.5=L", "1.1.4='E '", "9999.9999.13=A", "1.1.6=_"]
    verdicts = proposals.map(proposal => {
      alone = run_command("{thin_demo} --edition --try {proposal}").stdout
      Text(alone.strip_prefix(edition) else panic("the edition is as it was"))
    })

    options = proposals.map(proposal => "--try {proposal}").join(" ")
    together = run_command("{thin_demo} {options} --edition --volume volume2 --page page2")
    expect together.stdout == edition + verdicts.join("")
    expect verdicts[3] == "try 1.1.4=E_: doesn't fit at 1.1.5\n"
    expect (read_file_bytes("volume2"), read_file_bytes("page2")) == pictures
  })
}

test "a lost sheet gives no edition and no verdict" with scenarios {
  with_tool(() => {
    command = "demo --size 64 --slices 30 --angles 10 --seed 139 --text HERCULANEUM"
    outcome = run_command("{command} --edition --try 1.1.1=H")
    expect (outcome.exit_code, outcome.stdout) == (1, "")
    expect outcome == run_command(command)
  })
}

// ---- Every Nth angle ----

test "half of a scan's angles can be read, and its file stays as it was" with scenarios {
  set_time_limit(120s)
  with_tool(() => {
    saved = saved_by(dense_setup)
    _ = expect_reading(
      "read saved --every 2",
      stdout_hash: "3017a36afa1dff0a",
      stderr: doubts_warning("7 of 24"),
    )
    expect read_file_bytes("saved") == saved
  })
}

// The fewer angles get a warning that the whole scan doesn't, and the fewest lose the sheet.
test "every Nth angle reads just as a scan that has only those angles does" with scenarios {
  interval = each(1, 2, 3, 6, 60)
  with_tool(() => {
    setup = "--size 64 --slices 33 --angles 60 --seed 139 --text HERCULANEUM"
    whole = scan.decode(without_envelope(saved_by(setup)))
    write_file("smaller", in_envelope(plain_thinned(whole, interval).encode()))
    expected = run_command("read smaller --rounds 3 --volume volume --page page")
    for number, source in ["read saved", "demo {setup}"] {
      pictures = "--volume volume{number} --page page{number}"
      expect run_command("{source} --every {interval} --rounds 3 {pictures}") == expected
      for name in ["volume", "page"] {
        expect read_file_bytes("{name}{number}") == read_file_bytes(name)
      }
    }
  })
}

test "an edition from every Nth angle says how many were used" with scenarios {
  set_time_limit(120s)
  with_tool(() => {
    _ = saved_by(dense_setup)
    options = "--edition --try 1.1.1=HERCULANEUM"
    plain = expect_reading(
      "read saved --every 4 --threads 3",
      stdout_hash: "a5505491cc64332f",
      stderr: doubts_warning("13 of 24"),
    )
    plain.expect_added(options, """
      rounds: 15
      angles: 48 of 192
      warning: too many doubtful cells (13 of 24), so a letter may be wrong or missing with no ? to show it
      line 1.1: ?E????????M
      doubt 1.1.1: H N A U
      doubt 1.1.3: R B E F
      doubt 1.1.4: C E Z
      doubt 1.1.5: U N O B
      doubt 1.1.6: L U D E C B +2
      doubt 1.1.7: A H
      doubt 1.1.8: N M
      doubt 1.1.9: E B R
      doubt 1.1.10: U H N
      line 2.1: ___?____???
      doubt 2.1.4: _ L
      doubt 2.1.9: _ V
      doubt 2.1.10: J I _ Y L K +21
      doubt 2.1.11: _ V O U
      try 1.1.1=HERCULANEUM: best fit

      """)
  })
}

test "a verdict from every Nth angle says how many were used" with scenarios {
  set_time_limit(120s)
  with_tool(() => {
    setup = "--size 75 --slices 49 --angles 165 --seed 5 --text 'Live unnoticed'"
    plain = expect_reading("demo {setup} --every 3 --rounds 8", stdout_hash: "bd09594b68e36dcb")
    plain.expect_added(
      "--try 1.1.1=live",
      """
        rounds: 8
        angles: 55 of 165
        try 1.1.1=LIVE: sure

        """,
    )
  })
}

test "--every 1 adds no line of angles" with scenarios {
  set_time_limit(120s)
  with_tool(() => {
    _ = saved_by(dense_setup)
    plain = expect_reading("read saved", stdout_hash: "2e570d034676db2b")
    plain.expect_added(
      "--every 1 --edition",
      """
        rounds: 15
        line 1.1: HERCULANEUM
        line 2.1: _________??
        doubt 2.1.10: _ L
        doubt 2.1.11: _ J Y V

        """,
    )
  })
}

test "the line of angles comes before the warnings, and is all that sets an edition apart"
    with scenarios {
  with_tool(() => {
    whole =
      scan.decode(without_envelope(saved_by("--size 64 --slices 30 --angles 60 --text UNUSUAL")))
    write_file("bare", whole.encode())
    write_file("smaller", plain_thinned(whole, 2).encode())
    options = "--rounds 2 --edition --try 1.1.1=UNUSUAL"
    smaller = run_command("read smaller {options}")
    expect smaller.stdout.contains("\nrounds: 2\nwarning: this scan has no checksum")
    stdout = smaller.stdout.replace("\nrounds: 2\n", "\nrounds: 2\nangles: 30 of 60\n")
    expect run_command("read bare --every 2 {options}") == CommandResult { ..smaller, stdout }
  })
}
