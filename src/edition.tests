import random
import ./sample_cells { cited, random_transcript, transcript_of }

test "each ? has an entry, which lists six candidates at most" {
  expect text(transcript_of(["A EB _ _YXVKL HUMN_XA ABCDEFGHIJKLMNOPQRSTUVWXYZ_"])) == """
    line 1.1: A?_???
    doubt 1.1.2: E B
    doubt 1.1.4: _ Y X V K L
    doubt 1.1.5: H U M N _ X +1
    doubt 1.1.6: A B C D E F +21

    """
}

test "only sure blanks are dropped, and only from a line's end" {
  expect text(transcript_of(["_ A _ B _ _"])) == "line 1.1: _A_B\n"
  expect text(transcript_of(["A _ _V _"])) == "line 1.1: A_?\ndoubt 1.1.3: _ V\n"
}

test "lines go column by column, and keep their numbers when others are left out" {
  blank = "_ ".repeat(13)
  transcript = transcript_of([
    "{blank} {"A ".repeat(13)} B",
    "C {"_ ".repeat(12)} {blank}",
    "{blank} _ DO {"_ ".repeat(11)} _ E",
  ])
  expect text(transcript) == """
    line 1.2: C
    line 2.1: AAAAAAAAAAAAA
    line 2.3: _?
    doubt 2.3.2: D O
    line 3.1: B
    line 3.3: _E

    """
}

test "a blank sheet has no edition" {
  expect text(transcript_of(["_ ".repeat(each(0, 1, 13, 14))])) == ""
  expect text(transcript_of([])) == ""
}

test "an edition has the words, each sign in its place, and one entry for each ?" (seed: u64) {
  var rng = random.new(seed)
  transcript = random_transcript(edit rng)
  var printed = Map<Text, u8>(), entries = List<Text>()
  for line in text(transcript).lines() {
    if line.strip_prefix("line ") is some(rest) {
      (name, some(signs)) = rest.cut_text(": ") else panic("a line has its number")
      for at, sign in signs.bytes { printed["{name}.{at + 1}"] = sign }
    } else {
      entries.push(line)
    }
  }

  var symbols = List<u8>(), expected_entries = List<Text>()
  for (place, found) in cited(transcript) {
    cell = found else continue
    sign = printed.swap_remove(place) else '_'
    symbols.push(if sign == '_' { ' ' } else { sign })
    signs = cell.candidates.map(letter => "{Char(letter)}".replace(" ", "_"))
    expect "{Char(sign)}" == if signs.size == 1 { signs[0] } else { "?" }
    if signs.size > 6 {
      expected_entries.push("doubt {place}: {signs[..6].join(" ")} +{signs.size - 6}")
    } else if signs.size > 1 {
      expected_entries.push("doubt {place}: {signs.join(" ")}")
    }
  }

  expect printed.is_empty()
  expect entries == expected_entries
  expect symbols.utf8_lossy().words().list().join(" ") == transcript.words()
}
