import random
import ./sample_cells { cells_of, cited, random_sheet }

test "each ? has an entry, which lists six candidates at most" {
  expect text([cells_of("A EB _ _YXVKL HUMN_XA ABCDEFGHIJKLMNOPQRSTUVWXYZ_")]) == """
    line 1.1: A?_???
    doubt 1.1.2: E B
    doubt 1.1.4: _ Y X V K L
    doubt 1.1.5: H U M N _ X +1
    doubt 1.1.6: A B C D E F +21

    """
}

test "only sure blanks are dropped, and only from a line's end" {
  expect text([cells_of("_ A _ B _ _")]) == "line 1.1: _A_B\n"
  expect text([cells_of("A _ _V _")]) == "line 1.1: A_?\ndoubt 1.1.3: _ V\n"
}

test "lines go column by column, and keep their numbers when others are left out" {
  blank = "_ ".repeat(13)
  lines = [
    cells_of("{blank} {"A ".repeat(13)} B"),
    cells_of("C {"_ ".repeat(12)} {blank}"),
    cells_of("{blank} _ DO {"_ ".repeat(11)} _ E"),
  ]
  expect text(lines) == """
    line 1.2: C
    line 2.1: AAAAAAAAAAAAA
    line 2.3: _?
    doubt 2.3.2: D O
    line 3.1: B
    line 3.3: _E

    """
}

test "a blank sheet has no edition" {
  expect text([cells_of("_ ".repeat(each(0, 1, 13, 14)))]) == ""
  expect text([]) == ""
}

test "an edition has the words, each sign in its place, and one entry for each ?" (seed: u64) {
  var rng = random.new(seed)
  lines = random_sheet(edit rng)
  var printed = Map<Text, u8>(), entries = List<Text>()
  for line in text(lines).lines() {
    if line.strip_prefix("line ") is some(rest) {
      (name, some(signs)) = rest.cut_text(": ") else panic("a line has its number")
      for at, sign in signs.bytes { printed["{name}.{at + 1}"] = sign }
    } else {
      entries.push(line)
    }
  }

  var symbols = List<u8>(), expected_entries = List<Text>()
  for (place, found) in cited(lines) {
    cell = found else continue
    sign = printed.swap_remove(place) else '_'
    symbols.push(if sign == '_' { ' ' } else { sign })
    signs = cell.candidates.map(letter => "{Char(letter)}".replace(" ", "_"))
    expect "{Char(sign)}" == if signs.size == 1 { signs[0] } else { "?" }
    if signs.size > 6 {
      expected_entries.push("doubt {place}: {signs[..6].join(" ")} +{signs.size - 6}")
    } else if signs.size > 1 {
      expected_entries.push("doubt {place}: {signs.join(" ")}")
    }
  }

  expect printed.is_empty()
  expect entries == expected_entries
  expect symbols.utf8_lossy().words().list().join(" ") == transcript.words(lines)
}
