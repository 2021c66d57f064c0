import random
import ./sample_cells { cited, random_transcript, transcript_of }
import ./transcript { Cell }

// Two lines to a column. In the second column, the first has three cells and the second has one.
fn sheet() -> Transcript {
  transcript_of(["A EB _ _YXVKLMN _ _ _ _ _ _ _ _ C   G H I", "D _ _ _ _ _ _ _ _ _ _ E F   J"])
}

fn verdict_at(column: Int, line: Int, cell: Int, text: Str) -> Text {
  signs = text.bytes.map(sign => Letter(sign))
  Proposal { start: Place { column, line, cell }, signs }.verdict(sheet()).message()
}

test verdict_at {
  1, 1, 1, "A"     => "sure"
  1, 1, 3, " "     => "sure"
  1, 1, 1, "AE  "  => "best fit"
  1, 1, 1, "AB  "  => "possible"
  1, 1, 4, "N"     => "possible"  // An entry only counts this one.
  1, 1, 1, "BBBZ " => "doesn't fit at 1.1.1 1.1.3 1.1.4"
  1, 1, 13, "CD"   => "sure"
  1, 2, 12, "EFGH" => "sure"
  1, 2, 13, "XXH"  => "doesn't fit at 1.2.13 2.1.1"
  2, 1, 3, "I"     => "sure"
  2, 2, 1, "J"     => "sure"
  2, 1, 3, "IJ"    => "off the sheet"
  2, 1, 3, "XX"    => "off the sheet"
  2, 2, 2, " "     => "off the sheet"
  1, 3, 1, "G"     => "off the sheet"
  3, 1, 1, " "     => "off the sheet"
}

fn as_printed(typed: Str) -> Text? { Proposal.read(typed).map(proposal => "{proposal}") }

test as_printed {
  "1.2.5=GODS"      => "1.2.5=GODS"
  "10.20.10=aZ_ Az" => "10.20.10=AZ__AZ"
  "9999.9999.13= "  => "9999.9999.13=_"
}

test "a place is three numbers in range, in digits with no leading zero" {
  number = each(
    "",
    "0",
    "01",
    "00",
    "10000",
    "99999999999999999999",
    "+1",
    "-1",
    " 1",
    "1 ",
    "1_0",
    "a",
    "١",
  )
  place =
    each("{number}.1.1", "1.{number}.1", "1.1.{number}", "1.1.14", "1.1", "1.1.1.1", "1,1,1", "")
  expect Proposal.read("{place}=A") is none
}

test "a text is one or more letters and blanks" {
  text = each("", "?", "A?", "1", "é", "A=B", "=A", "A\tB", "A\n", "@", "[", "`", "\{", "A-B")
  expect Proposal.read("1.1.1={text}") is none
  expect Proposal.read("1.1.1") is none
}

fn plain_verdict(places: [(Text, Cell?)], signs: [Letter]) -> Text {
  cells = places.filter_map(((_, cell)) => cell)
  if cells.size < signs.size { return "off the sheet" }
  indexes = List.filled_by(signs.size, at => at)
  misfits = indexes.filter(at => not cells[at].candidates.has(signs[at])).map(at => places[at].0)
  if misfits.size > 0 { return "doesn't fit at {misfits.join(" ")}" }
  if indexes.all(at => cells[at].candidates == [signs[at]]) { return "sure" }
  if indexes.all(at => cells[at].candidates[0] == signs[at]) { "best fit" } else { "possible" }
}

test "a verdict from any place agrees with the plain version" (seed: u64) {
  var rng = random.new(seed)
  transcript = random_transcript(edit rng)
  all_places = cited(transcript)
  for start, (name, _) in all_places {
    places = all_places[start..].first_items(1 + rng.below([2, 30][rng.below(2)]))
    signs: List<Letter> = places.map(((_, found)) => {
      cell = found else return ' '
      if rng.chance(0.05) { return 'Q' }
      cell.candidates[if rng.chance(0.2) { cell.candidates.size - 1 } else { 0 }]
    })

    typed = "{name}={signs.map(sign => "{Char(sign)}").join("")}"
    proposal = Proposal.read(typed) else panic("that's well formed")
    expect proposal.verdict(transcript).message() == plain_verdict(places, signs)
  }
}
