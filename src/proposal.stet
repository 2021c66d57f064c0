// Tests a scholar's reading against the candidates of its cells.
import ./alphabet { Letter, sign_text }
import ./place { Place }
import ./transcript { Transcript }

// Each sign takes one cell, in reading order.
pub data Proposal { start: Place, signs: List<Letter> } where signs.size > 0

pub Proposal is Shown {
  fn text(self) -> Text { "{@start}={@signs.map(sign => sign_text(sign)).join("")}" }
}

// Reads PLACE=TEXT, where the text has letters in either case, and `_` or a space for each blank.
pub Proposal is FromText {
  fn read(text: Str) -> Proposal? {
    (place, some(proposed)) = text.cut('=') else return none
    var signs = List<Letter>()
    for byte in proposed.upper_ascii().bytes {
      signs.push(if byte == '_' { ' ' } else { try Letter.of(byte) })
    }

    if signs.is_empty() { none } else { Proposal { start: try Place.parse(place), signs } }
  }
}

pub type Verdict = off_the_sheet | misfit(places: List<Place>) | sure | best_fit | possible

// The place of each sign.
fn Proposal.places(self, lines_per_column: Size) -> List<Place> {
  claim result.size == @signs.size and result[0] == @start
  claim if @start.line <= lines_per_column {
    every at, place in result {
      place.line <= lines_per_column
        and place.position(lines_per_column) == @start.position(lines_per_column) + at
    }
  }

  var places: List<Place> = [@start]
  for at in 1..@signs.size { places.push(places[at - 1].next(lines_per_column)) }
  places
}

pub fn Proposal.verdict(self, transcript: Transcript) -> Verdict {
  judge(@signs, @places(transcript.by_line.size), transcript)
}

spec fn candidates_at(place: Place, transcript: Transcript) -> [Letter] {
  if place.cell_in(transcript) is some(cell) { cell.candidates } else { [] }
}

fn judge(signs: [Letter], places: [Place], transcript: Transcript) -> Verdict {
  require signs.size == places.size

  spec is_on_sheet = every place in places { place.cell_in(transcript) is not none }
  spec all_fit = every at, place in places { candidates_at(place, transcript).has(signs[at]) }
  spec all_first = every at, place in places {
    candidates_at(place, transcript).first() == signs[at]
  }

  spec all_only = every at, place in places { candidates_at(place, transcript) == [signs[at]] }
  claim match result {
    :off_the_sheet => not is_on_sheet
    :misfit(_) => is_on_sheet and not all_fit
    :sure => all_only
    :best_fit => all_first and not all_only
    :possible => all_fit and not all_first
  }

  claim if result is :misfit(misfits) {
    misfits
      == range_list(0, places.size)
        .filter(at => not candidates_at(places[at], transcript).has(signs[at]))
        .map(at => places[at])
  }

  // Nobody is told that a reading is sure unless the words have it, or that it's open where they
  // have another sign.
  claim (result is :sure) == every at, place in places {
    place.cell_in(transcript) is some(cell) and cell.symbol() == signs[at]
  }

  claim if result is :best_fit | :possible {
    every at, place in places {
      place.cell_in(transcript) is some(cell)
        and (cell.symbol() == signs[at] or cell.symbol() == '?')
    }
  }

  var misfits = List<Place>(), is_sure = true, is_best = true
  for at, place in places {
    cell = place.cell_in(transcript) else return :off_the_sheet
    if not cell.candidates.has(signs[at]) { misfits.push(place) }
    if cell.symbol() != signs[at] { is_sure = false }
    if cell.candidates[0] != signs[at] { is_best = false }
  }

  if not misfits.is_empty() { return :misfit(misfits) }
  if is_sure { :sure } else if is_best { :best_fit } else { :possible }
}

pub fn Verdict.message(self) -> Text {
  match self {
    :off_the_sheet => "off the sheet"
    :misfit(places) => "doesn't fit at {places.map(place => "{place}").join(" ")}"
    :sure => "sure"
    :best_fit => "best fit"
    :possible => "possible"
  }
}
