// Tests a scholar's reading against the candidates of its cells.
import ./alphabet { Letter, sign_text }
import ./place { Place }
import ./transcript { Cell }

// Each sign takes one cell, in reading order.
pub data Proposal { start: Place, signs: List<Letter> } where signs.size > 0

pub Proposal is Shown {
  fn text(self) -> Text { "{@start}={@signs.map(sign => sign_text(sign)).join("")}" }
}

// Reads PLACE=TEXT, where the text has letters in either case, and `_` or a space for each blank.
pub Proposal is FromText {
  fn read(text: Str) -> Proposal? {
    (place, some(proposed)) = text.cut('=') else return none
    var signs = List<Letter>()
    for byte in proposed.upper_ascii().bytes {
      signs.push(if byte == '_' { ' ' } else { try Letter.of(byte) })
    }

    if signs.is_empty() { none } else { Proposal { start: try Place.parse(place), signs } }
  }
}

pub type Verdict = off_the_sheet | misfit(places: List<Place>) | sure | best_fit | possible

// Takes the cells of each line along the whole sheet.
pub fn Proposal.verdict(self, lines: [List<Cell>]) -> Verdict {
  var place = @start, misfits = List<Place>(), is_sure = true, is_best = true
  for sign in @signs {
    cell = place.cell_in(lines) else return :off_the_sheet
    if not cell.candidates.has(sign) { misfits.push(place) }
    if cell.symbol() != sign { is_sure = false }
    if cell.candidates[0] != sign { is_best = false }
    place = place.next(lines.size)
  }

  if not misfits.is_empty() { return :misfit(misfits) }
  if is_sure { :sure } else if is_best { :best_fit } else { :possible }
}

pub fn Verdict.message(self) -> Text {
  match self {
    :off_the_sheet => "off the sheet"
    :misfit(places) => "doesn't fit at {places.map(place => "{place}").join(" ")}"
    :sure => "sure"
    :best_fit => "best fit"
    :possible => "possible"
  }
}
