// Decides which signs can't be ruled out in a cell.
part of recognition

// A letter is sure if it fits better than any other by this many times the variance of what's left
// over. It's high because neighboring errors aren't independent.
const sure_margin = 30.0

// A letter at under half its strength fits a space best. Above this share, that's still in doubt.
const faint_ink = 0.35

// The cells that start at these columns. Each is judged by its own ink alone.
fn judge_cells(line: InkLine, lefts: [Int]) -> List<Cell> {
  var cells = List<Cell>(), matcher = Matcher()
  for some_lefts in lefts.chunks(run) {
    matcher.match_cells(line, some_lefts)
    for k, left in some_lefts {
      cells.push(Cell {
        left,
        candidates: candidates_of(line.columns[left..left + cell_width], matcher, k),
      })
    }
  }

  cells
}

// For each of `letters`, the most that any of its templates scores in the matcher's cell k.
inline fn scores(matcher: Matcher, k: Int, measure: fn(F64, F64) -> F64) -> List<F64> {
  var best = List.filled(letters.size, -F64.infinity())
  for index, template in templates {
    sign = index / offsets.size
    best[sign] = max(best[sign], measure(matcher.overlap(index, k), template.energy))
  }

  best
}

// Judges the matcher's cell k. Signs that fit equally well stay in the order of `letters`.
fn candidates_of(cell: [[F64; glyph_height]], matcher: Matcher, k: Int) -> List<Letter> {
  usual = scores(matcher, k, fit)
  ranked = List.filled_by(letters.size, sign => sign).sorted_by(sign => -usual[sign])
  best = ranked[0]
  margin = sure_margin * variance_left(cell, usual[best])
  raises_doubt = if letters[best] == ' ' {
    scores(matcher, k, ink_over_faint).map(excess => excess > 0.0)
  } else {
    // At the usual strength, faint ink favors a letter with fewer strokes, such as L over U.
    scaled = scores(matcher, k, fit_at_any_strength)
    best_scaled = scaled.max() else panic("there are letters")
    scaled.map(fitness => best_scaled - fitness <= margin)
  }

  // The best is named, since rounding can put the margin of a perfect fit just below zero.
  ranked
    .filter(sign => sign == best or usual[best] - usual[sign] <= margin or raises_doubt[sign])
    .map(sign => letters[sign])
}

// This is positive if the cell has enough of the template's ink to put a space in doubt.
inline fn ink_over_faint(cell_overlap: F64, energy: F64) -> F64 {
  cell_overlap - faint_ink * energy
}
