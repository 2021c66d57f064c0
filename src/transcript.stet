// Reads the letters on a page, by comparing its ink with each letter of the alphabet.
part matching

import parallel
import cpu/simd512
import ./alphabet { Letter, glyph_height, has_ink, letters }
import ./ink { InkLine }
import ./layout { cell_width, cells_per_line, end_margin, stroke }

// This stands for a cell that can't be read for sure.
pub const doubtful: u8 = '?'

// A letter is sure if it fits better than any other by this many times the variance of what's left
// over. It's high because neighboring errors aren't independent.
const sure_margin = 30.0

// A letter at under half its strength fits a space best. Above this share, that's still in doubt.
const faint_ink = 0.35

// The sheet's length isn't measured exactly, so a cell may be a column wider or narrower than it
// should be. That has to improve the fit by this much.
const slip_cost = 2.0

// A letter in a clean scan leaves less variance than this, if its cell is in the right place.
const clean_variance = 0.065

// `left` is the page's column at which the cell starts. `candidates` are the signs that can't be
// ruled out there, with the best fit first. A sign is a letter or a space.
pub data Cell { left: Int, candidates: List<Letter> } where candidates.size > 0

// What the cell reads as, which is a Letter or `doubtful`.
pub fn Cell.symbol(self) -> u8 {
  claim (result == '?') == (@candidates.size > 1)
  claim result == '?' or result == @candidates[0]

  if @candidates.size == 1 { @candidates[0] } else { doubtful }
}

// The ink of a letter in its cell, as a scan would blur it, and the sum of its squares.
data Template { letter: Letter, columns: List<[F64; glyph_height]>, energy: F64 }

// A letter seldom starts exactly at a column, so each is also tried a little to the left and right.
const offsets: List<F64> = [-0.35, 0.0, 0.35]

const templates: List<Template> =
  letters.flat_map(letter => offsets.map(offset => template(letter, offset)))

// A cell starts one column before its letter, so that the letter is centered.
fn template(letter: Letter, offset: F64) -> Template {
  columns = List.filled_by(cell_width, x => {
    var column = [0.0; glyph_height]
    for dot in 0..glyph_height {
      for (shift, share) in [(-1, 0.2 + offset / 2.0), (0, 0.6), (1, 0.2 - offset / 2.0)] {
        if has_ink(letter, (x - 1 + shift).floor_div(stroke), dot) { column[dot] += share }
      }
    }

    column
  })

  Template { letter, columns, energy: overlap(columns, columns) }
}

fn overlap(a: [[F64; glyph_height]], b: [[F64; glyph_height]]) -> F64 {
  require a.size == b.size

  var totals = [0.0; glyph_height]
  for x in 0..a.size {
    for dot in 0..glyph_height { totals[dot] += a[x][dot] * b[x][dot] }
  }

  totals.sum(total => total)
}

// How much of a cell's squared ink a template accounts for. A space accounts for none.
inline fn fit(cell_overlap: F64, energy: F64) -> F64 { 2.0 * cell_overlap - energy }

// The same, if the template's ink is made as weak or as strong as suits the cell.
inline fn fit_at_any_strength(cell_overlap: F64, energy: F64) -> F64 {
  if cell_overlap > 0.0 { cell_overlap * cell_overlap / energy } else { 0.0 }
}

// This is positive if the cell has enough of the template's ink to put a space in doubt.
inline fn ink_over_faint(cell_overlap: F64, energy: F64) -> F64 {
  cell_overlap - faint_ink * energy
}

// The cells of each line, from the sheet's outer end to its inner one.
pub fn read_cells(lines: [InkLine]) -> List<List<Cell>> {
  parallel.map(lines, line => {
    best_fits = best_fits_along(line)
    var cells = read_line(line, find_cells(line, best_fits))
    move_onto_missed_letters(edit cells, line, best_fits)
    cells
  })
}

// Finds where the cells start, as the chain of places whose letters fit best in total.
fn find_cells(line: InkLine, best_fits: [F64]) -> List<Int> {
  first = end_margin - 1 - (cell_width / 2 - 1)
  last = line.columns.size - end_margin / 2 - cell_width
  if last < end_margin { return [] }

  // These are the total of the best chain that ends at each place, and that chain's place before.
  var totals = List.filled(last + 1, -F64.infinity()), previous = List<Int?>.filled(last + 1, none)
  for left in first..=last {
    if left < first + cell_width - 1 {
      totals[left] = if left == end_margin - 1 { 0.0 } else { -slip_cost }
    } else {
      for (width, cost) in [
        (cell_width, 0.0),
        (cell_width - 1, slip_cost),
        (cell_width + 1, slip_cost),
      ] {
        if left >= width and totals[left - width] - cost > totals[left] {
          (totals[left], previous[left]) = (totals[left - width] - cost, left - width)
        }
      }
    }

    totals[left] += best_fits[left]
  }

  var end = last
  for left in last - cell_width + 1..last {
    if totals[left] > totals[end] { end = left }
  }

  var chain: List<Int> = [end]
  while previous[chain[chain.size - 1]] is some(left) { chain.push(left) }
  chain.reversed()
}

// Far from the middle slices, a letter can be several columns from its place. If it has no
// neighbors, it may not be worth the slips that the chain needs to reach it. Readings get cited, so
// a cell only moves if it has ruled out a letter that's sure at a clearly better place.
fn move_onto_missed_letters(edit cells: [Cell], line: InkLine, best_fits: [F64]) {
  for at in 0..cells.size {
    left = better_place(line, best_fits, cells[at].left) else continue

    // The cell before may have moved onto the same letter.
    if at > 0 and left - cells[at - 1].left < cell_width / 2 { continue }
    moved = read_line(line, [left])[0]
    if moved.candidates is [letter] and not cells[at].candidates.has(letter) { cells[at] = moved }
  }
}

// The best place within half a cell of this one that fits better by the margin, and fits cleanly.
// Noise doesn't, and nor does a place that takes in part of a neighbor.
fn better_place(line: InkLine, best_fits: [F64], left: Int) -> Int? {
  reach = cell_width / 2 - 1
  var best = left
  for other in left - reach..=left + reach {
    if best_fits[other] <= best_fits[best] { continue }
    variance = variance_left(line.columns[other..other + cell_width], best_fits[other])
    if variance < clean_variance and best_fits[other] - best_fits[left] > sure_margin * variance {
      best = other
    }
  }

  if best == left { none } else { best }
}

// The variance of the ink that a template with this fit leaves unexplained.
fn variance_left(cell: [[F64; glyph_height]], fitness: F64) -> F64 {
  (overlap(cell, cell) - fitness) / F64(cell_width * glyph_height)
}

fn read_line(line: InkLine, lefts: [Int]) -> List<Cell> {
  var cells = List<Cell>(), matcher = Matcher()
  for some_lefts in lefts.chunks(run) {
    matcher.match_cells(line, some_lefts)
    for k, left in some_lefts {
      cells.push(Cell {
        left,
        candidates: candidates_of(line.columns[left..left + cell_width], matcher, k),
      })
    }
  }

  cells
}

// For each of `letters`, the most that any of its templates scores in the matcher's cell k.
inline fn scores(matcher: Matcher, k: Int, measure: fn(F64, F64) -> F64) -> List<F64> {
  var best = List.filled(letters.size, -F64.infinity())
  for index, template in templates {
    sign = index / offsets.size
    best[sign] = max(best[sign], measure(matcher.overlap(index, k), template.energy))
  }

  best
}

// Judges the matcher's cell k. Signs that fit equally well stay in the order of `letters`.
fn candidates_of(cell: [[F64; glyph_height]], matcher: Matcher, k: Int) -> List<Letter> {
  usual = scores(matcher, k, fit)
  ranked = List.filled_by(letters.size, sign => sign).sorted_by(sign => -usual[sign])
  best = ranked[0]
  margin = sure_margin * variance_left(cell, usual[best])
  raises_doubt = if letters[best] == ' ' {
    scores(matcher, k, ink_over_faint).map(excess => excess > 0.0)
  } else {
    // At the usual strength, faint ink favors a letter with fewer strokes, such as L over U.
    scaled = scores(matcher, k, fit_at_any_strength)
    best_scaled = scaled.max() else panic("there are letters")
    scaled.map(fitness => best_scaled - fitness <= margin)
  }

  // The best is named, since rounding can put the margin of a perfect fit just below zero.
  ranked
    .filter(sign => sign == best or usual[best] - usual[sign] <= margin or raises_doubt[sign])
    .map(sign => letters[sign])
}

// The cells that a line has in one column, which is counted from 0. There are fewer or none at the
// sheet's inner end.
pub fn in_column(line: [Cell], column: Size) -> [Cell] {
  claim result.size == max(min(line.size - 13 * column, 13), 0)
  claim every at, cell in result { cell == line[13 * column + at] }

  line[min(column * cells_per_line, line.size)..].first_items(cells_per_line)
}

// Calls `visit` with each line of each column, in reading order, as the column's number, the line's
// and its cells. Both numbers are counted from 0.
pub fn each_column_line(lines: [List<Cell>], visit: fn(Int, Int, [Cell])) {
  longest = lines.map(cells => cells.size).max() else return
  for column in 0..longest.ceil_div(cells_per_line) {
    for number, cells in lines { visit(column, number, in_column(cells, column)) }
  }
}

pub fn words(lines: [List<Cell>]) -> Text {
  var symbols = List<u8>()
  each_column_line(lines, (_, _, cells) => symbols.extend(cells.map(cell => cell.symbol())))
  layout.unwrap(symbols)
}
