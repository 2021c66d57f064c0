// Finds the column of the page at which each of a line's cells starts.
part of recognition

// The sheet's length isn't measured exactly, so a cell may be a column wider or narrower than it
// should be. That has to improve the fit by this much.
const slip_cost = 2.0

// A letter in a clean scan leaves less variance than this, if its cell is in the right place.
const clean_variance = 0.065

// The furthest that a letter can be from a cell, and be under half a cell away.
const max_stray = cell_width / 2 - 1

// The column at which each of the line's cells starts.
fn place_cells(line: InkLine) -> List<Int> {
  best_fits = best_fits_along(line)
  var lefts = best_chain(line, best_fits)
  move_onto_missed_letters(edit lefts, line, best_fits)
  lefts
}

// The chain of places, about a cell apart, whose letters fit best in total.
fn best_chain(line: InkLine, best_fits: [F64]) -> List<Int> {
  // These leave at least `max_stray` columns beyond each end of the chain, for `better_place`.
  first = end_margin - 1 - max_stray
  last = line.columns.size - end_margin / 2 - cell_width
  if last < end_margin { return [] }

  // These are the total of the best chain that ends at each place, and that chain's place before.
  var totals = List.filled(last + 1, -F64.infinity()), previous = List<Int?>.filled(last + 1, none)
  for left in first..=last {
    if left < first + cell_width - 1 {
      totals[left] = if left == end_margin - 1 { 0.0 } else { -slip_cost }
    } else {
      for (width, cost) in [
        (cell_width, 0.0),
        (cell_width - 1, slip_cost),
        (cell_width + 1, slip_cost),
      ] {
        if left >= width and totals[left - width] - cost > totals[left] {
          (totals[left], previous[left]) = (totals[left - width] - cost, left - width)
        }
      }
    }

    totals[left] += best_fits[left]
  }

  var end = last
  for left in last - cell_width + 1..last {
    if totals[left] > totals[end] { end = left }
  }

  var chain: List<Int> = [end]
  while previous[chain[chain.size - 1]] is some(left) { chain.push(left) }
  chain.reversed()
}

// Far from the middle slices, a letter can be several columns from its place. If it has no
// neighbors, it may not be worth the slips that the chain needs to reach it. Readings get cited, so
// a cell only moves if it has ruled out a letter that's sure at a clearly better place.
fn move_onto_missed_letters(edit lefts: [Int], line: InkLine, best_fits: [F64]) {
  for at in 0..lefts.size {
    better = better_place(line, best_fits, lefts[at]) else continue

    // The cell before may have moved onto the same letter.
    if at > 0 and better - lefts[at - 1] <= max_stray { continue }
    if has_missed_letter(line, lefts[at], better) { lefts[at] = better }
  }
}

// Whether a cell at `left` rules out a letter that one at `better` is sure of.
fn has_missed_letter(line: InkLine, left: Int, better: Int) -> Bool {
  [here, there] = judge_cells(line, [left, better]) else panic("each place gives a cell")
  there.candidates is [letter] and not here.candidates.has(letter)
}

// The best place within half a cell of this one that fits better by the margin, and fits cleanly.
// Noise doesn't, and nor does a place that takes in part of a neighbor.
fn better_place(line: InkLine, best_fits: [F64], left: Int) -> Int? {
  require max_stray <= left <= line.columns.size - cell_width - max_stray

  var best = left
  for other in left - max_stray..=left + max_stray {
    if best_fits[other] <= best_fits[best] { continue }
    variance = variance_left(line.columns[other..other + cell_width], best_fits[other])
    if variance < clean_variance and best_fits[other] - best_fits[left] > sure_margin * variance {
      best = other
    }
  }

  if best == left { none } else { best }
}
