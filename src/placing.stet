// Finds the column of the page at which each of a line's cells starts.
part of recognition

// The sheet's length isn't measured exactly, so a cell may be a column wider or narrower than it
// should be. That has to improve the fit by this much.
const slip_cost = 2.0

// A letter in a clean scan leaves less variance than this, if its cell is in the right place.
const clean_variance = 0.065

// Finds where the cells start, as the chain of places whose letters fit best in total.
fn find_cells(line: InkLine, best_fits: [F64]) -> List<Int> {
  first = end_margin - 1 - (cell_width / 2 - 1)
  last = line.columns.size - end_margin / 2 - cell_width
  if last < end_margin { return [] }

  // These are the total of the best chain that ends at each place, and that chain's place before.
  var totals = List.filled(last + 1, -F64.infinity()), previous = List<Int?>.filled(last + 1, none)
  for left in first..=last {
    if left < first + cell_width - 1 {
      totals[left] = if left == end_margin - 1 { 0.0 } else { -slip_cost }
    } else {
      for (width, cost) in [
        (cell_width, 0.0),
        (cell_width - 1, slip_cost),
        (cell_width + 1, slip_cost),
      ] {
        if left >= width and totals[left - width] - cost > totals[left] {
          (totals[left], previous[left]) = (totals[left - width] - cost, left - width)
        }
      }
    }

    totals[left] += best_fits[left]
  }

  var end = last
  for left in last - cell_width + 1..last {
    if totals[left] > totals[end] { end = left }
  }

  var chain: List<Int> = [end]
  while previous[chain[chain.size - 1]] is some(left) { chain.push(left) }
  chain.reversed()
}

// Far from the middle slices, a letter can be several columns from its place. If it has no
// neighbors, it may not be worth the slips that the chain needs to reach it. Readings get cited, so
// a cell only moves if it has ruled out a letter that's sure at a clearly better place.
fn move_onto_missed_letters(edit cells: [Cell], line: InkLine, best_fits: [F64]) {
  for at in 0..cells.size {
    left = better_place(line, best_fits, cells[at].left) else continue

    // The cell before may have moved onto the same letter.
    if at > 0 and left - cells[at - 1].left < cell_width / 2 { continue }
    moved = read_line(line, [left])[0]
    if moved.candidates is [letter] and not cells[at].candidates.has(letter) { cells[at] = moved }
  }
}

// The best place within half a cell of this one that fits better by the margin, and fits cleanly.
// Noise doesn't, and nor does a place that takes in part of a neighbor.
fn better_place(line: InkLine, best_fits: [F64], left: Int) -> Int? {
  reach = cell_width / 2 - 1
  var best = left
  for other in left - reach..=left + reach {
    if best_fits[other] <= best_fits[best] { continue }
    variance = variance_left(line.columns[other..other + cell_width], best_fits[other])
    if variance < clean_variance and best_fits[other] - best_fits[left] > sure_margin * variance {
      best = other
    }
  }

  if best == left { none } else { best }
}
