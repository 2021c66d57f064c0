// The cells that were read from a sheet, and the order that they're read in.
import ./alphabet { Letter }
import ./layout { cells_per_line }

// This stands for a cell that can't be read for sure.
pub const doubtful: u8 = '?'

// Every cell of a sheet. A line here runs through all of the columns, from the sheet's outer end to
// its inner one.
pub data Transcript { by_line: List<List<Cell>> }

// `left` is the page's column at which the cell starts. `candidates` are the signs that can't be
// ruled out there, with the best fit first. A sign is a letter or a space.
pub data Cell { left: Int, candidates: List<Letter> } where candidates.size > 0

// What the cell reads as, which is a Letter or `doubtful`.
pub fn Cell.symbol(self) -> u8 {
  claim (result == '?') == (@candidates.size > 1)
  claim result == '?' or result == @candidates[0]

  if @candidates.size == 1 { @candidates[0] } else { doubtful }
}

// The cells that a line has in one column, which is counted from 0. There are fewer or none at the
// sheet's inner end.
pub fn in_column(line: [Cell], column: Size) -> [Cell] {
  claim result.size == max(min(line.size - 13 * column, 13), 0)
  claim every at, cell in result { cell == line[13 * column + at] }

  line[min(column * cells_per_line, line.size)..].first_items(cells_per_line)
}

// Calls `visit` with each line of each column, in reading order, as the column's number, the line's
// and its cells. Both numbers are counted from 0.
pub fn Transcript.each_column_line(self, visit: fn(Int, Int, [Cell])) {
  longest = @by_line.map(cells => cells.size).max() else return
  for column in 0..longest.ceil_div(cells_per_line) {
    for number, cells in @by_line { visit(column, number, in_column(cells, column)) }
  }
}

pub fn Transcript.words(self) -> Text {
  var symbols = List<u8>()
  @each_column_line((_, _, cells) => symbols.extend(cells.map(cell => cell.symbol())))
  layout.unwrap(symbols)
}
