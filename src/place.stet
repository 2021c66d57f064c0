// How a scholar cites a cell.
import ./layout { cells_per_line }
import ./transcript { Cell, Transcript, in_column }

const max_cited = 9999

type Ordinal = Int where it >= 1

// Each number is counted from 1, in reading order.
pub data Place { column: Ordinal, line: Ordinal, cell: Ordinal } where cell <= cells_per_line

pub Place is Shown {
  fn text(self) -> Text { "{@column}.{@line}.{@cell}" }
}

// Reads a place such as 2.1.4.
pub fn Place.parse(text: Str) -> Place? {
  [some(column), some(line), some(cell)] =
    text.split('.').map(part => parse_number(part)) else return none
  if cell <= cells_per_line { Place { column, line, cell } } else { none }
}

fn parse_number(digits: Str) -> Ordinal? {
  number = try digits.parse_digits(10)
  if digits.starts_with("0") or number > max_cited { none } else { Ordinal.of(number) }
}

// How many places come before this one.
pub spec fn Place.position(self, lines_per_column: Int) -> Int {
  13 * ((@column - 1) * lines_per_column + @line - 1) + @cell - 1
}

// The next place in reading order, whether or not the sheet has a cell there.
pub fn Place.next(self, lines_per_column: Size) -> Place {
  claim if @line <= lines_per_column {
    result.line <= lines_per_column
      and result.position(lines_per_column) == @position(lines_per_column) + 1
  }

  if @cell < cells_per_line { return Place { ..self, cell: @cell + 1 } }
  if @line < lines_per_column { return Place { ..self, line: @line + 1, cell: 1 } }
  Place { column: @column + 1, line: 1, cell: 1 }
}

pub fn Place.cell_in(self, transcript: Transcript) -> read Cell? {
  spec by_line = transcript.by_line
  spec along = 13 * (@column - 1) + @cell - 1
  claim (result is not none) == (@line <= by_line.size and along < by_line[@line - 1].size)
  claim if result is some(cell) { cell == by_line[@line - 1][along] }

  in_column(try transcript.by_line.get(@line - 1), @column - 1).get(@cell - 1)
}
