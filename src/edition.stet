// Sets a reading out line by line, so that any letter can be cited and any `?` looked into.
import ./alphabet { Letter, sign_text }
import ./transcript { Cell, Transcript, doubtful }

// An entry only counts any candidates after these.
const max_listed = 6

// What's printed for one line of a column.
data Line { symbols: List<u8>, entries: List<Entry> }

// What a `?` might be. Its cell is counted from 1.
data Entry { cell: Int, candidates: List<Letter> }

pub fn text(transcript: Transcript) -> Text {
  var edition = ""
  transcript.each_column_line((column, number, cells) => {
    line = set_out(cells)
    if line.symbols.is_empty() { return }
    name = "{column + 1}.{number + 1}"
    edition.add("line {name}: {line.symbols.map(symbol => sign_text(symbol)).join("")}\n")
    for entry in line.entries {
      edition.add("doubt {name}.{entry.cell}: {entry.listing()}\n")
    }
  })

  edition
}

// Sure blanks at the line's end are dropped.
fn set_out(cells: [Cell]) -> Line {
  claim result.symbols.size <= cells.size
  claim every at, symbol in result.symbols { symbol == cells[at].symbol() }
  claim every cell in cells[result.symbols.size..] { cell.symbol() == ' ' }
  claim result.symbols.last() != ' '

  // A cell with several candidates has one entry, which has them all, and no other cell has any.
  claim every at, cell in cells {
    result.entries.count(entry => entry.cell == at + 1) == Int(cell.candidates.size > 1)
  }

  claim every entry in result.entries {
    1 <= entry.cell <= result.symbols.size
      and result.symbols[entry.cell - 1] == '?'
      and entry.candidates == cells[entry.cell - 1].candidates
  }

  last = cells.find_last_where(cell => cell.symbol() != ' ') else -1
  var line = Line { symbols: [], entries: [] }
  for at, cell in cells[..last + 1] {
    line.symbols.push(cell.symbol())
    if cell.symbol() == doubtful {
      line.entries.push(Entry { cell: at + 1, candidates: cell.candidates })
    }
  }

  line
}

fn Entry.listing(self) -> Text {
  listed = @candidates.first_items(max_listed).map(sign => sign_text(sign)).join(" ")
  if @candidates.size > max_listed { "{listed} +{@candidates.size - max_listed}" } else { listed }
}
