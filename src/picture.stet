// Draws a page's ink for a terminal. The strokes are the scan's own, and aren't redrawn from the
// letters that were recognized, so a reader can judge a doubtful one by eye.
import ./alphabet { glyph_height }
import ./ink { InkLine }
import ./layout { cell_width, stroke }
import ./transcript { Cell, Transcript }

// A character shows two dots, one above the other. Its index has a bit for each.
const half_blocks: List<Char> = " ▀▄█".char_list()

// Any lower and strokes bleed into their neighbors, and any higher and they break up.
const ink_threshold = 0.5

// The columns of writing, one below another. Lines that are certainly blank are left out.
pub fn draw(ink_lines: [InkLine], transcript: Transcript) -> Text {
  require ink_lines.size == transcript.by_line.size

  var picture = ""
  transcript.each_column_line((_, number, cells) => {
    if cells.all(cell => cell.symbol() == ' ') { return }
    if number == 0 and not picture.is_empty() { picture.add("\n") }
    for top in 0..glyph_height by 2 {
      picture.add("{text_row(ink_lines[number], cells, top).trim_end()}\n")
    }
  })

  picture
}

// Each cell is drawn from where it was found, so that a stroke isn't split between two dots.
fn text_row(line: InkLine, cells: [Cell], top: Int) -> Text {
  var row = ""
  for cell in cells {
    for x in 1..cell_width by stroke {
      dot = line.columns[cell.left + x..cell.left + x + stroke]
      row.push_char(half_blocks[Int(has_ink(dot, top)) + 2 * Int(has_ink(dot, top + 1))])
    }
  }

  row
}

fn has_ink(columns: [[F64; glyph_height]], row: Int) -> Bool {
  row < glyph_height and columns.sum(column => column[row]) > ink_threshold * F64(columns.size)
}

test "ink is drawn where it is, whatever the letter was taken for" {
  var columns = List.filled(3 * cell_width, [0.1; glyph_height])
  columns[1] = [1.0; glyph_height]
  columns[2] = [1.0; glyph_height]
  for x in 3..9 { columns[x][6] = 0.7 }
  columns[5][1] = 1.0
  line = InkLine { columns }
  cells: List<Cell> = [
    Cell { left: 0, candidates: ['X'] },
    Cell { left: cell_width, candidates: [' '] },
  ]
  expect draw([line], Transcript { by_line: [cells] }) == "█ ▄\n█\n█\n▀▀▀▀\n"
  expect draw([line], Transcript { by_line: [[cells[1]]] }) == ""
}
