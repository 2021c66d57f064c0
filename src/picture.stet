// Draws a page's ink for a terminal. The strokes are the scan's own, and aren't redrawn from the
// letters that were recognized, so a reader can judge a doubtful one by eye.
import ./alphabet { glyph_height }
import ./ink { InkLine }
import ./layout { cell_width }
import ./transcript { Cell }

// A character shows two columns of the page and two rows of dots. Its index has a bit for each.
const quadrants: List<Char> = " ▘▝▀▖▌▞▛▗▚▐▜▄▙▟█".char_list()

const ink_threshold = 0.5

// The columns of writing, one below another. Lines that are certainly blank are left out.
pub fn draw(lines: [InkLine], cells: [List<Cell>]) -> Text {
  require lines.size == cells.size

  var picture = ""
  transcript.each_column_line(cells, (number, run) => {
    if run.all(cell => cell.symbol == ' ') { return }
    columns = lines[number].columns[run[0].left..run[run.size - 1].left + cell_width]
    if number == 0 and not picture.is_empty() { picture.add("\n") }
    for dot in 0..glyph_height by 2 { picture.add("{text_row(columns, dot).trim_end()}\n") }
  })

  picture
}

fn text_row(columns: [[F64; glyph_height]], top: Int) -> Text {
  var row = ""
  for pair in columns.chunks(2) {
    var quadrant = 0
    for x, column in pair {
      for dot in top..min(top + 2, glyph_height) {
        if column[dot] > ink_threshold { quadrant |= 1 << (2 * (dot - top) + x) }
      }
    }

    row.push_char(quadrants[quadrant])
  }

  row
}

test "ink is drawn where it is, whatever the letter was taken for" {
  var columns = List.filled(2 * cell_width, [0.1; glyph_height])
  columns[0] = [1.0; glyph_height]
  columns[1] = [1.0; glyph_height]
  for x in 2..7 { columns[x][6] = 0.7 }
  columns[5][1] = 0.6
  line = InkLine { columns }
  cells: List<Cell> = [Cell { left: 0, symbol: 'X' }, Cell { left: cell_width, symbol: ' ' }]
  expect draw([line], [cells]) == "█ ▗\n█\n█\n▀▀▀▘\n"
  expect draw([line], [[cells[1]]]) == ""
}
