// The habits of the scribes, which a reader may know without knowing what any one scroll says.
//
// A sheet is written in narrow columns, starting from its outer end. Each line of a column is a row
// of cells, with a letter or a space in each. Distances are in voxels, and a row is a slice.
import ./alphabet { Letter, glyph_height, glyph_width }

pub const stroke = 2
pub const cell_width = (glyph_width + 1) * stroke
pub const letter_height = glyph_height * stroke

// The last cell of a line keeps the columns apart, so only an overlong word may use it.
pub const cells_per_line = 13
pub const column_width = cells_per_line * cell_width

// The blank sheet at each end, at the top and the bottom, and between lines.
pub const end_margin = 12
const edge_margin = 8
pub const line_gap = 4

const line_pitch = letter_height + line_gap
pub const min_slices = letter_height + 2 * edge_margin

// The first slice of each line of a column. The lines are centered, to the nearest stroke.
pub fn line_tops(slices: Size) -> List<Int> {
  lines = max(slices - 2 * edge_margin + line_gap, 0) / line_pitch
  spare = slices - (lines * line_pitch - line_gap)
  List.filled_by(lines, line => spare / 2 / stroke * stroke + line * line_pitch)
}

// The letters of a text, in capitals, or none if it has anything but letters and white space.
pub fn spell(text: Str) -> List<Letter>? {
  var letters = List<Letter>()
  for byte in text.words().list().join(" ").upper_ascii().bytes {
    letters.push(try Letter.of(byte))
  }

  letters
}

// Puts words into cells, in reading order, with spaces to carry a word over to the next line.
pub fn wrap(letters: [Letter]) -> List<Letter> {
  var cells = List<Letter>()
  for word in letters.split_where(letter => letter == ' ') {
    if not cells.is_empty() { cells.push(' ') }
    used = cells.size % cells_per_line
    if used > 0 and used + word.size >= cells_per_line { cells.grow_by(cells_per_line - used, ' ') }
    cells.extend(word)
  }

  cells
}

// The words in a run of cells.
pub fn unwrap(cells: [u8]) -> Text { cells.utf8_lossy().words().list().join(" ") }
