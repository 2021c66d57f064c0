// Reads the letters on a page, by comparing its ink with each letter of the alphabet. Each line's
// cells are placed, and then judged.
part templates, matching, placing, judging

import parallel
import cpu/simd512
import ./alphabet { Letter, glyph_height, has_ink, letters }
import ./ink { InkLine }
import ./layout { cell_width, end_margin, stroke }
import ./transcript { Cell }

// The cells of each line, from the sheet's outer end to its inner one.
pub fn read_cells(lines: [InkLine]) -> List<List<Cell>> {
  parallel.map(lines, line => judge_cells(line, place_cells(line)))
}
