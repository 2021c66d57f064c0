// Reads the letters on a page, by comparing its ink with each letter of the alphabet. Each line's
// cells are placed, and then judged.
part templates, matching, placing, judging

import parallel
import cpu/simd512
import ./alphabet { Letter, glyph_height, has_ink, letters }
import ./ink { InkLine }
import ./layout { cell_width, end_margin, stroke }
import ./transcript { Cell, Transcript }

pub fn read_cells(ink_lines: [InkLine]) -> Transcript {
  Transcript { by_line: parallel.map(ink_lines, line => judge_cells(line, place_cells(line))) }
}
