// Separates the ink on a page from the blotches and stripes of the sheet beneath it.
import ./alphabet { glyph_height }
import ./layout { letter_height, line_gap, stroke }
import ./page { Page }
import ./volume { Density }

// How much denser than bare sheet a stroke of ink is expected to be.
const typical_excess = 0.11

// One line of writing, along the whole sheet. For each column of the page, it has a value for each
// row of dots: about 0 for bare sheet, and about 1 for ink.
pub data InkLine { columns: List<[F64; glyph_height]> }

pub fn lines(page: Page) -> List<InkLine> {
  layout.line_tops(page.height).map(top => {
    InkLine { columns: List.filled_by(page.width, x => ink_column(page, x, top)) }
  })
}

// Blotches and stripes change slowly from slice to slice, so the blank rows above and below a line
// show what its sheet would be without ink.
fn ink_column(page: Page, x: Int, top: Int) -> [F64; glyph_height] {
  above = mean_of_rows(page, x, top - line_gap, line_gap)
  below = mean_of_rows(page, x, top + letter_height, line_gap)
  var column = [0.0; glyph_height]
  for dot in 0..glyph_height {
    share_below = F64(line_gap / 2 + dot * stroke + stroke / 2) / F64(line_gap + letter_height)
    bare = above + (below - above) * share_below
    density = mean_of_rows(page, x, top + dot * stroke, stroke)

    // Where there's no sheet, there's no ink either.
    if bare > 0.0 { column[dot] = (density / bare - 1.0) / typical_excess }
  }

  column
}

fn mean_of_rows(page: Page, x: Int, first: Int, count: Int) -> F64 {
  var total = 0
  for y in first..first + count { total += page.at(x, y) }
  F64(total) / F64(count)
}

test "ink stands out from stripes and a slope, and a hole has none" {
  densities = List.filled_by(3 * 30, at => {
    (x, y) = (at % 3, at / 3)
    bare = x * (1000 + 10 * y)
    Density(i16(if y / 2 == 6 { bare * 111 / 100 } else { bare }))
  })

  [line] = lines(Page { width: 3, height: 30, densities }) else panic("there's room for one line")
  for x, column in line.columns {
    for dot, ink in column {
      expect ink.is_near(if x > 0 and dot == 2 { 1.0 } else { 0.0 }, 0.01)
    }
  }
}
