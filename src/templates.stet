// What each letter's ink should look like, and the measures of how well a cell fits that.
part of recognition

// The ink of a letter in its cell, as a scan would blur it, and the sum of its squares.
data Template { letter: Letter, columns: List<[F64; glyph_height]>, energy: F64 }

// A letter seldom starts exactly at a column, so each is also tried a little to the left and right.
const offsets: List<F64> = [-0.35, 0.0, 0.35]

const templates: List<Template> =
  letters.flat_map(letter => offsets.map(offset => template(letter, offset)))

// A cell starts one column before its letter, so that the letter is centered.
fn template(letter: Letter, offset: F64) -> Template {
  columns = List.filled_by(cell_width, x => {
    var column = [0.0; glyph_height]
    for dot in 0..glyph_height {
      for (shift, share) in [(-1, 0.2 + offset / 2.0), (0, 0.6), (1, 0.2 - offset / 2.0)] {
        if has_ink(letter, (x - 1 + shift).floor_div(stroke), dot) { column[dot] += share }
      }
    }

    column
  })

  Template { letter, columns, energy: overlap(columns, columns) }
}

fn overlap(a: [[F64; glyph_height]], b: [[F64; glyph_height]]) -> F64 {
  require a.size == b.size

  var totals = [0.0; glyph_height]
  for x in 0..a.size {
    for dot in 0..glyph_height { totals[dot] += a[x][dot] * b[x][dot] }
  }

  totals.sum(total => total)
}

// How much of a cell's squared ink a template accounts for. A space accounts for none.
inline fn fit(cell_overlap: F64, energy: F64) -> F64 { 2.0 * cell_overlap - energy }

// The same, if the template's ink is made as weak or as strong as suits the cell.
inline fn fit_at_any_strength(cell_overlap: F64, energy: F64) -> F64 {
  if cell_overlap > 0.0 { cell_overlap * cell_overlap / energy } else { 0.0 }
}

// The variance of the ink that a template with this fit leaves unexplained.
fn variance_left(cell: [[F64; glyph_height]], fitness: F64) -> F64 {
  (overlap(cell, cell) - fitness) / F64(cell_width * glyph_height)
}
