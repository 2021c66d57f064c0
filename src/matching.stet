// Works out `overlap` for every template and a vector of cells, with its sums in the same order.
part of recognition

const run = 32
type Run = [F64; run]

// One row of dots of a template. Many letters share each, so its part of their overlaps is only
// worked out once.
data Band { dot: Size, inks: [F64; cell_width] }

fn band_of(template: Template, dot: Int) -> Band {
  var inks = [0.0; cell_width]
  for x, column in template.columns { inks[x] = column[dot] }
  Band { dot, inks }
}

fn distinct_bands() -> List<Band> {
  var found = List<Band>()
  for template in templates {
    for dot in 0..glyph_height { found.push_unique(band_of(template, dot)) }
  }

  found
}

const bands: List<Band> = distinct_bands()

// The indexes of each template's bands, from the top down.
const template_bands: List<[Int; glyph_height]> = templates.map(template => {
  var indexes = [0; glyph_height]
  for dot in 0..glyph_height {
    indexes[dot] = bands.find(band_of(template, dot)) else panic("every band is listed")
  }

  indexes
})

// The overlaps of a run of cells with each band, and with each template.
type Matcher { by_band: List<Run>, by_template: List<Run> }

fn Matcher.new() -> Matcher {
  Matcher {
    by_band: List.filled(bands.size, [0.0; run]),
    by_template: List.filled(templates.size, [0.0; run]),
  }
}

fn Matcher.overlap(self, template: Int, k: Int) -> F64 { @by_template[template][k] }

// Cell k has its ink for column x of a row of dots at `inks[dot * dot_stride + x * x_stride + k]`.
inline fn Matcher.match_run(edit self, inks: [F64], dot_stride: Int, x_stride: Int) {
  for index, band in bands {
    row = inks[band.dot * dot_stride..][..(cell_width - 1) * x_stride + run]
    var totals = [0.0; run]
    for x in 0..cell_width {
      for k in 0..run { totals[k] += row[x * x_stride + k] * band.inks[x] }
    }

    @by_band[index] = totals
  }

  for index, its_bands in template_bands {
    var totals = [0.0; run]
    for band in its_bands {
      for k in 0..run { totals[k] += @by_band[band][k] }
    }

    @by_template[index] = totals
  }
}

// Matches up to a run of cells, which start at these columns.
simd fn Matcher.match_cells(edit self, line: InkLine, lefts: [Int]) {
  require lefts.size <= run

  simd512.enable()
  var inks = [0.0; glyph_height * cell_width * run]
  for k, left in lefts {
    for x, column in line.columns[left..left + cell_width] {
      for dot in 0..glyph_height { inks[(dot * cell_width + x) * run + k] = column[dot] }
    }
  }

  @match_run(inks, cell_width * run, run)
}

// The fit of the best template, for a cell that starts at each column.
simd fn best_fits_along(line: InkLine) -> List<F64> {
  simd512.enable()
  length = line.columns.size + run + cell_width
  var inks = List.filled(glyph_height * length, 0.0)
  for x, column in line.columns {
    for dot in 0..glyph_height { inks[dot * length + x] = column[dot] }
  }

  var best_fits = List<F64>(), matcher = Matcher()
  for left in 0..line.columns.size by run {
    matcher.match_run(inks[left..], length, 1)
    var best = [-F64.infinity(); run]
    for index, overlaps in matcher.by_template {
      energy = templates[index].energy
      for k in 0..run {
        found = fit(overlaps[k], energy)
        best[k] = if found > best[k] { found } else { best[k] }
      }
    }

    best_fits.extend(best)
  }

  best_fits
}
