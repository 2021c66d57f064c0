import random
import ./one_thread { reconstruct_on_one_thread }
import ./page
import ./scanner
import ./scroll { Roll }
import ./transcript { doubtful }

fn spelled(text: Str) -> List<Letter> {
  layout.spell(text) else panic("the tests only use letters")
}

// A line that has these letters, in cells of this width.
fn line_of(text: Str, width: Int) -> InkLine {
  var columns = List.filled(end_margin - 1, [0.0; glyph_height])
  for letter in spelled(text) {
    columns.extend(template(letter, 0.0).columns.first_items(width))
    columns.grow_by(max(width - cell_width, 0), [0.0; glyph_height])
  }

  columns.grow_by(end_margin, [0.0; glyph_height])
  InkLine { columns }
}

test "every letter is read, even from a sheet that has stretched or shrunk" {
  text = "PACK MY BOX WITH FIVE DOZEN LIQUOR JUGS"
  expect read_cells([line_of(text, each(11, 12, 13))]).words() == text
}

test "a letter that's halfway between two others is doubtful" {
  var line = line_of("TEE", cell_width)
  other = line_of("TFE", cell_width)
  for x, edit column in line.columns {
    for dot in 0..glyph_height { column[dot] = (column[dot] + other.columns[x][dot]) / 2.0 }
  }

  expect read_cells([line]).words() == "T?E"
  expect read_cells([line]).by_line[0][1].candidates.sorted() == spelled("EF")
}

test "a faded letter isn't taken for a space" {
  var line = line_of("TEN", cell_width)
  for edit column in line.columns[end_margin - 1 + cell_width..end_margin - 1 + 2 * cell_width] {
    for edit ink in column { ink *= 0.4 }
  }

  expect read_cells([line]).words() == "T?N"
  candidates = read_cells([line]).by_line[0][1].candidates
  expect candidates[0] == ' ' and candidates.has('E')
}

test "signs that fit equally well go in order, with the space first" {
  // Overlaps of half of each template's energy give every sign a fit of exactly zero.
  var matcher = Matcher()
  for index, template in templates { matcher.by_template[index][0] = template.energy / 2.0 }
  expect candidates_of(List.filled(cell_width, [0.5; glyph_height]), matcher, 0) == letters
}

// Every letter, with each dot's ink scaled by `strength(across, down)`. Those go from 0 to 1 over a
// letter.
fn faded_alphabet(strength: fn(F64, F64) -> F64) -> InkLine {
  var line = line_of("ABCDEFGHIJKLMNOPQRSTUVWXYZ", cell_width)
  for x, edit column in line.columns[end_margin - 1..] {
    across = F64((x % cell_width - 2).clamp(0, 7)) / 7.0
    for dot in 0..glyph_height {
      column[dot] *= strength(across, F64(dot) / F64(glyph_height - 1))
    }
  }

  line
}

// A poor reconstruction weakens the ink unevenly. A stroke that has under half the strength of the
// rest may fairly be missed, and so may a letter that's under `faint_ink`.
test "a letter that fades toward any side is never read as another, or as a space" {
  weakest = each(0.36, 0.38, 0.4, 0.45, 0.5, 0.6, 0.8)
  (rise, side) = (each(0.0, 0.5, 0.75, 1.0), each(0..4))
  line = faded_alphabet((across, down) => {
    weakest * (1.0 + rise * [across, 1.0 - across, down, 1.0 - down][side])
  })

  [cells] = read_cells([line]).by_line else panic("there's one line")
  expect cells.size == 26
  for at, cell in cells {
    expect cell.symbol() == 'A' + at or cell.symbol() == doubtful
    expect cell.candidates.any(sign => sign == 'A' + at)
  }
}

test "a letter whose ink is a little weak or strong is still sure" {
  strength = each(0.75, 1.4)
  expect read_cells([faded_alphabet((_, _) => strength)]).words() == "ABCDEFGHIJKLMNOPQRSTUVWXYZ"
}

// A line with these signs, each this many columns from where it's expected.
fn strayed_line(signs: [Letter], strays: [Int], strength: F64) -> InkLine {
  var columns = List.filled(2 * end_margin - 1 + signs.size * cell_width, [0.0; glyph_height])
  for at, sign in signs {
    for x, column in template(sign, 0.0).columns {
      edit inked = columns[end_margin - 1 + at * cell_width + strays[at] + x]
      for dot in 0..glyph_height { inked[dot] += strength * column[dot] }
    }
  }

  InkLine { columns }
}

test "a lone letter is never ruled out, wherever it is within half a cell of its place" {
  (stray, strength) = (each(-5..=5), each(0.75, 1.0, 1.25))
  for letter in letters {
    // It's the line's first letter, one between two words, and its last.
    pattern = "?           THE           ?           END           ?"
    signs = pattern.bytes.map(sign => Letter(if sign == '?' { letter } else { sign }))
    strays = pattern.bytes.map(sign => if sign == '?' { stray } else { 0 })
    [cells] =
      read_cells([strayed_line(signs, strays, strength)]).by_line else panic("there's one line")
    expect cells.size == signs.size
    for at, cell in cells { expect cell.candidates.has(signs[at]) }
  }
}

test "a letter that's halfway between two places is read in just one, or is doubtful" {
  strength = each(0.75, 1.0, 1.25)
  for letter in letters[1..] {
    line = strayed_line([' ', ' ', letter, ' ', ' ', ' '], [0, 0, 6, 0, 0, 0], strength)
    found = read_cells([line]).words()
    sure = found.replace("?", "")
    expect sure == "{Char(letter)}" or (sure == "" and found != "")
  }
}

test "a cell only moves to a letter that it had ruled out, in a clean scan" {
  (stray, noise) = (each(0, 1, 4), each(0.0, 0.3))
  var line = strayed_line([' ', 'Y', ' '], [0, stray, 0], 1.0)
  for x, edit column in line.columns {
    for dot in 0..glyph_height {
      column[dot] += if (x + dot) % 2 == 0 { noise } else { -noise }
    }
  }

  var lefts: List<Int> = [11, 23, 35]
  before = judge_cells(line, lefts)
  move_onto_missed_letters(edit lefts, line, best_fits_along(line))
  cells = judge_cells(line, lefts)
  expect before[1].candidates.has('Y') == (stray < 4)
  if stray == 4 and noise == 0.0 {
    expect cells == [before[0], Cell { left: 27, candidates: ['Y'] }, before[2]]
  } else {
    expect cells == before
  }
}

test "a blank line of any length has no words" {
  line = InkLine { columns: List.filled(each(0..80), [0.0; glyph_height]) }
  expect read_cells([line, line]).words() == ""
  expect read_cells([]).words() == ""
}

test "the columns of a scroll are read in order" {
  text = "THE QUICK BROWN FOX JUMPS OVER THE LAZY DOG"
  volume = Roll(80, 48, each(1, 2, 3)).written(layout.wrap(spelled(text)))
  expect read_cells(ink.lines(page.unroll(volume))).words() == text
}

// This rule is statistical, so the seeds are fixed. The scans run from clear to hopeless.
test "noise makes a letter doubtful, and never a different letter or a space" {
  seed = u64(each(1..=4))
  roll = Roll(64, 30, seed)
  cells = spelled("PERFORM BC QG")  // These are the letters that are most alike.
  volume = roll.written(cells)
  doubts = [1_000_000, 20_000, 8000, 1500].map(photons => {
    estimate = reconstruct_on_one_thread(scanner.Scanner(volume, 50, photons, seed).scan(), 5)
    [line] = read_cells(ink.lines(page.unroll(estimate))).by_line else panic("there's one line")
    for at, cell in line {
      expect cell.symbol() == doubtful or cell.symbol() == (cells.get(at) else ' ')

      // The written sign needn't be a candidate, and in one hopeless cell it isn't.
      is_missed = (seed, photons, at) == (3, 1500, 10)
      expect cell.candidates.has(cells.get(at) else ' ') != is_missed
    }

    line.count(cell => cell.symbol() == doubtful)
  })

  expect doubts[0] == 0
  expect doubts[3] >= cells.size
}

// The plain versions, which try one template on one cell at a time.
fn fits(line: InkLine, left: Int) -> List<F64> {
  cell = line.columns[left..left + cell_width]
  templates.map(template => 2.0 * overlap(cell, template.columns) - template.energy)
}

fn symbol_at(line: InkLine, left: Int) -> u8 {
  fitness = fits(line, left)
  ranked = List.filled_by(fitness.size, index => index).sorted_by(index => -fitness[index])
  best = ranked[0]
  letter = templates[best].letter
  rival =
    ranked.first_where(index => templates[index].letter != letter) else panic("there are others")
  cell = line.columns[left..left + cell_width]
  variance = (overlap(cell, cell) - fitness[best]) / F64(cell_width * glyph_height)
  if letter == ' ' and has_faint_letter(cell) { return doubtful }
  if letter != ' ' and not wins_at_any_strength(cell, letter, sure_margin * variance) {
    return doubtful
  }

  if fitness[best] - fitness[rival] > sure_margin * variance { letter } else { doubtful }
}

fn wins_at_any_strength(cell: [[F64; glyph_height]], letter: Letter, margin: F64) -> Bool {
  var own = 0.0, others = 0.0
  for template in templates.filter(template => template.letter != ' ') {
    found = overlap(cell, template.columns)
    strength = max(found / template.energy, 0.0)
    fitness = 2.0 * strength * found - strength * strength * template.energy
    if template.letter == letter { own = max(own, fitness) } else { others = max(others, fitness) }
  }

  own - others > margin
}

fn has_faint_letter(cell: [[F64; glyph_height]]) -> Bool {
  templates.any(template => overlap(cell, template.columns) > faint_ink * template.energy)
}

// The most that `measure` gives for any of a sign's templates, from its overlap and its energy.
fn best_for(sign: Letter, cell: [[F64; glyph_height]], measure: fn(F64, F64) -> F64) -> F64 {
  own = templates.filter(template => template.letter == sign)
  found = own.map(template => measure(overlap(cell, template.columns), template.energy))
  found.max() else panic("every sign has templates")
}

data PlainFit { sign: Letter, usual: F64, scaled: F64, strength: F64 }

fn candidates_at(line: InkLine, left: Int) -> List<Letter> {
  cell = line.columns[left..left + cell_width]
  var signs = letters.map(sign => {
    usual = best_for(sign, cell, (found, energy) => 2.0 * found - energy)
    strength =
      best_for(sign, cell, (found, energy) => if sign == ' ' { 0.0 } else { found / energy })
    scaled = best_for(sign, cell, (found, energy) => {
      if found > 0.0 { found * found / energy } else { 0.0 }
    })

    PlainFit { sign, usual, scaled, strength }
  })

  signs.sort_by(each => (-each.usual, each.sign))
  best = signs[0]
  best_scaled = signs.map(each => each.scaled).max() else panic("there are signs")
  margin = 30.0 * ((overlap(cell, cell) - best.usual) / 84.0)
  var candidates: List<Letter> = [best.sign]
  for other in signs[1..] {
    if best.usual - other.usual <= margin
        or (best.sign != ' ' and best_scaled - other.scaled <= margin)
        or (best.sign == ' ' and other.strength > 0.35) {
      candidates.push(other.sign)
    }
  }

  candidates
}

test "matching agrees with the plain version" (seed: u64, noise: u8) {
  var rng = random.new(seed)
  var line = line_of(["QG", "BEPFR", "IT X"][rng.below(3)], cell_width)
  strength = 1.2 * rng.float()
  for edit column in line.columns {
    for edit ink in column { ink = strength * ink + F64(noise % 8) / 20.0 * rng.normal() }
  }

  lefts = List.filled_by(line.columns.size - cell_width + 1, left => left)
  best_fits = best_fits_along(line)
  for cell in judge_cells(line, lefts) {
    expect fits(line, cell.left).max() == best_fits[cell.left]
    expect cell.symbol() == symbol_at(line, cell.left)
    expect cell.candidates == candidates_at(line, cell.left)
  }
}
