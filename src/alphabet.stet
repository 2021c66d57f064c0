// The letters that a scroll may be written in: A to Z and the space, each five dots by seven.

pub const glyph_width = 5
pub const glyph_height = 7

pub type Letter = u8 where it == ' ' or 'A' <= it <= 'Z'

pub const letters: List<Letter> = " ABCDEFGHIJKLMNOPQRSTUVWXYZ".bytes.map(byte => Letter(byte))

// How a scholar writes a letter, or a mark in its place. A blank is `_`, so that it can be counted.
pub fn sign_text(sign: u8) -> Text {
  if sign == ' ' { "_" } else { "{Char(sign)}" }
}

// The letters are drawn side by side, in two bands, with a blank column after each.
const letters_per_band = 13

const drawings: List<Text> = [
  ".###. ####. .#### ###.. ##### ##### .#### #...# .###. ..### #...# #.... #...#",
  "#...# #...# #.... #..#. #.... #.... #.... #...# ..#.. ...#. #..#. #.... ##.##",
  "#...# #...# #.... #...# #.... #.... #.... #...# ..#.. ...#. #.#.. #.... #####",
  "##### ####. #.... #...# ####. ####. #.### ##### ..#.. ...#. ##... #.... #.#.#",
  "#...# #...# #.... #...# #.... #.... #...# #...# ..#.. #..#. #.#.. #.... #...#",
  "#...# #...# #.... #..#. #.... #.... #...# #...# ..#.. #..#. #..#. #.... #...#",
  "#...# ####. .#### ###.. ##### #.... .###. #...# .###. .##.. #...# ##### #...#",

  "#...# .###. ####. .###. ####. .#### ##### #...# #...# #...# #...# #...# #####",
  "##..# #...# #...# #...# #...# #.... #.#.# #...# #...# #...# #...# #...# ....#",
  "##..# #...# #...# #...# #...# #.... ..#.. #...# #...# #...# .#.#. .#.#. ...#.",
  "#.#.# #...# #...# #...# ####. .###. ..#.. #...# .#.#. #.#.# ..#.. ..#.. ..#..",
  "#..## #...# ####. #.#.# #.#.. ....# ..#.. #...# .#.#. #.#.# .#.#. ..#.. .#...",
  "#..## #...# #.... #..#. #..#. ....# ..#.. #...# ..#.. ##### #...# ..#.. #....",
  "#...# .###. #.... .##.# #...# ####. ..#.. ##### ..#.. .#.#. #...# ..#.. #####",
]

// Whether the letter has ink at this dot. There's none outside its five by seven.
pub fn has_ink(letter: Letter, x: Int, y: Int) -> Bool {
  if letter == ' ' or not (0 <= x < glyph_width and 0 <= y < glyph_height) { return false }
  index = Int(letter - 'A')
  row = drawings[index / letters_per_band * glyph_height + y]
  row[index % letters_per_band * (glyph_width + 1) + x] == '#'
}

test "any two letters differ in at least four dots" {
  for a in letters {
    for b in letters.filter(other => other != a) {
      var differences = 0
      for y in 0..glyph_height {
        for x in 0..glyph_width { differences += Int(has_ink(a, x, y) != has_ink(b, x, y)) }
      }

      expect differences >= 4
    }
  }
}
