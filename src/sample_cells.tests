// Cells for the tests of the edition and the verdicts.
import ./alphabet { Letter }
import ./transcript { Cell }

// Takes a word for each cell, which has its candidates, with `_` for a blank.
pub fn cells_of(words: Str) -> List<Cell> {
  words.words().map(word => {
    Cell { left: 0, candidates: word.replace("_", " ").bytes.map(sign => Letter(sign)) }
  })
}
