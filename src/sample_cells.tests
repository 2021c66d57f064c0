// Cells for the tests of the edition and the verdicts.
import random
import ./alphabet { Letter, letters }
import ./transcript { Cell, Transcript }

// Takes a text for each line. That has a word of candidates for each cell, with `_` for a blank.
pub fn transcript_of(texts: [Str]) -> Transcript {
  Transcript { by_line: texts.map(words => cells_of(words)) }
}

fn cells_of(words: Str) -> List<Cell> {
  words.words().map(word => {
    Cell { left: 0, candidates: word.replace("_", " ").bytes.map(sign => Letter(sign)) }
  })
}

// One to three lines of about the same length, which may end in different columns.
pub fn random_transcript(edit rng: random.Rng) -> Transcript {
  (length, share_blank) = (rng.below(42), rng.float())
  by_line = List.filled_by(1 + rng.below(3), _ => {
    List.filled_by(length + rng.below(3), _ => {
      if rng.chance(share_blank) { return Cell { left: 0, candidates: [' '] } }
      var candidates = copy letters
      rng.shuffle(edit candidates)
      candidates.truncate([1, 1, 1, 2, 6, 7, 27][rng.below(7)])
      Cell { left: 0, candidates }
    })
  })

  Transcript { by_line }
}

// The plain version of citing: every place in reading order, as in 2.1.4, with its cell if it has
// one.
pub fn cited(transcript: Transcript) -> List<(Text, Cell?)> {
  var places = List<(Text, Cell?)>()
  for column in 0..6 {
    for number, line in transcript.by_line {
      for at in 0..13 {
        places.push(("{column + 1}.{number + 1}.{at + 1}", line.get(13 * column + at)))
      }
    }
  }

  places
}
