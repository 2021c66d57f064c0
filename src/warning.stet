// Why a reading may be wrong, though nothing in it shows that.
import ./geometry { Extent }
import ./reconstruction { Rounds }
import ./transcript { Transcript, doubtful }

const min_rounds = 5

const may_be_wrong = "so a letter may be wrong or missing with no ? to show it"

pub type Warning =
  | no_checksum
  | few_angles(angles: Int, least: Int)
  | few_rounds(rounds: Int)
  | many_doubts(doubts: Int, cells: Int)

// Those that apply before the sheet is read, in the order that they're given.
pub fn for_reconstruction(
  has_checksum: Bool,
  size: Extent,
  angles: Extent,
  rounds: Rounds,
) -> List<Warning> {
  claim result.has(:no_checksum) == not has_checksum
  claim result.any(warning => warning is :few_angles(_, _)) == (2 * angles < size)
  claim result.any(warning => warning is :few_rounds(_)) == (rounds < 5)

  least_angles = size.ceil_div(2)
  var warnings = List<Warning>()
  if not has_checksum { warnings.push(:no_checksum) }
  if angles < least_angles { warnings.push(:few_angles(angles, least: least_angles)) }
  if rounds < min_rounds { warnings.push(:few_rounds(rounds)) }
  warnings
}

// The one that follows those, if it applies.
pub fn for_cells(transcript: Transcript) -> List<Warning> {
  spec unsure = transcript.by_line.sum(line => line.count(cell => cell.candidates.size > 1))
  spec all = transcript.by_line.sum(line => line.size)
  claim result.size == Int(10 * unsure > all)
  claim every warning in result { warning == :many_doubts(unsure, all) }

  doubts = transcript.by_line.sum(line => line.count(cell => cell.symbol() == doubtful))
  cells = transcript.by_line.sum(line => line.size)
  if 10 * doubts > cells { [:many_doubts(doubts, cells)] } else { [] }
}

pub fn Warning.message(self) -> Text {
  match self {
    :no_checksum => "this scan has no checksum, so damage to it may go unseen"
    :few_angles(angles, least) => too_few("angles", angles, least)
    :few_rounds(rounds) => too_few("rounds", rounds, min_rounds)
    :many_doubts(doubts, cells) => "too many doubtful cells ({doubts} of {cells}), {may_be_wrong}"
  }
}

fn too_few(what: Str, count: Int, least: Int) -> Text {
  "too few {what} ({count}, under {least}), {may_be_wrong}"
}
