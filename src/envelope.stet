// What goes around a saved scan, so that damage shows: a mark before it, and a CRC-64 of both
// after it. Earlier versions saved the scan bare.
import crc
import ./scan { NotAScan, record_start }

// This is as long as the start of a bare scan, and differs from it in every byte.
pub const mark: List<u8> = copy "SCROLL 2\n".bytes

const sum_bytes = 8

pub spec fn around(bare: [u8]) -> [u8] { mark + bare + crc.crc64_of(0, mark + bare).le_bytes() }

// Checks a file of `file_size` bytes as they come. `at` counts them, `start` keeps the first few,
// and `stated` keeps those of the checksum.
pub type Opener {
  file_size: Size,
  at: Size = 0,
  start: List<u8> = [],
  sum: u64 = 0,
  stated: List<u8> = [],
}

pub fn Opener.new(file_size: Size) -> Opener { Opener { file_size } }

// Returns the part of the piece that's the scan itself. It can't be trusted until `finish` returns.
pub fn Opener.add(edit self, piece: [u8]) -> [u8] {
  at = @at
  @at += piece.size
  @start.extend(piece.first_items(mark.size - @start.size))
  if @start.first() != mark[0] { return piece }

  summed = piece.first_items(max(@file_size - sum_bytes - at, 0))
  @sum = crc.crc64(@sum, summed)
  @stated.extend(piece[summed.size..])
  summed[(mark.size - at).clamp(0, summed.size)..]
}

// Returns whether the file has a checksum, and fails if it's damaged.
pub fn Opener.finish(self) -> Bool {
  if @start == record_start { return false }
  if @start != mark or @stated != @sum.le_bytes() { fail NotAScan {} }
  true
}
