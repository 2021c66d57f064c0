// What goes around a saved scan, so that damage shows: a mark before it, and a CRC-64 of both
// after it. A scan without its envelope is bare, which is how earlier versions saved them.
part envelope_proof

import crc
import ./scan { NotAScan, record_start }

// This is as long as the start of a bare scan, and differs from it in every byte.
pub const mark: List<u8> = copy "SCROLL 2\n".bytes

const sum_bytes = 8

pub spec fn around(bare: [u8]) -> [u8] { mark + bare + crc.crc64_of(0, mark + bare).le_bytes() }

pub spec fn is_sound(saved: [u8]) -> Bool {
  end = summed_size(saved)
  saved.first_items(mark.size) == mark and saved[end..] == crc.crc64_of(0, saved[..end]).le_bytes()
}

pub spec fn is_bare(saved: [u8]) -> Bool { saved.first_items(record_start.size) == record_start }

// Checks a file of `file_size` bytes as they come. `at` counts them, `start` keeps the first few,
// and `stated` keeps those of the checksum.
pub type Opener {
  file_size: Size,
  at: Size = 0,
  start: List<u8> = [],
  sum: u64 = 0,
  stated: List<u8> = [],
}

pub fn Opener.new(file_size: Size) -> Opener {
  claim every saved: List<u8> {
    if saved.size == file_size { result.has_read(saved, 0) }
  }

  Opener { file_size }
}

// Returns the part of the piece that's the scan itself. It can't be trusted until `finish` returns.
pub fn Opener.add(edit self, piece: [u8]) -> [u8] {
  claim every next: Next {
    (saved, end) = (next.saved, next.at + piece.size)
    if (old self).is_next(piece, next) {
      @has_read(saved, end) and contents_from(saved, next.at) == result + contents_from(saved, end)
    }
  }

  at = @at
  @at += piece.size
  @start.extend(piece.first_items(mark.size - @start.size))
  if @start.first() != mark[0] { return piece }

  summed = piece.first_items(max(@file_size - sum_bytes - at, 0))
  @sum = crc.crc64(@sum, summed)
  @stated.extend(piece[summed.size..])
  summed[(mark.size - at).clamp(0, summed.size)..]
}

// Returns whether the file has a checksum, and fails if it's damaged.
pub fn Opener.finish(self) -> Bool {
  claim every saved: List<u8> {
    if @has_read(saved, saved.size) {
      succeeds == (is_sound(saved) or is_bare(saved)) and if succeeds { result == is_sound(saved) }
    }
  }

  if @start == record_start { return false }
  if @start != mark or @stated != @sum.le_bytes() { fail NotAScan {} }
  true
}

// Whatever is put in an envelope comes out again.
pub proof fn opens(bare: [u8]) {
  claim is_sound(around(bare)) and contents_from(around(bare), 0) == bare
}

// A file with any one byte changed is neither sound nor bare, so `finish` refuses it.
pub proof fn a_changed_byte_shows(bare: [u8], at: Int, byte: u8) {
  require 0 <= at < around(bare).size, byte != around(bare)[at]

  spec bad = around(bare).with_item_at(at, byte)
  claim not is_sound(bad) and not is_bare(bad)

  // The byte is either one of those that are summed, or one of the checksum's own.
  if at < mark.size + bare.size { crc.crc64_shows_change(0, mark + bare, at, byte) }
}

pub proof fn a_cut_file_is_never_bare(bare: [u8], size: Int) {
  require 0 <= size <= around(bare).size
  claim not is_bare(around(bare)[..size])
}
