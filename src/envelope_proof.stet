// What an `Opener` has made of a file so far, for the proofs about it.
part of envelope

// A file, and where its next piece starts.
pub spec data Next { saved: List<u8>, at: Int }

spec fn is_marked(saved: [u8]) -> Bool { saved.size > 0 and saved[0] == mark[0] }

spec fn summed_size(saved: [u8]) -> Int { max(saved.size - sum_bytes, 0) }

// The scan's own bytes, from this place in its file on.
pub spec fn contents_from(saved: [u8], at: Int) -> [u8] {
  (start, end) = if is_marked(saved) { (mark.size, summed_size(saved)) } else { (0, saved.size) }
  saved[min(max(at, start), end)..end]
}

// Whether the opener has been given just the first `count` bytes of this file.
pub spec fn Opener.has_read(self, saved: [u8], count: Int) -> Bool {
  summed = min(count, summed_size(saved))
  @file_size == saved.size
    and @at == count
    and count <= saved.size
    and @start == saved[..min(count, mark.size)]
    and if is_marked(saved) {
      @sum == crc.crc64_of(0, saved[..summed]) and @stated == saved[summed..count]
    }
}

pub spec fn Opener.is_next(self, piece: [u8], next: Next) -> Bool {
  end = next.at + piece.size
  @has_read(next.saved, next.at) and end <= next.saved.size and next.saved[next.at..end] == piece
}

pub proof fn sums_chain(first: [u8], second: [u8]) {
  claim crc.crc64_of(crc.crc64_of(0, first), second) == crc.crc64_of(0, first + second)

  if second.size > 0 { sums_chain(first, second[..second.size - 1]) }
}
