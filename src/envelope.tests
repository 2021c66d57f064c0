import random
import ./saved_files { Damage, damaged, in_envelope }
import ./scan { Scan }

const bare: List<u8> =
  Scan { size: 1, slices: 1, angles: 1, readings: List.filled(5, [-7; 16]) }.encode()

// The scan's bytes, and whether they have a checksum.
fn opened(saved: [u8], piece_size: Int) -> (List<u8>, Bool) {
  var opener = Opener(saved.size), contents = List<u8>()
  for piece in saved.chunks(piece_size) { contents.extend(opener.add(piece)) }
  (contents, opener.finish())
}

test "a scan comes out whole, with an envelope or without, wherever its pieces end" {
  for piece_size in 1..=in_envelope(bare).size {
    expect opened(in_envelope(bare), piece_size) == (bare, true)
    expect opened(bare, piece_size) == (bare, false)
  }
}

test "any change to any byte is refused" {
  saved = in_envelope(bare)
  for at in 0..saved.size {
    for flipped in 1..=255 {
      var bad = copy saved
      bad[at] ^= u8(flipped)
      expect opened(bad, flipped) fails NotAScan {}
    }
  }
}

test "a file that has lost either end is refused" {
  saved = in_envelope(bare)
  for size in 0..saved.size { expect opened(saved[..size], 7) fails NotAScan {} }
  for lost in 1..mark.size { expect opened(saved[lost..], 7) fails NotAScan {} }
}

test "a file with bytes changed, zeroed, cut off or added is refused" (seed: u64, damage: Damage) {
  var rng = random.new(seed)
  expect opened(damaged(in_envelope(bare), damage, edit rng), 1 + rng.below(200)) fails NotAScan {}
}

test "another version's mark is refused, even with the right checksum" {
  marked = concat(["SCROLL 3\n", bare])
  expect opened(concat([marked, crc.crc64(0, marked).le_bytes()]), 7) fails NotAScan {}
}
