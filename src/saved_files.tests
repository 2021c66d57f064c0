// Sound and damaged files, for tests.
import crc
import random

// The file that holds these bytes of a scan.
pub fn in_envelope(bare: [u8]) -> List<u8> {
  marked = concat(["SCROLL 2\n", bare])
  concat([marked, crc.crc64(0, marked).le_bytes()])
}

// The file that an earlier version would have saved.
pub fn without_envelope(saved: [u8]) -> List<u8> { copy saved[9..saved.size - 8] }

pub type Damage = changed_byte | zeroed_stretch | cut_short | added_bytes

// A copy that differs from `saved`. Most damage is near an end, where a file says what it is.
pub fn damaged(saved: [u8], damage: Damage, edit rng: random.Rng) -> List<u8> {
  var bad = copy saved
  while bad == saved {
    at = [rng.below(32), rng.below(saved.size), saved.size - 1 - rng.below(16)][rng.below(3)]
    length = 1 + rng.below(1 << rng.below(16))
    match damage {
      :changed_byte => bad[at] = u8(rng.below(256))
      :zeroed_stretch => for edit byte in bad[at..min(at + length, saved.size)] { byte = 0 }
      :cut_short => bad.truncate(at)
      :added_bytes => {
        place = [0, at, saved.size][rng.below(3)]
        bad = concat([saved[..place], List.filled(length, u8(rng.below(256))), saved[place..]])
      }
    }
  }

  bad
}
