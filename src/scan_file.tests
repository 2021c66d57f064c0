import random
import ./plain_scans { joined }
import ./saved_files { in_envelope }
import ./scan { NotAScan }

// Each block's readings have a width of their own, since that decides how it's packed.
fn random_scan(edit rng: random.Rng) -> Scan {
  (size, slices, angles) = (1 + rng.below(4), 1 + rng.below(40), 1 + rng.below(3))
  readings = List.filled_by(angles * detector_count(size) * depth(slices), _ => {
    high = (1 << rng.below(32)) - 1
    low = if rng.chance(0.5) { 0 } else { -high - 1 }
    var block = [i32(0); 16]
    for edit reading in block { reading = i32(rng.between(low, high)) }
    block
  })

  Scan { size, slices, angles, readings }
}

// Each view is a piece.
fn encoded_in_pieces(scan: Scan, at_once: Int) -> List<u8> {
  by_slab = Sinograms.of(scan).by_slab
  var saved = List<u8>()
  _ = encode(
    Shape { size: scan.size, slices: scan.slices, angles: scan.angles },
    scan.angles,
    at_once,
    angle => by_slab.map(sinogram => copy sinogram.view(scan.size, angle)),
    piece => saved.extend(piece),
  )

  saved
}

fn decoded_in_pieces(saved: [u8], piece_size: Int) -> Scan {
  var loader = Loader(saved.size)
  for piece in saved.chunks(piece_size) { loader.add(piece) }
  joined(loader.finish().measured)
}

// As it's saved now, and as earlier versions saved it.
fn both_files_of(scan: Scan) -> List<List<u8>> { [in_envelope(scan.encode()), scan.encode()] }

test "a scan is saved and read in pieces just as it is whole" (seed: u64, piece_size: u8) {
  var rng = random.new(seed)
  scan = random_scan(edit rng)
  expect encoded_in_pieces(scan, 1 + rng.below(4)) == in_envelope(scan.encode())
  for saved in both_files_of(scan) {
    expect decoded_in_pieces(saved, 1 + Int(piece_size)) == scan
    expect load_whole(saved)
      == Loaded { measured: Sinograms.of(scan), has_checksum: saved != scan.encode() }
  }

  uneven = List.filled_by(rng.below(20), _ => Size(rng.below(3) * rng.below(150)))
  for saved in both_files_of(scan) { expect feed_loader(saved, uneven) == load_whole(saved) }
}

test "a scan of 1,024 angles, which takes numbers of two bytes, is saved and read in pieces" {
  scan = Scan { size: 1, slices: 1, angles: 1024, readings: List.filled(5 * 1024, [70_000; 16]) }
  expect encoded_in_pieces(scan, 7) == in_envelope(scan.encode())
  for saved in both_files_of(scan) { expect decoded_in_pieces(saved, 1 << 16) == scan }
}

// `encode` panics if a part is of an unusual size, so these try the least and the most.
test "the smallest and the largest blocks are saved and read, wherever the file is cut" {
  reading = each(i32(0), -1, 255, 256, i32.min_value(), i32.max_value())
  scan = Scan { size: 1, slices: 17, angles: 1, readings: List.filled(10, [reading; 16]) }
  expect encoded_in_pieces(scan, 1) == in_envelope(scan.encode())
  for saved in both_files_of(scan) {
    for piece_size in 1..=saved.size { expect decoded_in_pieces(saved, piece_size) == scan }
  }
}

test "the ends of the smallest and the largest scans are short" {
  sizes = [1, 1024].map(extent => {
    (header, trailer) = ends(Shape { size: extent, slices: extent, angles: extent })
    (header.size, trailer.size)
  })

  expect sizes == [(11, 2), (17, 6)]
}

test "damaged bytes are never read in pieces as anything but what they are whole" (seed: u64) {
  var rng = random.new(seed)
  saved = random_scan(edit rng).encode()
  for _ in 0..20 {
    var damaged = copy saved
    at = [rng.below(16), rng.below(saved.size), saved.size - 1 - rng.below(4)][rng.below(3)]
    match rng.below(4) {
      0 => damaged[at] = u8(rng.below(256))
      1 => damaged[at] ^= u8(1) << rng.below(8)
      2 => damaged.insert(at + 1, u8(rng.below(256)))
      else => damaged.truncate(at)
    }

    found = decoded_in_pieces(damaged, 1 + rng.below(300)) catch _ { continue }
    expect decode(damaged) == found
  }
}

// The envelope alone leaves a chance of 1 in 2^64 that a cut goes unseen. This leaves none.
test "a scan that's cut short is refused, even if it happens to end in its checksum" (seed: u64) {
  var rng = random.new(seed)
  bare = random_scan(edit rng).encode()
  for size in 0..bare.size {
    if size > 100 and size < bare.size - 100 and not rng.chance(0.01) { continue }
    saved = in_envelope(bare[..size])
    expect decoded_in_pieces(saved, 1 + rng.below(300)) fails Unusual {}
    expect load_whole(saved) fails NotAScan {}
  }
}
