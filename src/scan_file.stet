// Writes and reads the bytes of `Scan.encode` in pieces, so that they're never all held at once.
part scan_file_proof

import bytes
import parallel
import ./geometry { Extent, detector_count }
import ./passes { Sums }
import ./scan { Scan }
import ./sinograms { Sinogram, Sinograms }
import ./volume { depth }

// The bytes are the record's names, the slices, the count of readings, the readings, the angles and
// the size.
const record_start: List<u8> =
  copy Scan { size: 1, slices: 1, angles: 1, readings: List.filled(5, [0; 16]) }.encode()[..9]

// A list's count is written as an integer is, with these bits set in its first byte.
const list_kind: u8 = 0b0110_0000
const kind_bits: u8 = 0b1110_0000

// A block of readings takes at least this many bytes. It and the header take less than the other.
const min_block_bytes = 17
const max_part_bytes = 128

// The file of a scan with these readings.
pub spec fn file_of(shape: Shape, readings: [Sums]) -> [u8] {
  header_of(shape) + blocks_of(readings) + trailer_of(shape)
}

// A file's parts have the sizes that the decoder counts on. std/bytes doesn't claim those of what
// it writes, so the encoder checks them.
pub spec fn is_usual(shape: Shape, readings: [Sums]) -> Bool {
  has_usual_ends(shape) and every block in readings { is_usual_block(block) }
}

pub data Shape { size: Extent, slices: Extent, angles: Extent }

fn Shape.blocks(self) -> Int { @angles * detector_count(@size) * depth(@slices) }

// What `encode` passed on and what it was given, for its claims.
pub type Sent { saved: ProofOnly<List<u8>>, pieces: ProofOnly<List<List<List<Sums>>>> }

// Passes `add` the bytes of a scan that comes in `pieces` pieces. Each has every slab's readings
// for the next run of rays. They're made and encoded `at_once` at a time, on all cores.
pub fn encode<E>(
  shape: Shape,
  pieces: Size,
  at_once: Int,
  piece: pure fn(Int) -> List<List<Sums>>,
  add: fn([u8]) fails E,
) -> Sent {
  require at_once >= 1

  // What's sent is the file of the pieces' readings, however many are encoded at once.
  claim if succeeds {
    result.pieces.size == pieces
      and every number, by_slab in result.pieces { by_slab == piece(number) }
  }

  claim if succeeds {
    readings = readings_in(result.pieces)
    result.saved == file_of(shape, readings) and is_usual(shape, readings)
  }

  (header, trailer) = ends(shape)
  var sent: ProofOnly<List<u8>> = proof_only([]), first = 0
  spec var made: List<List<List<Sums>>> = []
  send(header, edit sent, add)
  while first < pieces {
    invariant 0 <= first <= pieces and made.size == first
    invariant every number, by_slab in made { by_slab == piece(number) }
    invariant sent == header + blocks_of(readings_in(made))
    invariant every block in readings_in(made) { is_usual_block(block) }

    batch = parallel.filled_by(min(at_once, pieces - first), k => encoded(piece(first + k)))
    for k, part in batch {
      invariant made.size == first + k
      invariant every number, by_slab in made { by_slab == piece(number) }
      invariant sent == header + blocks_of(readings_in(made))
      invariant every block in readings_in(made) { is_usual_block(block) }

      send(part.saved, edit sent, add)
      prove readings_in(made + [part.by_slab]) == readings_in(made) + by_ray(part.by_slab)
      spec made += [part.by_slab]
    }

    first += batch.size
  }

  send(trailer, edit sent, add)
  Sent { saved: sent, pieces: proof_only(made) }
}

// Every call of `add` goes through here, so that `sent` is all that it was given.
inline fn send<E>(saved: [u8], edit sent: ProofOnly<List<u8>>, add: fn([u8]) fails E) {
  add(saved)
  sent = proof_only(sent + saved)
}

fn ends(shape: Shape) -> (List<u8>, List<u8>) {
  claim result.0 == header_of(shape) and result.1 == trailer_of(shape) and has_usual_ends(shape)

  var count = bytes.encode<Int>(shape.blocks())
  if (count[0] & kind_bits) != 0 { panic("a count starts as an integer") }
  count[0] |= list_kind
  header = record_start + bytes.encode<Int>(shape.slices) + count
  trailer = bytes.encode<Int>(shape.angles) + bytes.encode<Int>(shape.size)
  if max(header.size, trailer.size) > max_part_bytes { panic("a scan's ends are short") }
  (header, trailer)
}

// The bytes of one piece.
type Encoded { saved: List<u8>, by_slab: ProofOnly<List<List<Sums>>> }
  claim @saved == blocks_of(by_ray(@by_slab))
  claim every block in by_ray(@by_slab) { is_usual_block(block) }

fn encoded(by_slab: [List<Sums>]) -> Encoded {
  claim result.by_slab == by_slab

  var saved = List<u8>()
  saved.reserve(by_slab[0].size * by_slab.size * max_part_bytes)
  spec var done: List<Sums> = []
  for ray in 0..by_slab[0].size {
    invariant done == first_rays(by_slab, ray)
    invariant saved == blocks_of(done) and every block in done { is_usual_block(block) }

    for number, readings in by_slab {
      invariant done == first_rays(by_slab, ray) + one_ray(by_slab[..number], ray)
      invariant saved == blocks_of(done) and every block in done { is_usual_block(block) }

      start = saved.size
      bytes.encode_to(readings[ray], edit saved)
      if not (min_block_bytes <= saved.size - start <= max_part_bytes) {
        panic("a block's size is within its limits")
      }

      spec done += [readings[ray]]
    }
  }

  Encoded { saved, by_slab: proof_only(by_slab) }
}

// The bytes aren't laid out as `encode` writes them. They may still be a scan that `scan.decode`
// accepts.
pub type Unusual {}

// Decodes a file of `file_size` bytes as they come. `slices` is none until the header has been
// read.
pub type Decoder {
  file_size: Size,
  unread: List<u8> = [],
  slices: Extent? = none,
  count: Int = 0,
  blocks_read: Int = 0,
  by_slab: List<List<Sums>> = [],
}

pub fn Decoder.new(file_size: Size) -> Decoder { Decoder { file_size } }

pub fn Decoder.add(edit self, piece: [u8]) {
  @unread.extend(piece)
  @read_until(max_part_bytes)
  if @unread.size > max_part_bytes { fail Unusual {} }
}

pub fn Decoder.finish(take self) -> Sinograms {
  @read_until(0)
  var at = 0
  slices = @slices else fail Unusual {}
  angles = extent_at(@unread, edit at)
  size = extent_at(@unread, edit at)
  is_whole = at == @unread.size and @blocks_read == @count
  if not is_whole or @count != angles * detector_count(size) * depth(slices) { fail Unusual {} }

  var by_slab = List<Sinogram>()
  for readings in take @by_slab {
    by_slab.push(Sinogram { views_per_piece: angles, pieces: [readings] })
  }

  Sinograms { size, slices, angles, by_slab }
}

// Reads the header and the readings, while more than this many bytes are left.
fn Decoder.read_until(edit self, left: Size) {
  var at = 0
  if @slices is none and @unread.size > left { @read_header(edit at) }
  while @blocks_read < @count and @unread.size - at > left {
    block = bytes.try_decode_at<Sums>(@unread, edit at) else fail Unusual {}
    @by_slab[@blocks_read % @by_slab.size].push(block)
    @blocks_read += 1
  }

  @unread.remove_range(0, at)
}

fn Decoder.read_header(edit self, edit at: Int) {
  if not @unread.starts_with(record_start) { fail Unusual {} }
  at = record_start.size
  slices = extent_at(@unread, edit at)
  @slices = slices
  first = @unread.get(at) else fail Unusual {}
  if (first & 0b1110_0000) != list_kind { fail Unusual {} }

  @unread[at] ^= list_kind
  @count = bytes.try_decode_at<Int>(@unread, edit at) else fail Unusual {}
  if @count > @file_size / min_block_bytes { fail Unusual {} }
  @by_slab = List.filled(depth(slices), [])
  for edit readings in @by_slab { readings.reserve(@count / depth(slices)) }
}

fn extent_at(saved: [u8], edit at: Int) -> Extent {
  number = bytes.try_decode_at<Int>(saved, edit at) else fail Unusual {}
  Extent.of(number) else fail Unusual {}
}
