// Writes and reads a scan's file in pieces, so that it's never all held at once. The file is the
// bytes of `Scan.encode`, in an envelope.
part loader, scan_file_proof

import bytes
import crc
import parallel
import ./envelope { Opener, contents_from, is_bare, is_sound }
import ./geometry { Extent, detector_count }
import ./passes { Sums }
import ./scan { Scan, decode, record_start }
import ./sinograms { Sinogram, Sinograms, is_share }
import ./volume { depth }

// A list's count is written as an integer is, with these bits set in its first byte.
const list_kind: u8 = 0b0110_0000
const kind_bits: u8 = 0b1110_0000

// A block of readings takes at least this many bytes. It and the header take less than the other.
const min_block_bytes = 17
const max_part_bytes = 128

// A scan with these readings, as it's saved inside its envelope.
pub spec fn bare_file_of(shape: Shape, readings: [Sums]) -> [u8] {
  header_of(shape) + blocks_of(readings) + trailer_of(shape)
}

// A file's parts have the sizes that the decoder counts on. std/bytes doesn't claim those of what
// it writes, so the encoder checks them.
pub spec fn is_usual(shape: Shape, readings: [Sums]) -> Bool {
  has_usual_ends(shape) and every block in readings { is_usual_block(block) }
}

pub spec fn is_bare_file_of(saved: [u8], scan: Scan) -> Bool {
  saved == bare_file_of(shape_of(scan), scan.readings) and is_usual(shape_of(scan), scan.readings)
}

pub spec fn is_file_of(saved: [u8], scan: Scan) -> Bool {
  saved == envelope.around(bare_file_of(shape_of(scan), scan.readings))
    and is_usual(shape_of(scan), scan.readings)
}

pub data Shape { size: Extent, slices: Extent, angles: Extent }

fn Shape.blocks(self) -> Int { @angles * detector_count(@size) * depth(@slices) }

// What `encode` passed on and what it was given, for its claims.
pub type Sent { saved: ProofOnly<List<u8>>, pieces: ProofOnly<List<List<List<Sums>>>> }

// Passes `add` the bytes of a scan that comes in `pieces` pieces. Each has every slab's readings
// for the next run of rays. They're made and encoded `at_once` at a time, on all cores.
pub fn encode<E>(
  shape: Shape,
  pieces: Size,
  at_once: Int,
  piece: pure fn(Int) -> List<List<Sums>>,
  add: fn([u8]) fails E,
) -> Sent {
  require at_once >= 1

  // What's sent is the file of the pieces' readings, however many are encoded at once.
  claim if succeeds {
    result.pieces.size == pieces
      and every number, by_slab in result.pieces { by_slab == piece(number) }
  }

  claim if succeeds {
    readings = readings_in(result.pieces)
    result.saved == envelope.around(bare_file_of(shape, readings)) and is_usual(shape, readings)
  }

  (header, trailer) = ends(shape)
  var sent: ProofOnly<List<u8>> = proof_only([]), sum: u64 = 0, first = 0
  spec var made: List<List<List<Sums>>> = []
  send(envelope.mark, edit sent, edit sum, add)
  send(header, edit sent, edit sum, add)
  while first < pieces {
    invariant 0 <= first <= pieces and made.size == first
    invariant every number, by_slab in made { by_slab == piece(number) }
    invariant sent == envelope.mark + header + blocks_of(readings_in(made))
    invariant sum == crc.crc64_of(0, sent)
    invariant every block in readings_in(made) { is_usual_block(block) }

    batch = parallel.filled_by(min(at_once, pieces - first), k => encoded(piece(first + k)))
    for part in batch {
      invariant sent == envelope.mark + header + blocks_of(readings_in(made))
      invariant sum == crc.crc64_of(0, sent)

      send(part.saved, edit sent, edit sum, add)
      spec made += [part.by_slab]
    }

    first += batch.size
  }

  send(trailer, edit sent, edit sum, add)
  send(sum.le_bytes(), edit sent, edit sum, add)
  Sent { saved: sent, pieces: proof_only(made) }
}

// Every call of `add` goes through here, so that `sent` is all that it was given, and `sum` is the
// checksum of that.
inline fn send<E>(
  saved: [u8],
  edit sent: ProofOnly<List<u8>>,
  edit sum: u64,
  add: fn([u8]) fails E,
) {
  add(saved)
  proof envelope.sums_chain(sent, saved)
  sum = crc.crc64(sum, saved)
  sent = proof_only(sent + saved)
}

fn ends(shape: Shape) -> (List<u8>, List<u8>) {
  claim result.0 == header_of(shape) and result.1 == trailer_of(shape) and has_usual_ends(shape)

  var count = bytes.encode<Int>(shape.blocks())
  if (count[0] & kind_bits) != 0 { panic("a count starts as an integer") }
  count[0] |= list_kind
  header = record_start + bytes.encode<Int>(shape.slices) + count
  trailer = bytes.encode<Int>(shape.angles) + bytes.encode<Int>(shape.size)
  if max(header.size, trailer.size) > max_part_bytes { panic("a scan's ends are short") }
  (header, trailer)
}

// The bytes of one piece.
type Encoded { saved: List<u8>, by_slab: ProofOnly<List<List<Sums>>> }
  claim @saved == blocks_of(by_ray(@by_slab))
  claim every block in by_ray(@by_slab) { is_usual_block(block) }

fn encoded(by_slab: [List<Sums>]) -> Encoded {
  claim result.by_slab == by_slab

  var saved = List<u8>()
  saved.reserve(by_slab[0].size * by_slab.size * max_part_bytes)
  spec var done: List<Sums> = []
  for ray in 0..by_slab[0].size {
    invariant saved == blocks_of(done) and every block in done { is_usual_block(block) }

    for number, readings in by_slab {
      invariant done == first_rays(by_slab, ray) + one_ray(by_slab[..number], ray)

      start = saved.size
      bytes.encode_to(readings[ray], edit saved)
      if not (min_block_bytes <= saved.size - start <= max_part_bytes) {
        panic("a block's size is within its limits")
      }

      spec done += [readings[ray]]
    }
  }

  Encoded { saved, by_slab: proof_only(by_slab) }
}

// The bytes aren't laid out as `encode` writes them. They may still be a scan that `scan.decode`
// accepts.
pub type Unusual {}

// Decodes a file of `file_size` bytes as they come. `slices` is none until the header has been
// read.
pub type Decoder {
  file_size: Size,
  unread: List<u8> = [],
  slices: Extent? = none,
  count: Int = 0,
  blocks_read: Int = 0,
  by_slab: List<List<Sums>> = [],
}

// For claims: a scan, and the bytes of its file that a decoder hasn't been given yet.
spec data Coming { scan: Scan, rest: List<u8> }

pub fn Decoder.new(file_size: Size) -> Decoder { Decoder { file_size } }

pub fn Decoder.add(edit self, piece: [u8]) {
  claim every coming: Coming {
    if (old self).awaits_piece(piece, coming) {
      succeeds and @awaits(coming.scan, @unread + coming.rest)
    }
  }

  @unread.extend(piece)
  @read_until(max_part_bytes)
  if @unread.size > max_part_bytes { fail Unusual {} }
}

pub fn Decoder.finish(take self) -> Sinograms {
  claim every scan: Scan {
    if (old self).awaits(scan, old @unread) { succeeds and result.holds(scan) }
  }

  spec before = self
  prove every scan: Scan {
    if @awaits(scan, @unread) { @can_read(Coming { scan, rest: [] }, 0) }
  }

  @read_until(0)
  spec after = self
  prove every scan: Scan {
    if before.awaits(scan, before.unread) { after.has_read(scan) }
  } by {
    only_the_trailer_is_left(after, scan)
  }

  var at = 0
  slices = @slices else fail Unusual {}
  angles = extent_at(@unread, edit at)
  size = extent_at(@unread, edit at)
  is_whole = at == @unread.size and @blocks_read == @count
  if not is_whole or @count != Shape { size, slices, angles }.blocks() { fail Unusual {} }

  var by_slab = List<Sinogram>()
  for number, readings in take @by_slab {
    invariant by_slab.size == number and every k, sinogram in by_slab {
      sinogram.views_per_piece == angles and sinogram.pieces == [after.by_slab[k]]
    }

    by_slab.push(Sinogram { views_per_piece: angles, pieces: [readings] })
  }

  Sinograms { size, slices, angles, by_slab }
}

// Reads the header and the readings, while more than this many bytes are left.
fn Decoder.read_until(edit self, left: Size) {
  claim every coming: Coming {
    if (old self).can_read(coming, left) {
      succeeds and @awaits(coming.scan, @unread + coming.rest)
    }
  }

  claim if succeeds {
    @unread.size <= left or (@slices is not none and @blocks_read >= @count)
  }

  var at = 0
  if @slices is none and @unread.size > left { at = @read_header() }
  while @blocks_read < @count and @unread.size - at > left {
    invariant every coming: Coming {
      if (old self).can_read(coming, left) { @awaits(coming.scan, @unread[at..] + coming.rest) }
    }

    @read_block(edit at)
  }

  @unread.remove_range(0, at)
}

inline fn Decoder.read_block(edit self, edit at: Int) {
  proved require 0 <= at <= @unread.size and @blocks_read < @count
  claim @unread == old @unread and @slices == old @slices
  claim if succeeds { 0 <= at <= @unread.size }
  claim every coming: Coming {
    if (old self).has_part(coming, old at) {
      succeeds and @awaits(coming.scan, @unread[at..] + coming.rest)
    }
  }

  prove every coming: Coming {
    if @has_part(coming, at) {
      (scan, next) = (coming.scan, @blocks_read + 1)
      is_next(
        @unread,
        at,
        coming.rest,
        bytes.written<Sums>(scan.readings[next - 1]),
        after_blocks(scan, next),
      )
    }
  } by {
    a_block_is_next(self, coming, at)  // No block is longer than what has come.
  }

  block = block_at(@unread, edit at)
  prove every coming: Coming {
    if (old self).has_part(coming, old at) {
      block == coming.scan.readings[@blocks_read]
        and @unread[at..] + coming.rest == after_blocks(coming.scan, @blocks_read + 1)
    }
  }

  @by_slab[@blocks_read % @by_slab.size].push(block)

  @blocks_read += 1
}

// Returns where the header ends.
fn Decoder.read_header(edit self) -> Int {
  proved require @slices is none
  claim if succeeds { 0 <= result <= @unread.size and @slices is not none }
  claim every coming: Coming {
    if (old self).has_part(coming, 0) {
      succeeds and @awaits(coming.scan, @unread[result..] + coming.rest)
    }
  }

  prove every coming: Coming {
    if @has_part(coming, 0) {
      is_next(
        @unread,
        0,
        coming.rest,
        header_of(shape_of(coming.scan)),
        after_blocks(coming.scan, 0),
      )
    }
  }

  (slices, count, end) = header_in(@unread)
  if count > @file_size / min_block_bytes { fail Unusual {} }
  (@slices, @count) = (slices, count)
  @by_slab = List.filled(depth(slices), [])
  for edit readings in @by_slab { readings.reserve(count / depth(slices)) }
  prove @by_slab.size == depth(slices) and every readings in @by_slab { readings.size == 0 }
  end
}

// The slices, the count of blocks, and where the header ends.
fn header_in(saved: [u8]) -> (Extent, Int, Int) {
  claim if succeeds { 0 <= result.2 <= saved.size }
  claim every shape: Shape {
    if has_usual_ends(shape) and is_at(saved, 0, header_of(shape)) {
      succeeds
        and result.0 == shape.slices
        and result.1 == shape.blocks()
        and result.2 == header_of(shape).size
    }
  }

  if not saved.starts_with(record_start) { fail Unusual {} }
  var at: Int = record_start.size
  slices = extent_at(saved, edit at)
  count = count_at(saved, edit at)
  if not (0 <= at <= saved.size) { panic("a count ends within its bytes") }
  (slices, count, at)
}

inline fn block_at(saved: [u8], edit at: Int) -> Sums {
  claim if succeeds { 0 <= at <= saved.size }
  claim every expected: Sums {
    written = bytes.written<Sums>(expected)
    if is_at(saved, old at, written) {
      succeeds and result == expected and at == old at + written.size
    }
  }

  block = bytes.try_decode_at<Sums>(saved, edit at) else fail Unusual {}
  if not (0 <= at <= saved.size) { panic("a block ends within its bytes") }
  block
}

fn count_at(saved: [u8], edit at: Int) -> Int {
  claim every count: Int {
    written = bytes.written<Int>(count)
    if is_at(saved, old at, as_count(written))
        and written.first() is some(first)
        and (first & kind_bits) == 0 {
      succeeds and result == count and at == old at + written.size
    }
  }

  first = saved.get(at) else fail Unusual {}
  if (first & kind_bits) != list_kind { fail Unusual {} }

  var as_integer = copy saved
  as_integer[at] ^= list_kind

  bytes.try_decode_at<Int>(as_integer, edit at) else fail Unusual {}
}

fn extent_at(saved: [u8], edit at: Int) -> Extent {
  claim every extent: Extent {
    written = bytes.written<Int>(extent)
    if is_at(saved, old at, written) {
      succeeds and result == extent and at == old at + written.size
    }
  }

  number = bytes.try_decode_at<Int>(saved, edit at) else fail Unusual {}
  Extent.of(number) else fail Unusual {}
}
