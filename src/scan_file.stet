// Writes and reads the bytes of `Scan.encode` in pieces, so that they're never all held at once.
import bytes
import parallel
import ./geometry { Extent, detector_count }
import ./passes { Sums }
import ./scan { Scan }
import ./sinograms { Sinogram, Sinograms }
import ./volume { depth }

// The bytes are the record's names, the slices, the count of readings, the readings, the angles and
// the size.
const record_start: List<u8> =
  copy Scan { size: 1, slices: 1, angles: 1, readings: List.filled(5, [0; 16]) }.encode()[..9]

// A list's count is written as an integer is, with these bits set in its first byte.
const list_kind: u8 = 0b0110_0000

// A block of readings takes at least this many bytes. It and the header take less than the other.
const min_block_bytes = 17
const max_part_bytes = 128

pub data Shape { size: Extent, slices: Extent, angles: Extent }

// Passes `add` the bytes of a scan that comes in `pieces` pieces. Each has every slab's readings
// for the next run of rays. They're made and encoded `at_once` at a time, on all cores.
pub fn encode<E>(
  shape: Shape,
  pieces: Int,
  at_once: Int,
  piece: pure fn(Int) -> List<List<Sums>>,
  add: fn([u8]) fails E,
) {
  require at_once >= 1

  var count = bytes.encode<Int>(shape.angles * detector_count(shape.size) * depth(shape.slices))
  count[0] |= list_kind
  add(record_start + bytes.encode<Int>(shape.slices) + count)
  for first in 0..pieces by at_once {
    batch = parallel.filled_by(min(at_once, pieces - first), k => encoded(piece(first + k)))
    for saved in batch { add(saved) }
  }

  add(bytes.encode<Int>(shape.angles) + bytes.encode<Int>(shape.size))
}

fn encoded(by_slab: [List<Sums>]) -> List<u8> {
  var saved = List<u8>()
  saved.reserve(by_slab[0].size * by_slab.size * max_part_bytes)
  for ray in 0..by_slab[0].size {
    for readings in by_slab { bytes.encode_to(readings[ray], edit saved) }
  }

  saved
}

// The bytes aren't laid out as `encode` writes them. They may still be a scan that `scan.decode`
// accepts.
pub type Unusual {}

// Decodes a file of `file_size` bytes as they come. `slices` is none until the header has been
// read.
pub type Decoder {
  file_size: Size,
  unread: List<u8> = [],
  slices: Extent? = none,
  count: Int = 0,
  blocks_read: Int = 0,
  by_slab: List<List<Sums>> = [],
}

pub fn Decoder.new(file_size: Size) -> Decoder { Decoder { file_size } }

pub fn Decoder.add(edit self, piece: [u8]) {
  @unread.extend(piece)
  @read_until(max_part_bytes)
  if @unread.size > max_part_bytes { fail Unusual {} }
}

pub fn Decoder.finish(take self) -> Sinograms {
  @read_until(0)
  var at = 0
  slices = @slices else fail Unusual {}
  angles = extent_at(@unread, edit at)
  size = extent_at(@unread, edit at)
  is_whole = at == @unread.size and @blocks_read == @count
  if not is_whole or @count != angles * detector_count(size) * depth(slices) { fail Unusual {} }

  var by_slab = List<Sinogram>()
  for readings in take @by_slab {
    by_slab.push(Sinogram { views_per_piece: angles, pieces: [readings] })
  }

  Sinograms { size, slices, angles, by_slab }
}

// Reads the header and the readings, while more than this many bytes are left.
fn Decoder.read_until(edit self, left: Size) {
  var at = 0
  if @slices is none and @unread.size > left { @read_header(edit at) }
  while @blocks_read < @count and @unread.size - at > left {
    block = bytes.try_decode_at<Sums>(@unread, edit at) else fail Unusual {}
    @by_slab[@blocks_read % @by_slab.size].push(block)
    @blocks_read += 1
  }

  @unread.remove_range(0, at)
}

fn Decoder.read_header(edit self, edit at: Int) {
  if not @unread.starts_with(record_start) { fail Unusual {} }
  at = record_start.size
  slices = extent_at(@unread, edit at)
  @slices = slices
  first = @unread.get(at) else fail Unusual {}
  if (first & 0b1110_0000) != list_kind { fail Unusual {} }

  @unread[at] ^= list_kind
  @count = bytes.try_decode_at<Int>(@unread, edit at) else fail Unusual {}
  if @count > @file_size / min_block_bytes { fail Unusual {} }
  @by_slab = List.filled(depth(slices), [])
  for edit readings in @by_slab { readings.reserve(@count / depth(slices)) }
}

fn extent_at(saved: [u8], edit at: Int) -> Extent {
  number = bytes.try_decode_at<Int>(saved, edit at) else fail Unusual {}
  Extent.of(number) else fail Unusual {}
}
