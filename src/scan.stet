// What the detectors measured, which is all that a reader is given.
import bytes { Bytes }
import ./geometry { Extent, detector_count }
import ./passes { Sums }
import ./volume { depth }

// The readings are in the units and the order of `passes.project`, for all of the angles.
pub data Scan { size: Extent, slices: Extent, angles: Extent, readings: List<Sums> }
  where readings.size == angles * detector_count(size) * depth(slices)

Scan is Bytes { is_saved = true }

pub type NotAScan {}

pub fn Scan.encode(self) -> List<u8> { bytes.encode(self) }

pub fn decode(saved: [u8]) -> Scan { bytes.try_decode<Scan>(saved) else fail NotAScan {} }

// A saved scan reads back as exactly the same scan.
pub proof fn reads_back(scan: Scan) { claim decode(scan.encode()) == scan }

// The rest of this file handles the same bytes in pieces, so that a large scan isn't held twice.
// They are the record's names, the slices, the count of readings, the readings, the angles and the
// size.
const record_start: List<u8> =
  copy Scan { size: 1, slices: 1, angles: 1, readings: List.filled(5, [0; 16]) }.encode()[..9]

// A list's count is written as an integer is, with these bits set in its first byte.
const list_kind: u8 = 0b0110_0000

const blocks_per_piece = 2048

// Passes `add` the bytes of `encode`.
pub fn Scan.encode_in_pieces<E>(self, add: fn([u8]) fails E) {
  var count = bytes.encode<Int>(@readings.size)
  count[0] |= list_kind
  add(record_start + bytes.encode<Int>(@slices) + count)

  var piece = List<u8>()
  for blocks in @readings.chunks(blocks_per_piece) {
    piece.clear()
    for block in blocks { bytes.encode_to(block, edit piece) }
    add(piece)
  }

  add(bytes.encode<Int>(@angles) + bytes.encode<Int>(@size))
}

// The bytes aren't laid out as `encode` writes them. They may still be a scan that `decode`
// accepts.
pub type Unusual {}

// A block of readings takes at least this many bytes. It and the header take less than the other.
const min_block_bytes = 17
const max_part_bytes = 128

// Decodes a file of `file_size` bytes as they come. `slices` is none until the header has been
// read.
pub type Decoder {
  file_size: Size,
  unread: List<u8> = [],
  slices: Extent? = none,
  count: Int = 0,
  readings: List<Sums> = [],
}

pub fn Decoder.new(file_size: Size) -> Decoder { Decoder { file_size } }

pub fn Decoder.add(edit self, piece: [u8]) {
  @unread.extend(piece)
  @read_until(max_part_bytes)
  if @unread.size > max_part_bytes { fail Unusual {} }
}

pub fn Decoder.finish(take self) -> Scan {
  @read_until(0)
  var at = 0
  slices = @slices else fail Unusual {}
  angles = extent_at(@unread, edit at)
  size = extent_at(@unread, edit at)
  is_whole = at == @unread.size and @readings.size == @count
  if not is_whole or @count != angles * detector_count(size) * depth(slices) { fail Unusual {} }

  Scan { size, slices, angles, readings: take @readings }
}

// Reads the header and the readings, while more than this many bytes are left.
fn Decoder.read_until(edit self, left: Size) {
  var at = 0
  if @slices is none and @unread.size > left { @read_header(edit at) }
  while @readings.size < @count and @unread.size - at > left {
    @readings.push(bytes.try_decode_at<Sums>(@unread, edit at) else fail Unusual {})
  }

  @unread.remove_range(0, at)
}

fn Decoder.read_header(edit self, edit at: Int) {
  if not @unread.starts_with(record_start) { fail Unusual {} }
  at = record_start.size
  @slices = extent_at(@unread, edit at)
  first = @unread.get(at) else fail Unusual {}
  if (first & 0b1110_0000) != list_kind { fail Unusual {} }

  @unread[at] ^= list_kind
  @count = bytes.try_decode_at<Int>(@unread, edit at) else fail Unusual {}
  if @count > @file_size / min_block_bytes { fail Unusual {} }
  @readings.reserve(@count)
}

fn extent_at(saved: [u8], edit at: Int) -> Extent {
  number = bytes.try_decode_at<Int>(saved, edit at) else fail Unusual {}
  Extent.of(number) else fail Unusual {}
}
