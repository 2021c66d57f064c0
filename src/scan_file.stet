// Writes and reads the bytes of `Scan.encode` in pieces, so that a large scan isn't held twice.
import bytes
import ./geometry { Extent, detector_count }
import ./passes { Sums }
import ./scan { Scan }
import ./sinograms { Sinogram, Sinograms }
import ./volume { depth }

// The bytes are the record's names, the slices, the count of readings, the readings, the angles and
// the size.
const record_start: List<u8> =
  copy Scan { size: 1, slices: 1, angles: 1, readings: List.filled(5, [0; 16]) }.encode()[..9]

// A list's count is written as an integer is, with these bits set in its first byte.
const list_kind: u8 = 0b0110_0000

// Passes `add` the bytes, a view at a time.
pub fn encode<E>(scan: Sinograms, add: fn([u8]) fails E) {
  var count = bytes.encode<Int>(scan.angles * detector_count(scan.size) * depth(scan.slices))
  count[0] |= list_kind
  add(record_start + bytes.encode<Int>(scan.slices) + count)

  var piece = List<u8>()
  for angle in 0..scan.angles {
    piece.clear()
    views = scan.by_slab.map(sinogram => sinogram.view(scan.size, angle))
    for detector in 0..detector_count(scan.size) {
      for view in views { bytes.encode_to(view[detector], edit piece) }
    }

    add(piece)
  }

  add(bytes.encode<Int>(scan.angles) + bytes.encode<Int>(scan.size))
}

// The bytes aren't laid out as `encode` writes them. They may still be a scan that `scan.decode`
// accepts.
pub type Unusual {}

// A block of readings takes at least this many bytes. It and the header take less than the other.
const min_block_bytes = 17
const max_part_bytes = 128

// Decodes a file of `file_size` bytes as they come. `slices` is none until the header has been
// read.
pub type Decoder {
  file_size: Size,
  unread: List<u8> = [],
  slices: Extent? = none,
  count: Int = 0,
  blocks_read: Int = 0,
  by_slab: List<List<Sums>> = [],
}

pub fn Decoder.new(file_size: Size) -> Decoder { Decoder { file_size } }

pub fn Decoder.add(edit self, piece: [u8]) {
  @unread.extend(piece)
  @read_until(max_part_bytes)
  if @unread.size > max_part_bytes { fail Unusual {} }
}

pub fn Decoder.finish(take self) -> Sinograms {
  @read_until(0)
  var at = 0
  slices = @slices else fail Unusual {}
  angles = extent_at(@unread, edit at)
  size = extent_at(@unread, edit at)
  is_whole = at == @unread.size and @blocks_read == @count
  if not is_whole or @count != angles * detector_count(size) * depth(slices) { fail Unusual {} }

  var by_slab = List<Sinogram>()
  for readings in take @by_slab {
    by_slab.push(Sinogram { views_per_piece: angles, pieces: [readings] })
  }

  Sinograms { size, slices, angles, by_slab }
}

// Reads the header and the readings, while more than this many bytes are left.
fn Decoder.read_until(edit self, left: Size) {
  var at = 0
  if @slices is none and @unread.size > left { @read_header(edit at) }
  while @blocks_read < @count and @unread.size - at > left {
    block = bytes.try_decode_at<Sums>(@unread, edit at) else fail Unusual {}
    @by_slab[@blocks_read % @by_slab.size].push(block)
    @blocks_read += 1
  }

  @unread.remove_range(0, at)
}

fn Decoder.read_header(edit self, edit at: Int) {
  if not @unread.starts_with(record_start) { fail Unusual {} }
  at = record_start.size
  slices = extent_at(@unread, edit at)
  @slices = slices
  first = @unread.get(at) else fail Unusual {}
  if (first & 0b1110_0000) != list_kind { fail Unusual {} }

  @unread[at] ^= list_kind
  @count = bytes.try_decode_at<Int>(@unread, edit at) else fail Unusual {}
  if @count > @file_size / min_block_bytes { fail Unusual {} }
  @by_slab = List.filled(depth(slices), [])
  for edit readings in @by_slab { readings.reserve(@count / depth(slices)) }
}

fn extent_at(saved: [u8], edit at: Int) -> Extent {
  number = bytes.try_decode_at<Int>(saved, edit at) else fail Unusual {}
  Extent.of(number) else fail Unusual {}
}
