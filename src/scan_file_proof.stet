// The parts of a scan's file, for the proofs about it.
part of scan_file

spec fn header_of(shape: Shape) -> [u8] {
  record_start + bytes.written<Int>(shape.slices) + as_count(bytes.written<Int>(shape.blocks()))
}

spec fn as_count(number: [u8]) -> [u8] {
  if number.size == 0 { number } else { number.with_item_at(0, number[0] | list_kind) }
}

spec fn blocks_of(readings: [Sums]) -> [u8] {
  readings.flat_map(block => bytes.written<Sums>(block))
}

spec fn trailer_of(shape: Shape) -> [u8] {
  bytes.written<Int>(shape.angles) + bytes.written<Int>(shape.size)
}

spec fn has_usual_ends(shape: Shape) -> Bool {
  bytes.written<Int>(shape.blocks()).first() is some(first)
    and (first & kind_bits) == 0
    and header_of(shape).size <= max_part_bytes
    and trailer_of(shape).size <= max_part_bytes
}

spec fn is_usual_block(block: Sums) -> Bool {
  min_block_bytes <= bytes.written<Sums>(block).size <= max_part_bytes
}

// The readings of some pieces in a scan's order, which is by ray and then by slab.
spec fn readings_in(pieces: [List<List<Sums>>]) -> [Sums] {
  pieces.flat_map(by_slab => by_ray(by_slab))
}

spec fn by_ray(by_slab: [List<Sums>]) -> [Sums] {
  if by_slab.size == 0 { [] } else { first_rays(by_slab, by_slab[0].size) }
}

spec fn first_rays(by_slab: [List<Sums>], count: Int) -> [Sums] {
  if count <= 0 { [] } else { first_rays(by_slab, count - 1) + one_ray(by_slab, count - 1) }
}

spec fn one_ray(by_slab: [List<Sums>], ray: Int) -> [Sums] {
  by_slab.flat_map(readings => if 0 <= ray < readings.size {
    readings[ray..ray + 1]
  } else {
    readings[..0]
  })
}

spec fn shape_of(scan: Scan) -> Shape {
  Shape { size: scan.size, slices: scan.slices, angles: scan.angles }
}

// What a file has after its header and this many blocks.
spec fn after_blocks(scan: Scan, count: Int) -> [u8] {
  if 0 <= count <= scan.readings.size {
    blocks_of(scan.readings[count..]) + trailer_of(shape_of(scan))
  } else {
    []
  }
}

// Whether the decoder has taken in the start of a scan's file, and these bytes are the rest.
spec fn Decoder.awaits(self, scan: Scan, left: [u8]) -> Bool {
  opaque

  is_usual(shape_of(scan), scan.readings)
    and scan.readings.size * min_block_bytes <= @file_size
    and if @slices is none {
      @count == 0
        and @blocks_read == 0
        and left == header_of(shape_of(scan)) + after_blocks(scan, 0)
    } else {
      @has_blocks(scan) and left == after_blocks(scan, @blocks_read)
    }
}

spec fn Decoder.awaits_piece(self, piece: [u8], coming: Coming) -> Bool {
  opaque

  @awaits(coming.scan, @unread + piece + coming.rest)
}

spec fn Decoder.has_blocks(self, scan: Scan) -> Bool {
  @slices == scan.slices
    and 0 <= @blocks_read <= @count
    and @count == scan.readings.size
    and @by_slab.size == depth(scan.slices)
    and is_dealt(@by_slab, scan.readings, @blocks_read)
}

spec fn is_dealt(by_slab: [List<Sums>], readings: [Sums], count: Int) -> Bool {
  every number, share in by_slab { is_share(share, number, by_slab.size, readings, count) }
}

// Whether any part that starts before the last `left` bytes has all come.
spec fn Decoder.can_read(self, coming: Coming, left: Int) -> Bool {
  @awaits(coming.scan, @unread + coming.rest) and (left >= max_part_bytes or coming.rest.size == 0)
}

// Whether the next part starts at `at`, and has all come.
spec fn Decoder.has_part(self, coming: Coming, at: Int) -> Bool {
  0 <= at <= @unread.size
    and @awaits(coming.scan, @unread[at..] + coming.rest)
    and (@unread.size - at >= max_part_bytes or coming.rest.size == 0)
}

spec fn Decoder.has_read(self, scan: Scan) -> Bool {
  (angles, size) = (bytes.written<Int>(scan.angles), bytes.written<Int>(scan.size))
  @has_blocks(scan)
    and @blocks_read == @count
    and @unread.size == angles.size + size.size
    and is_at(@unread, 0, angles)
    and is_at(@unread, angles.size, size)
}

spec fn is_at(saved: [u8], at: Int, part: [u8]) -> Bool {
  0 <= at <= saved.size - part.size and saved[at..at + part.size] == part
}

spec fn is_next(unread: [u8], at: Int, rest: [u8], part: [u8], after: [u8]) -> Bool {
  is_at(unread, at, part) and unread[at + part.size..] + rest == after
}

proof fn a_block_is_next(decoder: Decoder, coming: Coming, at: Int) {
  require decoder.has_part(coming, at), decoder.blocks_read < decoder.count

  spec block = bytes.written<Sums>(coming.scan.readings[decoder.blocks_read])
  spec after = after_blocks(coming.scan, decoder.blocks_read + 1)
  claim is_next(decoder.unread, at, coming.rest, block, after)

  prove after_blocks(coming.scan, decoder.blocks_read) == block + after
}

proof fn blocks_take_room(readings: [Sums]) {
  require every block in readings { is_usual_block(block) }
  claim blocks_of(readings).size >= readings.size * min_block_bytes

  if readings.size > 0 { blocks_take_room(readings[1..]) }
}

proof fn only_the_trailer_is_left(decoder: Decoder, scan: Scan) {
  require decoder.awaits(scan, decoder.unread)
  require decoder.unread.size == 0
    or (decoder.slices is not none and decoder.blocks_read >= decoder.count)
  claim decoder.has_read(scan)
}

spec fn is_either_file_of(saved: [u8], scan: Scan) -> Bool {
  is_file_of(saved, scan) or is_bare_file_of(saved, scan)
}

// Whether the scan's bytes from `at` in this file on are all that the loader lacks.
spec fn Loader.awaits(self, scan: Scan, saved: [u8], at: Int) -> Bool {
  @decoder.awaits(scan, @decoder.unread + contents_from(saved, at))
}

proof fn holds_the_bare_file(saved: [u8], scan: Scan) {
  require is_either_file_of(saved, scan)

  spec bare = bare_file_of(shape_of(scan), scan.readings)
  claim contents_from(saved, 0) == bare and bare.size <= saved.size
  claim is_sound(saved) == is_file_of(saved, scan)
    and is_bare(saved) == is_bare_file_of(saved, scan)

  envelope.opens(bare)  // This is the reason if the file has an envelope.
}
