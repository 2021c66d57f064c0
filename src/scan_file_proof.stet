// The parts of a scan's file, for the proofs about it.
part of scan_file

spec fn header_of(shape: Shape) -> [u8] {
  record_start + bytes.written<Int>(shape.slices) + as_count(bytes.written<Int>(shape.blocks()))
}

spec fn as_count(number: [u8]) -> [u8] {
  if number.size == 0 { number } else { number.with_item_at(0, number[0] | list_kind) }
}

spec fn blocks_of(readings: [Sums]) -> [u8] {
  readings.flat_map(block => bytes.written<Sums>(block))
}

spec fn trailer_of(shape: Shape) -> [u8] {
  bytes.written<Int>(shape.angles) + bytes.written<Int>(shape.size)
}

spec fn has_usual_ends(shape: Shape) -> Bool {
  bytes.written<Int>(shape.blocks()).first() is some(first)
    and (first & kind_bits) == 0
    and header_of(shape).size <= max_part_bytes
    and trailer_of(shape).size <= max_part_bytes
}

spec fn is_usual_block(block: Sums) -> Bool {
  min_block_bytes <= bytes.written<Sums>(block).size <= max_part_bytes
}

// The readings of some pieces in a scan's order, which is by ray and then by slab.
spec fn readings_in(pieces: [List<List<Sums>>]) -> [Sums] {
  pieces.flat_map(by_slab => by_ray(by_slab))
}

spec fn by_ray(by_slab: [List<Sums>]) -> [Sums] {
  if by_slab.size == 0 { [] } else { first_rays(by_slab, by_slab[0].size) }
}

spec fn first_rays(by_slab: [List<Sums>], count: Int) -> [Sums] {
  if count <= 0 { [] } else { first_rays(by_slab, count - 1) + one_ray(by_slab, count - 1) }
}

spec fn one_ray(by_slab: [List<Sums>], ray: Int) -> [Sums] {
  by_slab.flat_map(readings => if 0 <= ray < readings.size {
    readings[ray..ray + 1]
  } else {
    readings[..0]
  })
}
