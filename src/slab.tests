import ./volume { Volume }

test "a slab holds each voxel once, and nothing else" {
  size = each(1, 2, 7, 8, 130, 259)
  volume = Volume.filled_by(size, 17, (x, y, z) => i16(if z < lanes { 0 } else { 1 + x + 7 * y }))
  var held = 0
  for tile in Slab.of(size, volume.slab_slices(1)).tiles {
    for index, cell in tile.cells {
      (x, y) =
        (tile.left + index % tile.stride() - border, tile.top + index / tile.stride() - border)
      for (is_back, sign) in [(false, 1), (true, -1)] {
        density = cell[lane(0, is_back)]
        if density > 0 {
          expect density == volume.at(size / 2 + sign * x, size / 2 + sign * y, 16)
        }
      }

      held += cell.count(density => density > 0)
    }
  }

  expect held == size * size
}

test "the parts of a side cover it, within their limit" {
  expect even_parts(65, 65) == [(0, 65)]
  expect even_parts(131, 65) == [(0, 43), (43, 44), (87, 44)]
}

test "the parts of every side follow one another to its end" {
  for total in 1..=max_extent + 1 {
    var end = 0
    for (start, length) in even_parts(total, max_side) {
      expect start == end and 1 <= length <= max_side
      end += length
    }

    expect end == total
  }
}

test "a slab unfolds to the slices that were folded" {
  (size, slices) = (each(1, 2, 7, 8, 40), each(1, 5, 16))
  volume = Volume.filled_by(size, slices, (x, y, z) => i16(x + 41 * y + 150 * z))
  var unfolded = Volume.empty(size, slices)
  Slab.of(size, volume.densities).unfold(edit unfolded.densities)
  expect unfolded == volume
}

test "a slab of several tiles unfolds to the slices that were folded" {
  size = each(130, 131, 516, 517)
  volume = Volume.filled_by(size, 2, (x, y, z) => i16(1 + (x + 613 * y + 150 * z) % 4093))
  var unfolded = Volume.empty(size, 2)
  Slab.of(size, volume.densities).unfold(edit unfolded.densities)
  expect unfolded == volume
}

test "trimming leaves just the voxels" {
  size = each(1, 2, 7, 8, 258, 259, 516)
  var slab = Slab.empty(size)
  for edit tile in slab.tiles {
    for row in 0..tile.height {
      for column in 0..tile.width { tile.cells[tile.index(column, row)] = [1; 2 * lanes] }
    }

    tile.trim(size)
  }

  expect slab == Slab.of(size, List<Density>.filled(size * size * lanes, 1))
}
