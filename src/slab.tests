test "a slab holds each voxel once, and nothing else" {
  size = each(1, 2, 7, 8, 130, 259)
  volume = Volume.filled_by(size, 17, (x, y, z) => i16(if z < lanes { 0 } else { 1 + x + 7 * y }))
  var held = 0
  for tile in Slab.of(volume, 1).tiles {
    for index, cell in tile.cells {
      (x, y) =
        (tile.left + index % tile.stride() - border, tile.top + index / tile.stride() - border)
      for (is_back, sign) in [(false, 1), (true, -1)] {
        density = cell[lane(0, is_back)]
        if density > 0 {
          expect density == volume.at(size / 2 + sign * x, size / 2 + sign * y, 16)
        }
      }

      held += cell.count(density => density > 0)
    }
  }

  expect held == size * size
}

test "the parts of a side cover it, within their limit" {
  expect even_parts(65, 65) == [(0, 65)]
  expect even_parts(131, 65) == [(0, 43), (43, 44), (87, 44)]
}
