// Writes a volume or a page as a 16-bit PGM picture, which holds each density exactly.
import codec
import sha256
import ./page { Page }
import ./volume { Volume, max_density }

// The slices go one below another. They're passed to `add` a piece at a time.
pub fn write_volume<E>(volume: Volume, add: fn([u8]) fails E) {
  add(header(volume.size, volume.size * volume.slices, max_density))
  var slice = List<u8>()
  for z in 0..volume.slices {
    slice.clear()
    for y in 0..volume.size {
      for x in 0..volume.size { slice.put_be16(u16(volume.at(x, y, z))) }
    }

    add(slice)
  }
}

// The densest point is white, to make the most of faint ink.
pub fn page_file(page: Page) -> List<u8> {
  // A PGM whose white is below 256 would have only one byte for each pixel.
  var white = 256
  for density in page.densities { white = max(white, density) }

  var file = header(page.width, page.height, white).into_bytes()
  for density in page.densities { file.put_be16(u16(density)) }
  file
}

// A fingerprint is the SHA-256 of the picture's file, so any other tool can check it.
pub fn volume_fingerprint(volume: Volume) -> Text {
  var hash = sha256.Sha256()
  write_volume(volume, piece => hash.add(piece))
  codec.hex(hash.digest())
}

pub fn page_fingerprint(page: Page) -> Text { codec.hex(sha256.sha256(page_file(page))) }

fn header(width: Int, height: Int, white: Int) -> Text { "P5\n{width} {height}\n{white}\n" }

test "a volume's slices are stacked" {
  var file = List<u8>()
  write_volume(
    Volume.filled_by(2, 2, (x, y, z) => i16(x + 2 * y + 256 * z)),
    piece => file.extend(piece),
  )
  pixels: List<u8> = [0, 0, 0, 1, 0, 2, 0, 3, 1, 0, 1, 1, 1, 2, 1, 3]
  expect file == concat(["P5\n2 4\n4095\n", pixels])
}

test "a page has two bytes for each pixel, however dark it is" {
  expect page_file(Page { width: 1, height: 1, densities: [10] }) == "P5\n1 1\n256\n\0\n".bytes
  expect page_file(Page { width: 1, height: 1, densities: [0xa0a] }) == "P5\n1 1\n2570\n\n\n".bytes
}
