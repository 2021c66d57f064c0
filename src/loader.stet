// Reads a saved file of either kind: a scan in its envelope, or an old scan that has none.
part of scan_file

pub data Loaded { measured: Sinograms, has_checksum: Bool }

// Checks and decodes a file of `file_size` bytes as they come.
pub type Loader { opener: Opener, decoder: Decoder }

pub fn Loader.new(file_size: Size) -> Loader {
  Loader { opener: Opener(file_size), decoder: Decoder(file_size) }
}

pub fn Loader.add(edit self, piece: [u8]) { @decoder.add(@opener.add(piece)) }

pub fn Loader.finish(take self) -> Loaded {
  Loader { opener, decoder } = take self
  has_checksum = opener.finish()
  Loaded { measured: decoder.finish(), has_checksum }
}

// Unlike a `Loader`, this takes any layout that `scan.decode` does.
pub fn load_whole(saved: [u8]) -> Loaded {
  var opener = Opener(saved.size)
  contents = opener.add(saved)
  has_checksum = opener.finish()
  Loaded { measured: Sinograms.of(decode(contents)), has_checksum }
}
