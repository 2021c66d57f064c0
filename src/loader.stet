// Reads a saved file of either kind: a scan in its envelope, or a bare one that has none.
part of scan_file

pub data Loaded { measured: Sinograms, has_checksum: Bool }

// Checks and decodes a file of `file_size` bytes as they come.
pub type Loader { opener: Opener, decoder: Decoder }

pub fn Loader.new(file_size: Size) -> Loader {
  Loader { opener: Opener(file_size), decoder: Decoder(file_size) }
}

pub fn Loader.add(edit self, piece: [u8]) {
  claim every next: envelope.Next {
    if (old @opener).is_next(piece, next) { @opener.has_read(next.saved, next.at + piece.size) }
  }

  claim every next: envelope.Next {
    every scan: Scan {
      if (old @opener).is_next(piece, next) and (old self).awaits(scan, next.saved, next.at) {
        succeeds and @awaits(scan, next.saved, next.at + piece.size)
      }
    }
  }

  contents = @opener.add(piece)
  prove every next: envelope.Next {
    every scan: Scan {
      if (old @opener).is_next(piece, next) and (old self).awaits(scan, next.saved, next.at) {
        @decoder.awaits_piece(contents, Coming {
          scan,
          rest: contents_from(next.saved, next.at + piece.size),
        })
      }
    }
  }

  @decoder.add(contents)
}

pub fn Loader.finish(take self) -> Loaded {
  Loader { opener, decoder } = take self
  has_checksum = opener.finish()
  Loaded { measured: decoder.finish(), has_checksum }
}

// Stands in for main's `load_in_pieces` in the proofs, and the command never runs it. It makes the
// same calls of a `Loader`, with pieces of these sizes and then the rest.
pub fn feed_loader(saved: [u8], piece_sizes: [Size]) -> Loaded {
  // A damaged file is refused, and only a bare one goes without a checksum.
  claim if succeeds {
    if result.has_checksum { is_sound(saved) } else { is_bare(saved) }
  }

  // What `encode` wrote reads back as exactly the same scan, wherever its pieces end.
  claim every scan: Scan {
    if is_file_of(saved, scan) {
      succeeds and result.measured.holds(scan) and result.has_checksum
    }
  }

  // So does what earlier versions wrote.
  claim every scan: Scan {
    if is_bare_file_of(saved, scan) {
      succeeds and result.measured.holds(scan) and not result.has_checksum
    }
  }

  var loader = Loader(saved.size), at: Size = 0
  prove every scan: Scan {
    if is_either_file_of(saved, scan) { loader.awaits(scan, saved, 0) }
  } by {
    blocks_take_room(scan.readings)
    holds_the_bare_file(saved, scan)
  }

  for piece_size in piece_sizes {
    invariant at <= saved.size and loader.opener.has_read(saved, at)
    invariant every scan: Scan {
      if is_either_file_of(saved, scan) { loader.awaits(scan, saved, at) }
    }

    end = min(at + piece_size, saved.size)
    loader.add_part(saved, at, end)
    at = end
  }

  loader.add_part(saved, at, saved.size)
  prove loader.decoder.unread + contents_from(saved, saved.size) == loader.decoder.unread
  prove every scan: Scan {
    if is_either_file_of(saved, scan) {
      is_sound(saved) == is_file_of(saved, scan) and is_bare(saved) == is_bare_file_of(saved, scan)
    }
  } by {
    holds_the_bare_file(saved, scan)
  }

  loader.finish()
}

fn Loader.add_part(edit self, saved: [u8], start: Size, end: Size) {
  require start <= end <= saved.size
  proved require @opener.has_read(saved, start)
  claim @opener.has_read(saved, end)
  claim every scan: Scan {
    if (old self).awaits(scan, saved, start) { succeeds and @awaits(scan, saved, end) }
  }

  @add(saved[start..end])
}

// Unlike a `Loader`, this takes any layout that `scan.decode` does. It takes the bytes, so that
// they're dropped before the readings are copied to their slabs.
pub fn load_whole(take saved: List<u8>) -> Loaded {
  // A damaged file is refused, and only a bare one goes without a checksum.
  claim if succeeds {
    if result.has_checksum { is_sound(old saved) } else { is_bare(old saved) }
  }

  claim every scan: Scan {
    if old saved == envelope.around(bytes.written(scan)) {
      succeeds and result.measured.holds(scan) and result.has_checksum
    }
  }

  claim every scan: Scan {
    if old saved == bytes.written(scan) {
      succeeds and result.measured.holds(scan) and not result.has_checksum
    }
  }

  prove every scan: Scan {
    if saved == bytes.written(scan) { is_bare(saved) }
  }

  var opener = Opener(saved.size)
  contents = opener.add(saved)
  prove contents == contents_from(saved, 0)
  has_checksum = opener.finish()
  whole = decode(contents)
  _ = take saved
  Loaded { measured: Sinograms.of(whole), has_checksum }
}
