// What `demo` and `read` refuse, once their options are known to be well formed.
part of main

// Saving a picture would replace the scan or the other picture, or else the file that standard
// output goes to.
type Clash = same_file | words_file

// Where a command says to get its scan.
type Source = invented(Setup) | saved(cli.File)

// A source that has nothing wrong with it. An invented scroll hasn't been scanned yet.
type Opened = unscanned(Simulation) | loaded(Loaded)

// Returns the scan to read, unless the command is refused for the first of these faults. They all
// come before the demo's scan, which can take a minute.
fn scan_or_refuse(source: Source, reading: Reading) -> Loaded {
  claim if succeeds {
    any open(_) returned opened { opened.angles() % reading.interval == 0 }
  }

  (volume, page) = (reading.volume, reading.page)
  if source is :saved(file) and (are_one_file(file, volume) or are_one_file(file, page)) {
    fail Clash.same_file
  }

  // This refuses a text that can't be written, or a scan that's missing or damaged.
  opened = open(source)

  // Any order would keep the files safe. But two new names were once only compared after a save,
  // and so after --every. This order gives a command with two faults the message it has always had.
  if are_one_file(volume, page) { fail Clash.same_file }
  sinograms.refuse_uneven(opened.angles(), reading.interval)
  if are_one_new_file(volume, page) { fail Clash.same_file }
  if is_words_file(volume) or is_words_file(page) { fail Clash.words_file }

  match take opened {
    :unscanned(simulated) => Loaded { measured: simulated.scan(), has_checksum: true }
    :loaded(loaded) => loaded
  }
}

// One refusal has to come later. Some new names only prove to be one once the file exists, as on a
// disk that ignores case. The volume was new, so removing it leaves the disk as it was.
fn undo_save_if_one_file(saved_volume: cli.File, page: cli.File?) {
  if not are_one_file(saved_volume, page) { return }
  io.remove(file_details.resolve_link(saved_volume.path()))
  fail Clash.same_file
}

fn open(source: Source) -> Opened {
  match source {
    :invented(setup) => :unscanned(Simulation(setup))
    :saved(file) => :loaded(load_scan(file.path()))
  }
}

fn Opened.angles(self) -> Extent {
  match self {
    :unscanned(simulated) => simulated.angles()
    :loaded(loaded) => loaded.measured.angles
  }
}

// This is false unless the file exists.
fn are_one_file(first: cli.File?, second: cli.File?) -> Bool {
  first is some(a) and second is some(b) and io.is_same_file(a.path(), b.path())
}

// Files that don't exist yet can only be compared by where their names lead. A name that can't be
// followed can't be saved to either, and its save says why.
fn are_one_new_file(first: cli.File?, second: cli.File?) -> Bool {
  (some(a), some(b)) = (first, second) else return false
  {
    if io.stat(a.path()) is not none or io.stat(b.path()) is not none { return false }
    (one, other) = (file_details.resolve_link(a.path()), file_details.resolve_link(b.path()))
    io.is_within(one, other) and io.is_within(other, one)
  } catch io.Error(_) {
    false
  }
}

// A symbolic link such as /dev/stdout doesn't count, since a save through it goes down the stream.
// A name that can't be looked up is left to its save.
fn is_words_file(picture: cli.File?) -> Bool {
  file = picture else return false
  {
    stat = io.stat_no_follow(file.path()) else return false
    stat.kind is :file and io.is_same_file(file.path(), "/dev/stdout")
  } catch io.Error(_) {
    false
  }
}
