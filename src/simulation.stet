// Invents a scroll and scans it. The scroll and its text stay here, and only the scan leaves.
import cli
import ./alphabet { Letter }
import ./geometry { Extent }
import ./layout
import ./scanner { Scanner }
import ./scroll
import ./sinograms { Sinograms }

pub data Setup {
  text: Text?,                         // what to write, in letters and spaces
  seed: u64 = 79,                      // chooses the roll, the charring and the noise
  size: scroll.Width = 128,            // voxels across a slice
  slices: scroll.Height = 48,          // slices along the axis
  angles: Extent = 100,                // directions to scan from
  photons: scanner.Photons = 250_000,  // photons for each ray; fewer give more noise
}

pub Setup is cli.Cli

pub type Unwritable = not_letters | too_long(needed: Int, capacity: Int)

// After Epicurus, whose school's books were in the library at Herculaneum.
const sayings = "The gods are not to be feared and death is not to be dreaded "
  + "What is good is easy to get and what is terrible is easy to bear "
  + "Nothing is enough for one to whom enough is little"

// A scroll that has room for its text, and gives nothing but its scan. It's quick to make, since no
// voxel is worked out until it's scanned.
pub type Simulation { setup: Setup, roll: scroll.Roll, cells: List<Letter> }

pub fn Simulation.angles(self) -> Extent { @setup.angles }

pub fn Simulation.scan(self) -> Sinograms { @scanner().scan() }

// Passes `add` the bytes of the scan's file.
pub fn Simulation.encode<E>(self, threads: Int, add: fn([u8]) fails E) {
  @scanner().encode(threads, add)
}

fn Simulation.scanner(self) -> Scanner {
  Scanner(@roll.written(@cells), @setup.angles, @setup.photons, @setup.seed)
}

pub fn Simulation.new(setup: Setup) -> Simulation {
  roll = scroll.Roll(setup.size, setup.slices, setup.seed)
  cells = if setup.text is some(text) {
    layout.wrap(layout.spell(text) else fail Unwritable.not_letters)
  } else {
    sayings_that_fit(roll.capacity())
  }

  if cells.size > roll.capacity() {
    fail Unwritable.too_long(needed: cells.size, capacity: roll.capacity())
  }

  Simulation { setup, roll, cells }
}

// As many whole words of the sayings as there's room for.
fn sayings_that_fit(capacity: Int) -> List<Letter> {
  cells = layout.wrap(layout.spell(sayings) else panic("the sayings have only letters"))
  if cells.size <= capacity { return cells }
  end = cells[..capacity + 1].find_last_where(cell => cell == ' ') else panic("a word fits a line")
  cells[..end]
}

test "a small scroll gets the first whole words of the sayings" {
  expect layout.unwrap(sayings_that_fit(13).map(cell => u8(cell))) == "THE GODS ARE"
  expect layout.unwrap(sayings_that_fit(11).map(cell => u8(cell))) == "THE GODS"
}
