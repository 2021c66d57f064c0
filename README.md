# Reading a charred scroll

This command reads the writing inside a rolled, burnt scroll from an X-ray scan, without opening the
scroll. It's for scholars who are arguing over a faint letter, and need a reconstruction that anyone
can repeat exactly. The same scan gives the same result, bit for bit, on every run and on any number of
threads.

The scrolls are simulated. The command invents one with a text of your choice, and makes a noisy scan of
it. From that scan alone, it reconstructs the volume, follows the rolled sheet through it, and prints
the writing.

## Saving a scan and reading it
Run these from the top of the project. The first builds the command, the second saves a scan, and the
third reads it.

    $ stet build -o tmp/scroll
    $ tmp/scroll scan tmp/a.scan --text "Live unnoticed"
    $ tmp/scroll read tmp/a.scan
    █      ▀█▀  █   █ █▀▀▀▀
    █       █   ▀▄ ▄▀ █▄▄▄
    ▄       █    ▀▄▀  █
    ▀▀▀▀▀  ▀▀▀    ▀   ▀▀▀▀▀
    █   █ █▄  █ █▄  █ ▄▀▀▀▄ █▀█▀█  ▀█▀  ▄▀▀▀▀ █▀▀▀▀ █▀▀▄
    █   █ ██▄ █ █▀▄ █ █   █   █     █   █     █▄▄▄  █   ▀
    █   █ █  ██▄█  ██ █   █   █     █   █     █     █  ▄▀
    ▀▀▀▀▀ ▀   ▀ ▀   ▀  ▀▀▀    ▀    ▀▀▀   ▀▀▀▀ ▀▀▀▀▀ ▀▀▀

    text: LIVE UNNOTICED
    volume: dff492a49cae8f9ddddb6f8e953c172fd87a245cc40e22d94d1bc14ff0f90f52
    page: 8808ce302443ddfcd7736520eaa941147a92a75549d89e78f3fed9c338a65cf0

The picture is the ink as the scan shows it, a column of writing at a time. `text` is what it reads
as, with `?` for a cell that's too faint to be sure of. The last two lines are the SHA-256 of the
volume and of the page, as `--volume` and `--page` would save them.

A saved scan holds only the measurements, and nothing else about the scroll. `demo` scans and reads in one
step, without a file, and it's what runs if you name no command. The default scroll has 48 slices, is
128 voxels across and is seen from 100 angles.

    tmp/scroll demo --photons 15000         # a noisier scan, with doubtful letters
    tmp/scroll read tmp/a.scan --threads 1 --volume tmp/slices.pgm --page tmp/page.pgm
    tmp/scroll demo --help                  # lists the options

The exit code is 2 for a bad option or file. It's 1 if the sheet can't be followed from end to end,
covering each part just once, and then there's no page and there are no words. A lost sheet still saves
`--volume`, but leaves an earlier `--page` file alone, so don't take that for this scan's page.

`--volume` and `--page` can't replace the scan, each other or the file that standard output goes to. A
command that would is refused, and saves nothing. Either can go to a pipe, or to /dev/stdout.

## Citing and testing a reading
`demo` and `read` take `--edition` and `--try`. With either, the usual output is followed by the
count of rounds, the angles if `--every` left some out, and any warnings, then any edition, and then
any verdicts.

    $ tmp/scroll demo --size 88 --angles 64 --photons 17000 --seed 9 \
        --text "Death is nothing to us" --edition --try 1.1.1=Death --try 1.1.1=DEITY
    …
    rounds: 15
    warning: too many doubtful cells (16 of 110), so a letter may be wrong or missing with no ? to show it
    line 1.1: D?ATH_IS
    doubt 1.1.2: E B
    …
    line 4.2: ___?_??
    doubt 4.2.4: _ X Y
    doubt 4.2.6: _ L U D H O +1
    doubt 4.2.7: H U M N _ X +13
    try 1.1.1=DEATH: best fit
    try 1.1.1=DEITY: doesn't fit at 1.1.3 1.1.5

A place is a column, a line and a cell, each counted from 1 in reading order, as in `4.2.6`. A line
has 13 cells, or fewer at the sheet's inner end. A sign is a letter, or `_` for a blank. A cell's
candidates are the signs that can't be ruled out there, and it reads as `?` if it has several.

`--edition` prints each line that isn't blank, and an entry for each `?`. That lists up to six
candidates, best first, and counts any others.

`--try PLACE=TEXT` tests a reading, and may be repeated. Each letter, `_` or space takes one cell, and
the text runs on from cell 13 to the next line, and from a column's last line to the next column. The
verdict is the first of these that applies.

| Verdict | When |
|-|-|
| `off the sheet` | One of its places has no cell. |
| `doesn't fit at` | These places' signs aren't candidates. One that an entry only counts is a candidate. |
| `sure` | Each sign is its cell's only candidate. |
| `best fit` | Each sign is its cell's first candidate. |
| `possible` | Each sign is a candidate. |

## Would fewer angles have done?
`demo` and `read` take `--every N`, which uses only the scan's first angle and every Nth after it. N
has to divide the scan's count of angles. A saved scan isn't changed.

    $ tmp/scroll scan tmp/b.scan --size 64 --slices 30 --angles 192 --photons 12000 --text Herculaneum
    $ tmp/scroll read tmp/b.scan --every 4 --try 1.1.1=Herculaneum
    …
    text: ?E????????M ? ???
    …
    rounds: 15
    angles: 48 of 192
    warning: too many doubtful cells (13 of 24), so a letter may be wrong or missing with no ? to show it
    try 1.1.1=HERCULANEUM: best fit

The result is that of a scan that has only those 48 angles, with their readings as they were measured.
A new scan with `--angles 48` has the same views, but draws other noise.

## How far to trust a reading
A reading with no warning is likely to be right, but isn't guaranteed. Warnings go to standard error,
and change nothing else.

**Too few angles or rounds** can leave a letter wrong or missing with no `?` to show it. So `demo` and
`read` warn if twice the angles that were used is less than the size, and if there are fewer than 5
rounds. A scroll needs about three angles for every four voxels across, and a very wide one needs more
photons too.

**Noise** or faint ink nearly always turns a letter into a `?` that has it as a candidate. But the
written sign needn't be a candidate, and even a sure sign can be wrong. At 3,000 or 8,000 photons, from
few angles, about one reading in 30 had such a sign, mostly after only 5 rounds. At 8,000 photons, one
small blank sheet in 6,000 was given a letter, and so were 5 of 120 of the tallest.

So the last warning is given if more than a tenth of all the sheet's cells are `?`, counting the blank
ones. Rarely, noise makes a letter wrong with few `?` or none. Here an L is read as a sure U, with no `?`
and no warning:

    $ tmp/scroll demo --size 66 --slices 43 --angles 36 --rounds 5 --photons 50000 \
        --seed 47804835317501817 --text QHGSUAVLHJCXD
    …
    text: QHGSUAVUHJCXD
    …

**Places can shift** in a very noisy scan, since the cells are found from the ink. So cite a place with
its scan, rounds and angles.

**On the widest scrolls,** at about 1,024 voxels across, the sheet's measured length drifts by over half
a cell along a line that's blank for hundreds of columns. A letter after such a run is cited one cell
late, even in a clean scan. One that falls exactly between two cells could be `?` or, rarely, lost. It
takes a text of little but 13-letter words to leave such a run.

**A page can lack about a letter's width at an end of the sheet.** The command checks that the page covers
the whole sheet, but only that closely, and only in the middle slices.

**A damaged scan** is refused by `read`, since a saved scan has a checksum. That guards against
accidents, and not forgers. Earlier versions saved their scans bare, with no checksum. Those still
open, but damage to one may go unseen, so `read` warns of that too.

**The simulation is kinder than a real scan,** since it uses the same weights that reconstruct it. The
reader also knows the alphabet, the size and spacing of the letters, and roughly how thick a sheet and
how dense its ink is.

## Speed
These are for a 2.3 GHz processor with AVX-512. With only AVX2, it takes about 1.6 times as long.
slow/batch.sh times a batch of both shapes.

| | Four cores | One thread |
|-|-|-|
| The default scroll | 0.08 s, 12 MB | 0.2 s, 10 MB |
| Scanning one of 96 slices, 256 across, from 200 angles | 0.1 s, 28 MB | 0.3 s, 28 MB |
| Reading that scan | 0.7 s, 47 MB | 2.5 s, 37 MB |

The reconstruction uses at most one thread for every 16 slices.

## How it works
| Step | In src/ | What it does |
|-|-|-|
| Check the command | main, refusals | One function lists all that `demo` and `read` refuse once their options are read, in order. |
| Invent and scan | scroll, scanner | The scroll is a bent, blotchy spiral, with ink that's 12% denser. The noise is that of counting photons. Quick series estimate each voxel and reading, and the exact formula decides those that are too close to call. |
| Save a scan | scan, scan_file, envelope, loader | A scan is written as it's measured, and read in pieces. The file is `SCROLL 2` and a newline, the bare scan, and xz's CRC-64 of both, low byte first. |
| The two passes | geometry, slab, passes | Projection sums the voxels along each ray, and back-projection sums the rays that saw each voxel. The beam is parallel, with Joseph's weights as integers. Each weight is worked out when it's needed, and applied to 32 voxels at a time: a slab of 16 slices, folded in half. |
| Reconstruct | sinograms, reconstruction | This drops the angles that `--every` leaves out. It projects and corrects four angles at a time, in 12-bit densities that can't go negative. Each slab is reconstructed by itself. |
| Unroll | sheet, page | This walks along the sheet in the middle slices, and tracks it up and down from there. |
| Read | ink, recognition | This subtracts the sheet from under the ink, places each line's cells where the letters A to Z fit best, and judges which signs each cell could be. |
| Report | transcript, picture, warning, place, edition, proposal | A cell keeps only its place and its candidates. The words, the edition and the verdicts are all worked out from those. |

## What's proved, in short
A proof covers every input, and a test only covers those that it tries. These are proved:
- The two passes work out exactly the sums that their weights define.
- The number of threads, and the order in which they finish, can't change the volume.
- A saved scan reads back as the same readings, and a newly saved one with any byte changed is refused.
- `--every` keeps exactly the angles that it should.
- Each warning, entry of an edition and verdict follows its rule, given the cells that were read.

**No proof is about following the sheet or recognizing a letter,** so none says that the words are the
ones that were written. That's only tested. So are the guarding of your files, the speed and the use of
memory, and that the page and the words are the same on any number of threads. The proofs also have
gaps, such as a loop that stands in for the real threads, and the next section gives them all.

## The proofs in detail
Three gaps are shared by all of the rules below.
- A proof is about calls that return, so none rules out a panic.
- Most are about one step of the command. That the command gives each step the right input, and uses
  its answer, is only tested, except where a rule says otherwise.
- How options are read, the wording and order of what's printed, and the exit codes are only tested.

**Projection** (projection.stet). At any angle, each ray gets exactly the sum of weight times density
over the voxels, so nothing that the fast pass skips would have counted. Only tested: that the pass's
folded copy of the slices has each voxel once, in its place, and nothing else, and that the
reconstruction starts each angle's sums from zero.

**Back-projection** (back_projection.stet). At one angle, a voxel has weight only for the ray on each
side of it. Each sum that the pass works out is exactly those weights times the corrections that are
stored for those rays. Only tested: that each stored correction is the one for its own ray and angle,
and that each voxel gets its own sum, once.

**Threads** (any_order.stet). However many threads reconstruct a scan, and in whatever order they
finish, the volume is the same. Each slab of 16 slices gets exactly the rounds that were asked for, on
its own readings. The proof is about `take_turns`, a loop that stands in for the threads. Only tested:
that the real threads make the same calls, and that the scan, the page and the words are the same on
any number of them.

**A saved scan** (scan_file.stet and loader.stet). A scan is written as exactly its readings and their
checksum, on any number of threads. That file reads back as the same readings, in whatever pieces it
arrives. So does a bare one, and the loader says which kind it was. The proof of reading in pieces is
about `feed_loader`, which stands in for the command's loop over a file. Only tested: that the command
makes the same calls, that the bare layout is what earlier versions really saved, that nothing else is
written to the file, that it has the readings that `demo` would use, that a saved file reads back from
a pipe too, and that a malformed one is refused.

**A damaged scan** (envelope.stet and loader.stet). A file or a pipe is accepted only if its checksum
is right, or it starts as a bare scan does. So a new scan with any one byte changed is refused, and one
that's cut short never passes for a bare scan. Only tested: that a cut scan is always refused, and so
is one with zeroed stretches or added bytes. Those last two could match the checksum, by a chance of
about 1 in 2^64.

**Every Nth angle** (sinograms.stet, thinning_proof.stet and main.stet). `--every N` keeps just the
first angle and every Nth after it, in order, with their readings unchanged. For a saved scan, that's
exactly what loading a scan of only those angles would give. The command reconstructs from those
readings, and its warning counts those angles. An N of 1 keeps the scan as it is. An N is refused just
when it doesn't divide the angles, and then no picture is saved, no words or warnings are printed, and
`demo` scans nothing. Only tested: that this refusal is quick, that the kept angles point in exactly the
smaller scan's directions (for every count and every N), and that `demo` gives what `read` does.

**The warnings** (warning.stet and main.stet). A reading gets each of the four warnings just when its
rule applies, and the command hands them over to be printed before any words. The one about doubtful
cells counts exactly the cells that were read, and those with several candidates. Only tested: that each
is then printed once, in order, with the right numbers, and again before an edition or verdicts, that
the command passes on whether the scan has a checksum, that the other three come before a message that
the sheet is lost, and that a refused command gives none.

**The edition** (transcript.stet and edition.stet). A cell is `?` just when it has several candidates.
A line shows each cell as it reads, and drops only the sure blanks at its end. Each `?` gets exactly one
entry, with its own candidates, and no other cell gets one. Only tested: which signs are candidates and
in what order, that the words and the edition have every line once and in order, and the numbers that
are printed for lines and entries.

**A verdict** (place.stet and proposal.stet). A proposal's signs take consecutive places in reading
order, and each place names the right cell, or none. The verdict is the first in the table that
applies, and names just the places that don't fit. It's `sure` just when the cells read as the proposal
does. It's never `best fit` or `possible` if a cell is sure of another sign.

**The simulation's shortcuts** (series.stet). The simulation estimates voxels and readings, and keeps a
safety margin when it rounds them. If an estimate's error is under half of that margin, and it isn't
too close to call, it rounds to the same whole number as the exact value. That the errors are so small
is only tested, since the prover can't follow `exp` or `sin`.

## What the compiler enforces
- No two threads write the same place.
- Only main can reach a clock, a file, a fresh random number or the count of cores.
- The reader's modules can't call the code that invents or scans a scroll.
- Judging a proposal can't change the cells, or keep anything for the next one.

## What's only tested
- Each pass equals a slow version that applies every weight one at a time, in the other direction.
  That covers the gaps in their proofs, at sizes up to 517, with views along the seams between tiles.
- The update rule, the tracking of the sheet and the matching of letters each equal a plain version.
- The estimated voxels and readings equal what the exact formulas give. Before they're rounded, they're
  within a hundredth of the margin, on samples out to the ends of their ranges. A test also works out
  Taylor's bound on each series' remainder, which holds between the samples but leaves out rounding.
- The scan, the volume, the page, the edition and the verdicts are the same bytes when they're
  scheduled for 1 to 7, 16, 63, 64 or 65 threads, on scrolls of up to 64 slabs or six tiles. The
  results for the default scroll and for some awkward ones are still those of the first version, and
  so are those of its scans. test/bare.scan is one that was saved before there were checksums.
- Words come back as written, a blank sheet gives none, and noise or fainter ink makes letters doubtful.
- A letter that's alone on its line is never ruled out, up to five columns from its place. slow/lone.sh
  checks every cell of 900 tall scrolls that have such letters, in about four minutes.
- A command that names one file for two things is refused and leaves the files as they were, under many
  spellings and links, and on a disk that ignores case. One with several faults is refused for the first
  of them, in the order that NOTES.md gives.
- The projection matrix is never stored: test/memory.sh gives each command too little room for it.
  That takes GNU time, and is reported as skipped without it.
- The size, the slices and the angles each work at their limit of 1,024. slow/widest.sh reads the
  widest scroll, in about 20 s. All three at once were only run by hand, and six rounds took 9 GB and
  22 minutes of processor time.

Run the scripts with `stet test --thorough --scripts`. Without `--thorough` they get a development
build, which does vector code a lane at a time, and may be too slow for them.

## What's checked as it runs
- Indexes and overflow, wherever the compiler hasn't ruled them out.
- Each part of a scan that's being saved has a size that the decoder allows for. The proof that it
  reads back rests on that check, since std/bytes doesn't claim how long its encodings are.
- A page covers the whole sheet, and no part of it twice, within the limit that "How far to trust a
  reading" gives.
