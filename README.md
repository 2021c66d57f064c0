# Reading a charred scroll

This command invents a rolled, burnt scroll, simulates a noisy X-ray scan of it, reconstructs the
volume from that scan, and unrolls the sheet into letters. The result is the same, bit for bit, on
any number of threads.

    $ stet build -o tmp/scroll
    $ tmp/scroll demo --text "Live unnoticed"
    █      ▀█▀  █   █ █▀▀▀▀
    █       █   ▀▄ ▄▀ █▄▄▄
    ▄       █    ▀▄▀  █
    ▀▀▀▀▀  ▀▀▀    ▀   ▀▀▀▀▀
    █   █ █▄  █ █▄  █ ▄▀▀▀▄ █▀█▀█  ▀█▀  ▄▀▀▀▀ █▀▀▀▀ █▀▀▄
    █   █ ██▄ █ █▀▄ █ █   █   █     █   █     █▄▄▄  █   ▀
    █   █ █  ██▄█  ██ █   █   █     █   █     █     █  ▄▀
    ▀▀▀▀▀ ▀   ▀ ▀   ▀  ▀▀▀    ▀    ▀▀▀   ▀▀▀▀ ▀▀▀▀▀ ▀▀▀

    text: LIVE UNNOTICED
    volume: dff492a49cae8f9ddddb6f8e953c172fd87a245cc40e22d94d1bc14ff0f90f52
    page: 8808ce302443ddfcd7736520eaa941147a92a75549d89e78f3fed9c338a65cf0

The picture is the ink as the scan shows it, a column of writing at a time. `text` is what it reads
as, with `?` for a cell that's too faint to be sure of. The last two lines are the SHA-256 of the
volume and of the page, as `--volume` and `--page` would save them.

    tmp/scroll                              # 48 slices, 128 voxels across, from 100 angles
    tmp/scroll demo --photons 15000         # a noisier scan, with doubtful letters
    tmp/scroll scan tmp/a.scan --seed 7     # save a scan, and nothing about the scroll
    tmp/scroll read tmp/a.scan --threads 1 --volume tmp/slices.pgm --page tmp/page.pgm
    tmp/scroll demo --help

The default scroll takes about 0.3 s on four cores or 0.8 s on one, in 13 MB. A wider one needs more
angles, about three for every four voxels across, and a much wider one needs more photons too. The
exit code is 1 if the sheet can't be followed, and 2 for a bad option or file.

## How it works
| Step | In src/ | |
|-|-|-|
| Invent and scan | scroll, scanner | A bent, blotchy spiral, with ink that's 12% denser. The noise is that of counting photons. |
| The two passes | geometry, passes | A parallel beam, with Joseph's weights as integers. Each weight is worked out when it's needed, and applied to 16 slices at a time. |
| Reconstruct | reconstruction | Projects and corrects four angles at a time, in 12-bit densities that can't go negative. |
| Unroll | sheet, page | Walks along the sheet in the middle slices, and tracks it up and down from there. |
| Read | ink, transcript, picture | Subtracts the bare sheet, and matches the letters A to Z. |

The reader knows the alphabet, the size and spacing of the letters, and roughly how thick a sheet and
how dense its ink is. The scan is simulated with the same weights that reconstruct it, so it's kinder
than a real one.

## What's proved
- A saved scan reads back as exactly the same scan.
- In one view, a voxel has no weight except for the two rays on either side of it, and a ray has none
  except for two neighboring voxels in each row, or in each column if it crosses those more steeply.
  That the passes pick those two is only tested.

## What the compiler enforces
- No two threads write the same place.
- Only main can reach a clock, a file, a fresh random number or the count of cores.
- The reader's modules can't call the code that invents or scans a scroll.

## What's only tested
- Each pass equals a slow version that applies every weight one at a time, in the other direction.
- The scan, the volume and the page are the same bytes with `--threads` 1, 2, 3 and 64, and the
  default scroll's fingerprints never change.
- Words come back as written, and a blank sheet gives none. With more noise, letters become `?` and
  not other letters. That's a statistical judgment, tried on fixed seeds, and not a guarantee.
- The size, the slices and the angles each work at their limit of 1,024. All three at once haven't
  been tried. slow/widest.sh reads the widest scroll, in about a minute.

Indexes and overflow are checked as the program runs, wherever the compiler hasn't ruled them out.
So is the rule that a page covers the whole sheet, which is judged in the middle slices.
