# Reviews

## 2027-01-07, at 03b172e
**One bug was found.** This review looked where the one below didn't.

### Bug: a clean scan of a tall scroll loses a letter, or gives another as sure
The size, angles, photons and rounds are all the defaults here, and the text has 20 Ys:

    $ scroll demo --slices 200 --seed 76 --text "$(yes 'Y NEVERTHELESS' | head -n 20)" \
        --try 2.1.1=Y --try 2.1.1=_
    …
    try 2.1.1=Y: doesn't fit at 2.1.1
    try 2.1.1=_: sure

**The right answer** is the text as it was written, or at worst a `?` that has Y as a candidate. Rule 4
of NOTES.md says that an ordinary scan gives back the words, and that a doubtful letter is marked.

**What it did.** The words have only 18 Ys, and `--edition` leaves out line 2.1. There's no `?` and no
warning, and the exit code is 0. The same command goes wrong with other letters in place of Y:

| Written | `--seed` | Sure sign at 2.1.1 | Seeds from 1 to 300 with a wrong sure sign |
|-|-|-|-|
| Y | 76 | `_` | 28 |
| I | 50 | J | 31 |
| L | 10 | I | 21 |

README.md says that a reading isn't guaranteed, but this isn't noise, or too few angles or rounds. All
three are still wrong with `--photons 1000000000000 --angles 512 --rounds 50`.

- It was seen from 120 to 400 slices, and from 67 to 256 across. It wasn't seen at 48 or 96 slices.
- It's mostly a letter that's alone on its line, or the last before a run of blanks. The last cell of a
  full sheet can go wrong too. Here, 3.2.13 is a sure I:
  `demo --size 77 --slices 200 --seed 575 --text "$(printf 'J%.0s' $(seq 390))" --edition`
- It's rare in running prose. 1,500 scrolls of English, of 160 to 260 slices, had no wrong sure sign.

### What else was tried
- **All three limits at once.** A 5.4 GB scan of 125,000 cells of text was read with `--every 2 --rounds 5`,
  from a file and from a pipe. The two agreed, no sure sign was wrong, and the fingerprints were those of
  the saved pictures. A flipped bit beyond 4 GiB was refused.
- **Extremes.** Nine scrolls that were both wide and tall, up to 3,000 rounds, scans with almost no
  noise, and 150 sheets whose last column only just fits. 60,000 small scrolls with barely enough angles
  never lost the sheet, and two had a wrong sure sign (see the first question below).
- **Earlier versions, rebuilt.** 300 scans that 43e108b or 08df66c saved give just the output that they
  gave there. Of 300 from two versions before the fixes 7493862 and 1498d59, 298 give the same volume and
  page, though 77 give other words. The other two are now refused, as their layers can't be told apart.
- **Verdicts.** On 200 scrolls, every sign was tried at every place, on the sheet and off it, and so were
  40,000 longer proposals. All agreed with the edition, the words and the table in README.md.
- **Files.** Two scans in one file, `scan` piped into `read`, odd names, hard links, closed or full
  standard streams, and a save that's interrupted.

### For the owner to decide
The four questions of the review below are still open.

1. **Is the hazard of noise wider than README.md says?** It speaks of readings with many `?`, at 3,000 or
   8,000 photons. But this one has no `?` and no warning, and its L is a sure U:
   `demo --size 66 --slices 43 --angles 36 --rounds 5 --photons 50000 --seed 47804835317501817 --text QHGSUAVLHJCXD`.
   At 30,000 photons, with the default rounds and the advised angles, 7 of 340,000 cells that were mostly
   L did the same. And a tall blank sheet gets a sure letter far more often than a small one's 1 in 6,000:
   `demo --slices 1024 --photons 8000 --text ""` did for 5 of the first 120 seeds, such as 22.
2. **Should a lost sheet leave an earlier page in place?** `demo --angles 3 --volume v --page p` replaces
   `v` and exits with 1, but an older `p` stays beside it, and could be taken for this scan's page.
3. **Should a picture be refused where standard output goes?** `read a.scan --page out > out` leaves only
   the picture in `out`. The words are lost, with no message.

## 2027-01-07, at 3434e4d
**No bug was found.**

### What was tried
- **Words.** About 5,300 scrolls with random text at the default photons, each compared with its
  edition cell by cell. They went up to 1,024 across, slices or angles, down to just the angles and
  rounds that give no warning, and up to 300 rounds. Many were full, and some had overlong words or
  one letter throughout. No sure sign was wrong, and 400 blank sheets gave no words. About 3,400 noisy
  scans gave no panic, but see the first question below.
- **`--every`.** On 200 random scans, `read`, `demo` and a piped `read` agreed, on 1 to 4 threads. So
  did a file of only those angles that another program cut out, and the saved scan was unchanged.
- **Repeating a result.** Two scrolls gave the same output under valgrind, which has no AVX-512.
- **Files.** 600 scans with a byte changed or cut short were refused. One that was being rewritten or
  replaced was read as one whole version, or refused. Killing a save left the earlier scan whole. No
  link or standard stream let a picture replace the scan. 600 damaged or handmade old scans gave no panic.
- **Options.** Odd and extreme values of `--every`, `--try`, `--text`, `--photons` and `--seed`, pipes
  and a full disk.

### For the owner to decide
README.md or NOTES.md allows each of these, but they could hurt a user.

1. **Should a noisy reading have a warning?** It can call a wrong letter `sure`, and rule out the
   written one. The sixth letter here is L:

       $ scroll demo --size 64 --slices 30 --angles 192 --every 6 --photons 12000 --seed 1321 \
           --text Herculaneum --try 1.1.6=U --try 1.1.6=L
       text: H????U?N??M ? ????
       …
       try 1.1.6=U: sure
       try 1.1.6=L: doesn't fit at 1.1.6

   There's no warning, since 32 angles are just enough. With all 192, that cell is `?`. Of 1,500 seeds
   of this command, 2 gave a wrong sure sign, and 14 did with `--rounds 5`. Among scrolls of 64 to 200
   across, at 3,000 or 8,000 photons and with 5 or 15 rounds, 20 of 594 did, and 18 of those had 5
   rounds. Each such reading had many `?`, but nothing tells a scholar to doubt its other letters.
2. **Should `demo` refuse a bad `--every` before it scans?**
   `demo --size 1024 --slices 1024 --angles 1024 --every 3` took 57 s and 8.5 GB to say that 3
   doesn't divide 1,024.
3. **Should a refused command leave a new file?** If `n` doesn't exist, `read a.scan --volume n --page ./n`
   exits with 2, but leaves the volume in `n`, where it could be taken for the page.
4. **Is a warning enough for an old scan?** Of 1,000 with one bit flipped, 947 were read, with the
   warning that every old scan gets. Of those, 82 gained a `?`, and no other had its words changed.
