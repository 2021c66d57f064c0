# Notes

## Rules that must always hold
1. The same scan, rounds and `--every` give me the same volume, page, words, edition and verdicts, bit
   for bit, on every run and with any number of threads.
2. Each fast pass gives exactly what I'd get by applying its weights one at a time.
3. The letters come from the scan alone. The reader is never told the text or how the scroll is
   rolled.
4. From an ordinary scan I get back the words that were written. From a clean one, short or tall, each
   letter reads as written or is marked as doubtful. A letter that's too faint to be sure of is marked
   as doubtful, and a blank sheet isn't given words. README.md gives the limits, under "How far to
   trust a reading".
5. A scroll of a few dozen slices, about a hundred voxels across and seen from a hundred angles,
   takes seconds, and the projection matrix is never stored.
6. A newly saved scan with any one byte changed, or cut short anywhere, is refused. It never passes
   for a bare scan, which is one that an earlier version saved without a checksum.
7. A scan that an earlier version saved gives the volume and page that it gave then, and the words too,
   except where a letter had been lost or misread.
8. A reading gets a warning just when its rule applies: too few angles used, too few rounds, no
   checksum, or more than a tenth of its cells `?`.
9. The words, the edition and the verdicts never disagree. A cell is `?` just when it has several
   candidates, and then it has exactly one entry.
10. What I propose never changes what's read, or another proposal's verdict.
11. Reading every Nth angle gives exactly the volume, page and words of a scan that has only those
    angles.
12. A picture never replaces the scan, the other picture or the file that the words go to, however the
    names are spelled or linked. A command that would is refused, and creates and replaces nothing.

## Other rules
- A text has only the letters A to Z and white space. It's written in capitals, with single spaces.
  One that has anything else, or doesn't fit, is refused. The default text is cut to fit instead.
- Writing starts at the sheet's outer end, in columns of 12 letters. A longer word runs on. A column
  has one line at 30 slices, and another for every 18 more.
- A scroll is at least 64 voxels across and 30 slices high, since a smaller one has no room for a
  line. The limit of 1,024 across keeps a ray's sum in 32 bits, and slices and angles share it.
- A command with several faults is refused for the first of these, and `demo` finds them before it
  scans: a malformed option; a picture that would replace the scan; a text that can't be written, or a
  scan that's missing or damaged, even in an angle that's left out; one existing file for both
  pictures; an `--every` that doesn't divide the angles; one new file for both pictures; a picture that
  would replace the words' file.
- Warnings come once the volume is reconstructed and any `--volume` is saved. A command that fails
  before then gives none. The one about doubtful cells comes once any `--page` is saved too.
- A cell's candidates are the sign that fits best at the ink's usual strength, and each that's within
  a margin of it. If that best is a letter, so is each sign that's within the margin of the best fit
  at whatever strength suits it. If it's a blank, so is each letter with over about a third of the
  usual ink. They go by their fit at the usual strength, and ties go `_`, then A to Z.
- A cell that has ruled out a letter moves onto it, and reads as it, if that letter is sure, clean and
  fits clearly better within half a cell. The picture then shows the cell where it moved to. What's
  clean is judged by that letter's own ink, so rarely a noisier scan's cell moves too.
- An edition drops the sure blanks at a line's end. A line keeps its number when others are left out.
- A place's numbers are 1 to 9999, in digits with no leading zero, and its cell is at most 13. Any
  other form of `--try`, even one with no value, is malformed.
- A proposal that passes the end of a line of under 13 cells is off the sheet.
- Lines that are certainly blank are left out of the printed picture, but not out of `--page`.
- A scan or a picture replaces an existing file, or goes down a pipe or a stream such as /dev/stdout. A
  symbolic link to the words' file counts as that stream, so the words follow the picture there, but a
  hard link counts as the file. If only the saved volume can show that two new names are one, as on a
  disk that ignores case, it's removed again.
- A file is taken for a bare scan only if it starts with the nine bytes that all of those do. A
  bare scan that's cut short or malformed is refused, but an altered reading in it is taken as
  measured.
