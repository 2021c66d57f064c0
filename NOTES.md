# Notes

## Open question
- Should a line that's blank for hundreds of columns take its places from the other lines? At about
  1,024 across, the sheet's measured length drifts by over half a cell, so a letter after such a run
  is cited one cell late. One that's exactly between two cells could be `?` or, rarely, lost, against
  rule 4. It takes a text of little but 13-letter words. Mending it would move places in readings whose
  words are right, so it's left as it was.

## Rules that must always hold
1. The same scan gives me the same volume and the same page, bit for bit, on every run and with any
   number of threads.
2. Each fast pass gives exactly what I'd get by applying its weights one at a time.
3. The letters come from the scan alone. The reader is never told the text or how the scroll is
   rolled.
4. From an ordinary scan I get back the words that were written. From a clean one, short or tall, each
   letter reads as written or is marked as doubtful. A letter that's too faint to be sure of is marked
   as doubtful, and a blank sheet isn't given words.
5. A scroll of a few dozen slices, about a hundred voxels across and seen from a hundred angles,
   takes seconds, and the projection matrix is never stored.
6. A newly saved scan with any one byte changed, or cut short anywhere, is refused. It never passes
   for an old scan.
7. Every scan that I saved before still gives the same volume, page and words. The one exception is
   a cell of a clean scan that lost its letter or gave another, which is corrected.
8. A reading from too few angles or rounds always comes with its warning. With `--every`, it's the
   angles that were used that count.
9. The words, the edition and the verdicts never disagree. A cell is `?` just when it has several
   candidates, and then it has exactly one entry.
10. What I propose never changes what's read, or another proposal's verdict.
11. The same scan, rounds and `--every` give the same edition and verdicts, on any number of threads.
12. Reading every Nth angle gives exactly the volume, page and words of a scan that has only those
    angles.
13. A command that's refused because two of its files are one creates and replaces nothing.
14. A reading gets the warning of too many doubtful cells just when more than a tenth of its cells
    are `?`.

## Other rules
- A text has only the letters A to Z and white space. It's written in capitals, with single spaces.
  One that has anything else, or doesn't fit, is refused. The default text is cut to fit instead.
- Writing starts at the sheet's outer end, in columns of 12 letters. A longer word runs on. A column
  has one line at 30 slices, and another for every 18 more.
- A scroll is at least 64 voxels across and 30 slices high, since a smaller one has no room for a
  line. The limit of 1,024 across keeps a ray's sum in 32 bits, and slices and angles share it.
- If the sheet can't be followed from end to end, covering each part just once, no page or words are
  given, but `--volume` is still saved.
- Warnings come once the volume is reconstructed and any `--volume` is saved. A command that fails
  before then gives none. The one about doubtful cells comes once any `--page` is saved too.
- A text that can't be written, or damage even to an angle that's left out, is refused before an N
  that doesn't divide the angles. `demo` refuses such an N, or a clash of files, before it scans.
- A cell's candidates are the sign that fits best at the ink's usual strength, and each that's within
  a margin of it. If that best is a letter, so is each sign that's within the margin of the best fit
  at whatever strength suits it. If it's a blank, so is each letter with over about a third of the
  usual ink. They go by their fit at the usual strength, and ties go `_`, then A to Z.
- A cell that has ruled out a letter moves onto it, and reads as it, if that letter is sure, clean and
  fits clearly better within half a cell. The picture then shows the cell where it moved to. No other
  cell changes. What's clean is judged by that letter's own ink, so rarely a noisier scan's cell is
  corrected too.
- An edition drops the sure blanks at a line's end, and leaves out a line with nothing else. The other
  lines keep their numbers.
- A place's numbers are 1 to 9999, in digits with no leading zero, and its cell is at most 13. Any
  other form of `--try`, even one with no value, is refused before anything is read or saved.
- A proposal only runs on from cell 13, so one that passes the end of a shorter line is off the sheet.
- Lines that are certainly blank are left out of the printed picture, but not out of `--page`.
- `--volume` and `--page` replace existing files, but never the scan or each other. A command that
  would is refused, however the names are spelled or linked. If only the saved volume can show that
  two new names are one, as on a disk that ignores case, it's removed again.
- Nor do they replace the file that standard output goes to, and a hard link counts as that file.
- The scan and the pictures can also be saved to a pipe, or to standard output by a name such as
  /dev/stdout. A symbolic link to standard output's file is such a name, so the words follow the
  picture there.
- A file is taken for an old scan only if it starts with the nine bytes that all of those do. An
  old scan that's cut short or malformed is refused, but an altered reading in it is taken as
  measured.
