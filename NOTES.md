# Notes

## Open questions
- SPEC.md asks for one command. Is a scan meant to be kept? We assume so, since a scholar can only
  repeat a reconstruction from the same scan. So the command can also save a scan and read one.

## Rules that must always hold
1. The same scan gives me the same volume and the same page, bit for bit, on every run and with any
   number of threads.
2. Each fast pass gives exactly what I'd get by applying its weights one at a time.
3. The letters come from the scan alone. The reader is never told the text or how the scroll is
   rolled.
4. From an ordinary scan I get back the words that were written. A letter that's too faint to be
   sure of is marked as doubtful, and a blank sheet isn't given words.
5. A scroll of a few dozen slices, about a hundred voxels across and seen from a hundred angles,
   takes seconds, and the projection matrix is never stored.
