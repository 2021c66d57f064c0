# Reviews

## 2027-01-07, at 3434e4d
**No bug was found.**

### What was tried
- **Words.** About 5,300 scrolls with random text at the default photons, each compared with its
  edition cell by cell. They went up to 1,024 across, slices or angles, down to just the angles and
  rounds that give no warning, and up to 300 rounds. Many were full, and some had overlong words or
  one letter throughout. No sure sign was wrong, and 400 blank sheets gave no words. About 3,400 noisy
  scans gave no panic, but see the first question below.
- **`--every`.** On 200 random scans, `read`, `demo` and a piped `read` agreed, on 1 to 4 threads. So
  did a file of only those angles that another program cut out, and the saved scan was unchanged.
- **Repeating a result.** Two scrolls gave the same output under valgrind, which has no AVX-512.
- **Files.** 600 scans with a byte changed or cut short were refused. One that was being rewritten or
  replaced was read as one whole version, or refused. Killing a save left the earlier scan whole. No
  link or standard stream let a picture replace the scan. 600 damaged or handmade old scans gave no panic.
- **Options.** Odd and extreme values of `--every`, `--try`, `--text`, `--photons` and `--seed`, pipes
  and a full disk.

### For the owner to decide
README.md or NOTES.md allows each of these, but they could hurt a user.

1. **Should a noisy reading have a warning?** It can call a wrong letter `sure`, and rule out the
   written one. The sixth letter here is L:

       $ scroll demo --size 64 --slices 30 --angles 192 --every 6 --photons 12000 --seed 1321 \
           --text Herculaneum --try 1.1.6=U --try 1.1.6=L
       text: H????U?N??M ? ????
       …
       try 1.1.6=U: sure
       try 1.1.6=L: doesn't fit at 1.1.6

   There's no warning, since 32 angles are just enough. With all 192, that cell is `?`. Of 1,500 seeds
   of this command, 2 gave a wrong sure sign, and 14 did with `--rounds 5`. Among scrolls of 64 to 200
   across, at 3,000 or 8,000 photons and with 5 or 15 rounds, 20 of 594 did, and 18 of those had 5
   rounds. Each such reading had many `?`, but nothing tells a scholar to doubt its other letters.
2. **Should `demo` refuse a bad `--every` before it scans?**
   `demo --size 1024 --slices 1024 --angles 1024 --every 3` took 57 s and 8.5 GB to say that 3
   doesn't divide 1,024.
3. **Should a refused command leave a new file?** If `n` doesn't exist, `read a.scan --volume n --page ./n`
   exits with 2, but leaves the volume in `n`, where it could be taken for the page.
4. **Is a warning enough for an old scan?** Of 1,000 with one bit flipped, 947 were read, with the
   warning that every old scan gets. Of those, 82 gained a `?`, and no other had its words changed.
