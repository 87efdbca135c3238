# Reviews

## 2027-01-08, at 6f4fd67 (after `--bees`)

**No bug found.**

### What I tried
- **Puzzles.** 150 classes of 40, at all 25 sizes: without `--bees`, with the two lowest and two
  highest totals, and with an even one between. Some seeds ran past the largest number to 0. A solver
  of my own read all 6,000 sheets, and checked the totals, ties, first choices, the one answer, the
  keys' tallies, the marking rows, the feet and the rule on copying. Each class's last puzzle was made
  again from its foot. The slowest class took 7 seconds.
- **Earlier releases.** Without `--bees`, a puzzle and a class at each size are byte for byte as at
  c330fc0, and the puzzle's ballots are as at 94f9b39.
- **Lists.** Byte order marks, each kind of line end, UTF-16, Latin-1, a file cut short, CSV, markup,
  right-to-left and very wide names, repeats, 41 names, 41 characters, two million names, a link, a
  pipe and the program's own output.
- **Options and saving.** Numbers out of range, odd folder names, links, a folder in a file's way, a
  save that fails partway, and two runs at once.
- **Pages.** I looked at sheets, keys and a full marking page in Chromium. The largest class set
  printed on 40, 40 and 1 sheets.

### For the owner to decide
Each follows the rules as they're written, but could hurt a teacher. The likeliest harm is first.
1. **Taking a pupil off the list changes the later pupils' puzzles, and replaces the old keys without
   a word.** With `--seed 7` and Ada, Ben and Cy, Cy has puzzle 9. Take Ben off and run it again, and
   the keys and marking page give Cy puzzle 8, though his printed sheet is 9. A second class with the
   same seed and folder replaces the first's files too. Should it warn when it replaces another
   list's set?
2. **A folder can hold parts of two sets.** If that second run can't save its keys, it exits 1, and
   leaves new sheets (Cy has 8) beside old keys and an old marking page (Cy has 9). Running both
   lists at once also left a mixture, in 3 of 100 tries. Should the three be replaced together?
3. **A list saved as CSV keeps its quotes and commas.** A spreadsheet saves the cell `Smith, Ada` as
   `"Smith, Ada"`, which is printed with the quotes. A line with just `""` becomes a pupil. README.md
   says that a list is "as a spreadsheet saves it". Should it read CSV?
4. **Invisible characters count.** A line with only a no-break space becomes a pupil with a blank
   name. `Ada` is accepted twice if the second has a no-break space after it, or a byte order mark
   before it, as when two lists are joined. So are the two ways to store "Zoë", which is settled.
5. **A long name can be too small to read on the marking page.** Forty of `李` print at about 4 points.

## 2027-01-08, at ede5e43 (a second review of the same code)

**One minor bug,** which only made-up names showed. I found no wrong puzzle and no lost data.

### Bug: an allowed name can be cut off, or run into its puzzle number
- **Input.** Make this set, and open its three files in Chromium. The letters are U+1671 and U+01A0.

      python3 -c "print('ᙱ' * 26); print('ᙱ' * 25); print('Ơ' * 40)" > list.txt
      rig-the-vote --class list.txt --seed 7

- **Right answer.** Each name is whole, and clear of other words. NOTES.md says that a name that
  might not fit "is printed smaller, and is never cut short". README.md warns of fonts with much
  wider letters, but this happens in DejaVu Sans, the font that it says is measured.
- **What it did.** The first name loses most of its last letter off the right edge of its sheet and
  its key. On the marking page, the other two run into their puzzle numbers, by about 3 and 2 mm.
  Long, lifelike names in Inuktitut syllabics and in Vietnamese capitals had room to spare.

### What I tried
- **Names.** Forty of each of 2,644 characters, measured in Chromium. Also 45 odd names, followed
  into all three files, a pipe and a terminal: entities, joiners, direction marks, formulas, a pile
  of accents, and characters that XML forbids.
- **Patterns across puzzles.** 14,000 sheets, in 350 classes at 14 settings. I replayed each answer,
  and looked for repeated ballots, guessable answers and well-liked named sites.
- **Making it again.** Lists grown a name at a time from 1 to 40, at three sizes, kept every earlier
  sheet and warned at the right length. 200 puzzles with random numbers were remade from their feet.
  `stet build` and `stet release` gave the same files at every size, with and without `--bees`.
- **Interruptions.** 150 runs sent a signal at a random time, and a save over a limit on file size,
  left the old files whole. The next run cleared away the hidden, unfinished ones. A full or closed
  standard output is reported, with exit 101.
- **Options and paper.** Repeated and misspelled options, other ways to write a number, and an empty
  environment. A page takes one sheet of A4, Letter, Legal or A5, and two of A4 in landscape. Keys
  are legible in gray.

### For the owner to decide
These follow the written rules, and are numbered on from the first review's.

6. **Nearby seeds give nearly the same class set.** With 40 names, `--seed 7` and `--seed 8` share 39
   puzzles, each moved one place up the list. A teacher who uses 8 for a retest gives all but the
   last pupil a puzzle that a classmate has had marked. Should README.md say to leave the seed out,
   or to pick one far away?
7. **Pupils can get the very same puzzle under different numbers.** With `--sites 4 --groups 3 --bees
   12`, puzzles 300001 and 300037 differ only in the groups' order. Such a pair was in all 25 classes
   of 40 at that setting, and in 16 of 25 with 24 bees. I saw none with 5 or more sites. The warning
   says only that answers repeat.
8. **At the default size, the named site always skips the first round.** No ballots for 6 sites can
   have a single answer of another kind: I tried all 32,768 ways that the pairings can go. A pupil
   who notices has 30 brackets to try, and not 90. With 5 sites, it was in the right-hand pair on all
   2,000 sheets. Should teachers be told?
9. **The named site can have the best average rank with more than 4 sites,** though README.md warns
   only of 4. It did on 32 of 1,000 sheets with 5 sites, and on 1 of 1,000 at the default size
   (`--seed 419712`).
10. **A spreadsheet's heading row becomes a pupil,** and takes the first puzzle. Deleting it and
    running again then changes the others' puzzles, as in 1.
