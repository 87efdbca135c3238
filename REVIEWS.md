# Reviews

## 2027-01-08, at 6f4fd67 (after `--bees`)

**No bug found.**

### What I tried
- **Puzzles.** 150 classes of 40, at all 25 sizes: without `--bees`, with the two lowest and two
  highest totals, and with an even one between. Some seeds ran past the largest number to 0. A solver
  of my own read all 6,000 sheets, and checked the totals, ties, first choices, the one answer, the
  keys' tallies, the marking rows, the feet and the rule on copying. Each class's last puzzle was made
  again from its foot. The slowest class took 7 seconds.
- **Earlier releases.** Without `--bees`, a puzzle and a class at each size are byte for byte as at
  c330fc0, and the puzzle's ballots are as at 94f9b39.
- **Lists.** Byte order marks, each kind of line end, UTF-16, Latin-1, a file cut short, CSV, markup,
  right-to-left and very wide names, repeats, 41 names, 41 characters, two million names, a link, a
  pipe and the program's own output.
- **Options and saving.** Numbers out of range, odd folder names, links, a folder in a file's way, a
  save that fails partway, and two runs at once.
- **Pages.** I looked at sheets, keys and a full marking page in Chromium. The largest class set
  printed on 40, 40 and 1 sheets.

### For the owner to decide
Each follows the rules as they're written, but could hurt a teacher. The likeliest harm is first.
1. **Taking a pupil off the list changes the later pupils' puzzles, and replaces the old keys without
   a word.** With `--seed 7` and Ada, Ben and Cy, Cy has puzzle 9. Take Ben off and run it again, and
   the keys and marking page give Cy puzzle 8, though his printed sheet is 9. A second class with the
   same seed and folder replaces the first's files too. Should it warn when it replaces another
   list's set?
2. **A folder can hold parts of two sets.** If that second run can't save its keys, it exits 1, and
   leaves new sheets (Cy has 8) beside old keys and an old marking page (Cy has 9). Running both
   lists at once also left a mixture, in 3 of 100 tries. Should the three be replaced together?
3. **A list saved as CSV keeps its quotes and commas.** A spreadsheet saves the cell `Smith, Ada` as
   `"Smith, Ada"`, which is printed with the quotes. A line with just `""` becomes a pupil. README.md
   says that a list is "as a spreadsheet saves it". Should it read CSV?
4. **Invisible characters count.** A line with only a no-break space becomes a pupil with a blank
   name. `Ada` is accepted twice if the second has a no-break space after it, or a byte order mark
   before it, as when two lists are joined. So are the two ways to store "Zoë", which is settled.
5. **A long name can be too small to read on the marking page.** Forty of `李` print at about 4 points.
