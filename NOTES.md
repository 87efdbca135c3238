# Notes

## Rules that must always hold
1. Every tally is what I get by counting the bees on the printed ballots. Every bee votes in every
   pairing, and no vote is tied, even with an even number of bees.
2. The key's bracket uses each site once and makes the named site win. No other bracket does, apart
   from swaps that leave the same contests.
3. The named site never has the most first choices, even jointly.
4. A key belongs to its sheet. In a class set, each pupil's sheet, key and marking row are of one
   puzzle, the one that its number makes alone.
5. Neither a sheet nor a class's file of sheets gives an answer away.
6. What's at the foot of a page gives the same puzzle in every release, so that a teacher can make
   the key for a sheet that was printed earlier. That's the number, the sites, the groups, and the
   bees if `--bees` was given.
7. With `--bees N`, the groups printed on each sheet add up to exactly N, whatever a list's length.
8. A classmate's right answer never wins on my sheet, unless we're at least B places apart in the
   list. B is how many brackets that size has.
9. A pupil keeps their puzzle. Adding names to the end of the list changes nobody else's, and no run
   removes a pupil from a saved set or changes their puzzle there.
10. A set's three files never disagree about who has which puzzle, even after a failed save or two
    runs at once. A file may be missing, or lack the last pupils, until a run succeeds.
11. In the measured font, DejaVu Sans, every allowed name is printed whole and clear of other words.

## Other rules
These are the ones that neither SPEC.md nor README.md gives.

### Pages
- The bracket is as even as it can be, so with 5, 6 or 7 sites some seats skip the first round. A
  round is one row of the printed bracket, so with 5 sites the first round has just one vote.
- The sheet's grid has one pairing filled in as an example, which is always the Attic and the Barrel.
- A pupil's name has a line to itself above the page's title.
- In a written answer, the side with more sites goes first, or if they have as many, the side with
  the alphabetically earliest site.

### Class lists
- Before anything else, every U+FEFF and U+200B is dropped, and each character of Unicode's category
  Zs becomes a space. Lines then end with LF or CR LF. Each run of spaces and tabs becomes one space,
  and the ends are trimmed.
- If a trimmed line is a pair of double quotes around text whose own quotes are all doubled, the name
  is that text, with each doubled quote made single and its spaces tidied. It's skipped if that's
  empty. Any other line keeps its quotes.
- Names are judged once they're tidied and unquoted. They're measured and compared in Unicode code
  points, so the two ways to store "Zoë" are two names. A control character is one of category Cc.
- Only a run's first problem is reported, in this order: a wrong option, a bad or repeated name, a
  wrong number of names, and a file that's in the way. A name is given as `line N`, counting every
  line.

### Class sets
- A pupil's answer only has to differ, apart from swaps, from those of the previous B − 1 pupils.
  After the largest number comes 0.
- The sheets, keys and marking page are checked in that order, and a refusal names the first that's
  in the way. They're saved in that order too. A failed save leaves those already saved.
- A folder, a link, an empty or cut-off file, and a renamed file of another kind, seed or size are all
  in the way. A file that can't be read also exits 1 and saves nothing.
- A name in a set from an earlier release is tidied by today's rules before it's compared, so
  `"Smith, Ada"` is the pupil `Smith, Ada`. A pupil whose name is then empty, as `""` is, matches
  nobody. That set is refused, even for its own list, until it's deleted.
- A class run locks the folder to take its turn. It waits for as long as that takes, and exits 1 if
  the folder can't be locked.
