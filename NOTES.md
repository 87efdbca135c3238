# Notes

## Open questions
- An earlier release made a pupil of a line such as `""`. Should its list be allowed to replace that
  set, if those pupils came last? For now it's refused, since their sheets may have been handed out.

## Rules that must always hold
1. Every tally is what I get by counting the bees on the printed ballots.
2. Every bee votes in every pairing, and no vote is tied, even with an even number of bees.
3. The key's bracket uses each site once, and it makes the named site win.
4. No other bracket makes the named site win, apart from swaps that leave the same contests.
5. The named site never has the most first choices, even jointly.
6. The key belongs to its sheet, and the sheet doesn't give the answer away.
7. What's at the foot of a page gives the same puzzle in every release, so that a teacher can make
   the key for a sheet that was printed earlier. That's the number, the sites, the groups, and the
   bees if `--bees` was given.
8. A classmate's right answer never wins on my sheet, unless we're at least B places apart in the
   list. B is how many brackets that size has.
9. Each pupil's sheet, key and marking row are of one puzzle, the one that its number makes alone,
   and the sheets' file holds no answer.
10. Adding names to the end of the list changes nobody else's puzzle.
11. With `--bees N`, the groups printed on each sheet add up to exactly N, whatever a list's length.
12. No run removes a pupil from a saved set, or changes their puzzle there.
13. A set's three files never disagree about who has which puzzle, even after a failed save or two
    runs at once. A file may be missing, or lack the last pupils, until a run succeeds.
14. In the measured font, DejaVu Sans, every allowed name is printed whole and clear of other words.

## Other rules
- "Only one bracket" is about the shape that the sheet prints. Another shape may also let the named
  site win.
- A swap exchanges the two sides of a vote, each with all that feeds it.
- "Unpopular" is about first choices alone.
- The bracket is as even as it can be. With 5, 6 or 7 sites, some seats skip the first round.
- A round is one row of the printed bracket, so with 5 sites the first round has just one vote.
- Groups have 3 to 15 bees. No two have the same size or the same ranking. Without `--bees`, the
  total is odd.
- `--bees` takes every total that so many groups can have, odd or even, with any number of sites. Any
  other whole number, however large, exits 2 with the range for that many groups, before a list is
  read or anything is saved.
- With `--bees`, each file's name has `SITESxGROUPSxBEES`, and each foot ends with ` · N bees`. The
  puzzle needn't be the one that its number makes without `--bees`, even if that one has N bees.
- One site, the favorite, has more first choices than any other, and it wins at least one bracket.
- No site has fewer first choices than the named one, which also loses head to head to the favorite.
- The sheet's grid has one pairing filled in as an example, which is always the Attic and the Barrel.
- Making a puzzle again replaces its two files. If the key can't be saved, the sheet stays.
- A class list is UTF-8. Before anything else, every U+FEFF and U+200B is dropped, and each character
  of Unicode's category Zs becomes a space.
- Its lines end with LF or CR LF. Each run of spaces and tabs becomes one space, the ends are trimmed,
  and empty lines are skipped.
- If a trimmed line is a pair of double quotes around text whose own quotes are all doubled, the name
  is that text, with each doubled quote made single and its spaces tidied. It's skipped if that's
  empty. Any other line keeps its quotes, and a comma never splits a line.
- A list has 1 to 40 names of at most 40 characters, with no control characters and no two exactly
  alike, judged once they're tidied and unquoted. Any other list exits 2, one that can't be read exits
  1, and neither saves anything.
- A character is a Unicode code point, and names are compared by them, so the two ways to store "Zoë"
  are two names. A control character is one of Unicode's category Cc.
- Only a list's first problem is reported. A bad or repeated name is given as `line N`, counting
  every line, and comes before a wrong number of names.
- The first pupil gets the number `--seed`. Each later one gets the next number up whose answer is
  none of the previous B − 1 pupils' answers, apart from swaps. After the largest number comes 0.
- With more than B pupils the set is still made, with a warning that answers repeat.
- A set's file is only replaced if the new list begins with all of its pupils, in order. If any of the
  three holds other pupils, or anything else has its name, the run exits 1 and saves nothing. It names
  the first such file. A bad list is reported before that.
- "Anything else" includes a folder, a link, an empty or cut-off file, and a file of another kind,
  seed or size that was renamed. A file that can't be read also exits 1 and saves nothing.
- A name in a set from an earlier release is tidied by today's rules before it's compared, so
  `"Smith, Ada"` is the pupil `Smith, Ada`. A pupil whose name is then empty matches nobody, so that
  set has to be deleted before it's made again.
- A class set's sheets, keys and marking page are saved in that order. A failed save exits 1 and
  leaves those already saved. Nothing is printed until all three are saved.
- Class runs take turns to save in a folder, by locking it. A run waits for as long as that takes, and
  exits 1 if the folder can't be locked.
- A pupil's name has a line to itself above the page's title. A name that might be too wide or too
  tall, there or on the marking page, is printed smaller, even if it's then too small to read.
- An answer is written with initials, and each vote in parentheses. The side with more sites goes
  first, or if they have as many, the side with the alphabetically earliest site.
