# Notes

## Open questions
- **Does "only one bracket" range over every shape of bracket?** We take it to mean the one shape
  that the sheet prints, since the reader fills in that bracket and doesn't draw another. A reader who
  does draw another shape can make the named site win in other ways, as in each of 1,000 puzzles
  that we tried. Ruling those out would need a different kind of puzzle.
- **Which swaps "leave the same contests"?** We count only the exchange of the two sides of a vote,
  each with all that feeds it. If a site could meet the same two rivals in either order, we count
  two brackets and don't print that puzzle. So the answer is unique on the looser reading too.
- **May the named site share the most first choices?** We say no. Some site always has more.
- **Is "unpopular" only about first choices?** We say yes. With 4 sites, the named one has to beat two
  of its three rivals, so no site wins more pairings, and in about a quarter of puzzles it has the
  best average rank. That's rare with 5 sites, and we haven't seen it with more. We could drop the
  4-site size, or refuse those puzzles, but some numbers would then lose their puzzles (rule 7).

## Rules that must always hold
1. Every tally is what I get by counting the bees on the printed ballots.
2. Every bee votes in every pairing, and no vote is tied.
3. The key's bracket uses each site once, and it makes the named site win.
4. No other bracket makes the named site win, apart from swaps that leave the same contests.
5. The named site never has the most first choices, even jointly.
6. The key belongs to its sheet, and the sheet doesn't give the answer away.
7. A number, with the same sites and groups, gives the same puzzle in every release, so that a
   teacher can make the key for a sheet that was printed earlier.

## Other rules
- The bracket is as even as it can be. With 5, 6 or 7 sites, some seats skip the first round.
- A round is one row of the printed bracket, so with 5 sites the first round has just one vote.
- Groups have 3 to 15 bees. No two have the same size or the same ranking, and the total is odd.
- One site, the favorite, has more first choices than any other, and it wins at least one bracket.
- No site has fewer first choices than the named one, which also loses head to head to the favorite.
- The sheet's grid has one pairing filled in as an example, which is always the Attic and the Barrel.
- Making a puzzle again replaces its two files. If the key can't be saved, the sheet stays.
