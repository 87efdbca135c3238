import ./bracket { differs_only_by_swaps, distinct_brackets }
import ./invent { invent }
import ./recipe { Recipe }
import ./samples { shuffled_swarm }
import ./swarm { SiteCount }

test "puzzle 7 is written as the teacher expects" {
  puzzle = invent(Recipe { seed: 7, site_count: 6, group_count: 5 })
  expect written(puzzle.answer) == "(((A F) C) ((B E) D))"
}

test "the side with more sites goes first, even if the other has the earliest" {
  expect written([4, 3, 2, 1, 0]) == "(((D E) C) (A B))"
  expect written([6, 5, 4, 3, 2, 1, 0]) == "(((D E) (F G)) ((B C) A))"
}

test "of two equal sides, the one with the earliest site goes first, wherever that site is" {
  expect written([2, 1, 3, 0]) == "((A D) (B C))"
  expect written([1, 2, 3, 5, 4, 0]) == "(((E F) A) ((B C) D))"
}

test "two brackets are written alike just when they differ only by swaps" (
  site_count: SiteCount,
  seed: Int,
) {
  bees = shuffled_swarm(site_count, seed)
  seats = bees.groups[0].ranking
  for listed in distinct_brackets(bees.sites()) {
    expect (written(listed) == written(seats)) == differs_only_by_swaps(listed, seats)
  }
}
