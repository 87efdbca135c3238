import ./samples { nine_bees, shuffled_swarm }
import ./swarm { SiteCount, first_sites, lists_each_site_once }

test "the order of the votes decides the champion" {
  expect champion(nine_bees(), [0, 1, 2, 3]) == 3
  expect champion(nine_bees(), [0, 2, 1, 3]) == 0
  expect champion(nine_bees(), [0, 3, 1, 2]) == 0
}

test "the last of three seats has a bye" {
  expect champion(nine_bees(), [0, 1, 2]) == 2
  expect champion(nine_bees(), [1, 2, 0]) == 0
  expect champion(nine_bees(), [2, 0, 1]) == 1
}

test "a swap keeps who meets whom, and when" {
  expect differs_only_by_swaps([0, 1, 2, 3], [3, 2, 0, 1])
  expect differs_only_by_swaps([0, 1, 2, 3, 4, 5], [4, 3, 5, 0, 1, 2])
  expect not differs_only_by_swaps([0, 1, 2, 3], [0, 2, 1, 3])
  expect not differs_only_by_swaps([0, 1, 2], [0, 2, 1])
  expect not differs_only_by_swaps([0, 1, 2, 3, 4], [3, 4, 2, 0, 1])
}

// Each count is n! divided by 2 for every vote whose two sides have the same shape.
test "each bracket is listed once" {
  (site_count, expected) = each((4, 3), (5, 30), (6, 90), (7, 315), (8, 315))
  brackets = distinct_brackets(first_sites(site_count))
  expect brackets.size == expected
  for at, seats in brackets {
    expect lists_each_site_once(seats, site_count)
    expect not brackets[..at].any(earlier => differs_only_by_swaps(earlier, seats))
  }
}

test "any seating is a swap of one listed bracket, which has the same champion" (
  site_count: SiteCount,
  seed: Int,
) {
  bees = shuffled_swarm(site_count, seed)
  seats = bees.groups[0].ranking
  matches = distinct_brackets(bees.sites()).filter(listed => differs_only_by_swaps(listed, seats))
  expect matches.map(listed => champion(bees, listed)) == [champion(bees, seats)]
}
