fn expect_good_puzzle(recipe: Recipe) {
  puzzle = invent(recipe)
  swarm = puzzle.swarm
  outsider = puzzle.outsider
  expect swarm.site_count == recipe.site_count
  expect Set.of(swarm.groups.map(group => group.ranking)).size == recipe.group_count

  favorite = swarm.favorite() else panic("no site leads alone")
  expect swarm.beats(favorite, outsider)
  expect swarm.first_choices(outsider) == swarm.sites().map(site => swarm.first_choices(site)).min()
  expect not brackets_won_by(swarm, favorite, distinct_brackets(swarm.sites())).is_empty()
}

test "there's a puzzle of every size" {
  expect_good_puzzle(Recipe { seed: 1, site_count: each(4..=8), group_count: each(3..=7) })
}

test "any seed gives a puzzle" (seed: Int, group_count: GroupCount) {
  expect_good_puzzle(Recipe { seed, site_count: 6, group_count })
}

test "a seed repeats its puzzle, and other seeds give others" {
  recipe = Recipe { seed: 0, site_count: 6, group_count: 5 }
  expect invent(recipe).swarm.groups == invent(recipe).swarm.groups

  puzzles = List.filled_by(40, seed => invent(Recipe { ..recipe, seed }))
  expect Set.of(puzzles.map(puzzle => puzzle.swarm.groups)).size == 40
  expect Set.of(puzzles.map(puzzle => puzzle.outsider)).size == 6
}
