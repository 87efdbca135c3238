import ./invent { invent }
import ./printed { texts }
import ./recipe { Recipe }
import ./samples { nine_bees }
import ./sheet { sheet }

fn champions(page: Str) -> List<Text> {
  words = texts(page)
  var found = List<Text>()
  for at, word in words {
    if word == "The new nest!" { found.push(words[at - 1]) }
  }

  found
}

test "the key shows the outsider winning, and then the favorite" {
  puzzle = Puzzle.of(nine_bees(), 3, [0, 1, 2, 3], favorite: 0, other_order: [0, 2, 1, 3])
  page = key(puzzle).render("A foot").xml()
  expect texts(page).has("The Dovecote wins just 1 of the 3 brackets.")
  expect texts(page).has("Now the Attic wins. It has the most first choices, with 4.")
  expect champions(page) == ["Dovecote", "Attic"]
}

test "at every size, both pages fit and crown the outsider" {
  recipe = Recipe { seed: 2, site_count: each(4..=8), group_count: each(3, 7) }
  puzzle = invent(recipe)
  outsider = sites.name(puzzle.outsider)
  expect champions(sheet(puzzle.swarm, puzzle.outsider).render(recipe.foot()).xml()) == [outsider]
  expect champions(key(puzzle).render(recipe.foot()).xml())[0] == outsider
}
