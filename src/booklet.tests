import ./deal { deal }
import ./invent { invent }
import ./printed { texts }
import ./recipe { Recipe }

const first = Recipe { seed: 34, site_count: 5, group_count: 4 }

test "each page has the words that its number makes alone, and its pupil's name" {
  pupils = deal(["Dev", "Ada", "Cleo", "Ben"], first)
  var sheet_words = List<Text>(), key_words = List<Text>()
  for (name, seed) in [("Dev", 34), ("Ada", 35), ("Cleo", 36), ("Ben", 38)] {
    recipe = Recipe { ..first, seed }
    puzzle = invent(recipe)
    sheet_words.append(texts(sheet(puzzle.swarm, puzzle.outsider).render(recipe.foot()).xml()))
    sheet_words.push(name)
    key_words.append(texts(key(puzzle).render(recipe.foot()).xml()))
    key_words.push(name)
  }

  expect texts(sheets(pupils)) == sheet_words
  expect texts(keys(pupils)) == key_words
}

test "a name is never taken for markup" {
  pupils = deal(["Zoë & </svg><b>"], first)
  expect texts(each(sheets(pupils), keys(pupils))).last() == "Zoë &amp; &lt;/svg&gt;&lt;b&gt;"
}
