import ./deal { deal }
import ./printed { texts, texts_of }

test "each pupil has a row, and the foot says how to make the set again" {
  first = Recipe { seed: 7, site_count: 6, group_count: 5 }
  expect texts_of(marking_page(deal(["Zoë", "Sam & <Jo>"], first), first), "pupils") == [
    "Name",
    "Puzzle",
    "Named site",
    "Answer",
    "Zoë",
    "7",
    "Chimney",
    "(((A F) C) ((B E) D))",
    "Sam &amp; &lt;Jo&gt;",
    "8",
    "Attic",
    "(((C F) A) ((D E) B))",
    "Class set · seed 7 · 6 sites · 5 groups",
  ]
}

test "a gradebook's line has the same four things, with the name as it was typed" {
  pupils = deal(["Sam & <Jo>"], Recipe { seed: 7, site_count: 6, group_count: 5 })
  expect gradebook_line(pupils[0]) == "Sam & <Jo>\t7\tChimney\t(((A F) C) ((B E) D))"
}

test "the largest class fits on the page" {
  first = Recipe { seed: 1, site_count: 4, group_count: 3 }
  names = List.filled_by(max_pupils, at => "Pupil {at + 1}")
  page = marking_page(deal(names, first), first)
  expect texts(page).filter(words => words.starts_with("Pupil")) == names
}

test "the rows begin in the same place, whatever the class's size" {
  first = Recipe { seed: 1, site_count: 4, group_count: 3 }
  alone = marking_page(deal(["Ada"], first), first)
  with_others = marking_page(deal(["Ada", "Ben", "Cleo"], first), first)
  expect alone.cut_text("Ada").0 == with_others.cut_text("Ada").0
}

test "a long, ordinary name keeps its size, beside a short number and beside the longest" {
  name = "María Fernanda Rodríguez de la Peña Ruiz"
  (seed, size) = each((7, 12), (Int.max_value(), 9))
  first = Recipe { seed, site_count: 4, group_count: 3 }
  page = marking_page(deal([name], first), first)
  expect page.lines().any(line => line.contains(name) and line.contains("font-size=\"{size}\""))
}
