test "the range of totals is the one in README.md, and every total in it can be shared" {
  (group_count, fewest, most) =
    each((3, 12, 42), (4, 18, 54), (5, 25, 65), (6, 33, 75), (7, 42, 84))
  expect (fewest_bees(group_count), most_bees(group_count)) == (fewest, most)
  for bee_count in -1..=100 {
    expect sharings(bee_count, group_count).is_empty() == not (fewest <= bee_count <= most)
  }
}

test "sharings match a list made by hand" {
  expect sharings(12, 3) == [[3, 4, 5]]
  expect sharings(15, 3) == [[3, 4, 8], [3, 5, 7], [4, 5, 6]]
  expect sharings(27, 5) == [[3, 4, 5, 6, 9], [3, 4, 5, 7, 8]]
  expect sharings(84, 7) == [[9, 10, 11, 12, 13, 14, 15]]
}

test "each choice from the 13 sizes is listed once, under its own total" {
  (group_count, choices) = each((3, 286), (4, 715), (5, 1287), (6, 1716), (7, 1716))
  var seen = Set<List<GroupSize>>()
  for bee_count in 0..=100 {
    for sizes in sharings(bee_count, group_count) {
      expect sizes.sum(size => Int(size)) == bee_count
      expect sizes.is_sorted() and Set.of(sizes).size == group_count == sizes.size
      expect sizes.all(size => 3 <= size <= 15) and not seen.has(sizes)
      seen.add(sizes)
    }
  }

  expect seen.size == choices
}
