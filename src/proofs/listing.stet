// Why `distinct_brackets` lists each bracket once. A seating's left half picks out one subset of
// the sites, and then one listed bracket for each half.
part of bracket

spec fn has_same_sites(a: [Site], b: [Site]) -> Bool {
  every site in a { b.has(site) } and every site in b { a.has(site) }
}

proof fn no_more_than(chosen: [Site], sites: [Site]) {
  require is_drawn_from(chosen, sites)
  claim chosen.size <= sites.size

  pigeonhole(chosen, site => site, sites)
}

// Subsets

spec fn times_chosen(choices: [List<Site>], chosen: [Site]) -> Int {
  choices.count(choice => has_same_sites(choice, chosen))
}

spec fn has_each_subset_once(choices: [List<Site>], sites: [Site], size: Int) -> Bool {
  every choice in choices { choice.size == size and is_drawn_from(choice, sites) }
    and every chosen: List<Site> {
      if chosen.size == size and is_drawn_from(chosen, sites) { times_chosen(choices, chosen) == 1 }
    }
}

proof fn too_few_sites(sites: [Site], size: Int) {
  require size > sites.size
  claim has_each_subset_once([], sites, size)

  prove every chosen: List<Site> {
    if is_drawn_from(chosen, sites) { chosen.size < size }
  } by {
    no_more_than(chosen, sites)
  }
}

proof fn with_or_without_the_first(
  sites: [Site],
  size: Int,
  rests: [List<Site>],
  with_first: [List<Site>],
  without_first: [List<Site>],
) {
  require has_no_repeats(sites), sites.size > 0
  require has_each_subset_once(rests, sites[1..], size - 1)
  require has_each_subset_once(without_first, sites[1..], size)
  require with_first.size == rests.size
  require every i in 0..rests.size { with_first[i] == sites[..1] + rests[i] }
  claim has_each_subset_once(with_first + without_first, sites, size)

  prove not sites[1..].has(sites[0])
  prove every i in 0..rests.size {
    with_first[i].size == size and is_drawn_from(with_first[i], sites)
  }

  prove every choice in without_first { is_drawn_from(choice, sites) and not choice.has(sites[0]) }
  prove every chosen: List<Site> {
    if chosen.size == size and is_drawn_from(chosen, sites) {
      times_chosen(with_first + without_first, chosen) == 1
    }
  } by {
    if chosen.find(sites[0]) is some(at) {
      others = chosen.without(at)
      prove is_drawn_from(others, sites[1..])
      prove times_chosen(rests, others) == 1
      prove every i in 0..rests.size {
        has_same_sites(with_first[i], chosen) == has_same_sites(rests[i], others)
      }

      prove times_chosen(with_first, chosen) == 1
    }
  }
}

// Pairs of halves

spec fn times_joined(joined: [List<Site>], left: [Site], right: [Site]) -> Int {
  joined.count(seats => has_halves(seats, left, right))
}

spec fn has_halves(seats: [Site], left: [Site], right: [Site]) -> Bool {
  left.size <= seats.size
    and is_same_bracket(seats[..left.size], left)
    and is_same_bracket(seats[left.size..], right)
}

spec fn has_each_pair(joined: [List<Site>], lefts: [List<Site>], rights: [List<Site>]) -> Bool {
  every seats in joined {
    any left in lefts {
      any right in rights { seats == left + right }
    }
  }
    and every left: List<Site> {
      every right: List<Site> {
        if every listed in lefts { listed.size == left.size } {
          times_joined(joined, left, right)
            == times_listed(lefts, left) * times_listed(rights, right)
        }
      }
    }
}

proof fn adding_a_row(
  joined: [List<Site>],
  row: [List<Site>],
  lefts: [List<Site>],
  next: List<Site>,
  rights: [List<Site>],
) {
  require has_each_pair(joined, lefts, rights)
  require row.size == rights.size, every i in 0..rights.size { row[i] == next + rights[i] }
  claim has_each_pair(joined + row, lefts + [next], rights)

  prove every left: List<Site> {
    every right: List<Site> {
      if every listed in lefts + [next] { listed.size == left.size } {
        times_joined(joined + row, left, right)
          == times_listed(lefts + [next], left) * times_listed(rights, right)
      }
    }
  } by {
    prove every i in 0..rights.size {
      has_halves(row[i], left, right)
        == (is_same_bracket(next, left) and is_same_bracket(rights[i], right))
    }
  }
}

// Splits of the sites between the two halves

// The half of a seating that the list draws on the left.
spec fn listed_left(seats: [Site], sites: [Site]) -> [Site] {
  middle = (seats.size + 1) / 2
  if seats.size % 2 == 0 and sites.size > 0 and seats[middle..].has(sites[0]) {
    seats[middle..]
  } else {
    seats[..middle]
  }
}

spec fn listed_right(seats: [Site], sites: [Site]) -> [Site] {
  middle = (seats.size + 1) / 2
  if seats.size % 2 == 0 and sites.size > 0 and seats[middle..].has(sites[0]) {
    seats[..middle]
  } else {
    seats[middle..]
  }
}

spec fn covers_splits(brackets: [List<Site>], sites: [Site], splits: [List<Site>]) -> Bool {
  every listed in brackets { is_seating_of(listed, sites) } and every seats: List<Site> {
    if is_seating_of(seats, sites) {
      times_listed(brackets, seats) == times_chosen(splits, listed_left(seats, sites))
    }
  }
}

spec fn is_split(sites: [Site], left: [Site], right: [Site]) -> Bool {
  sites.size > 1
    and left.size == (sites.size + 1) / 2
    and right.size == sites.size - left.size
    and is_drawn_from(left, sites)
    and is_drawn_from(right, sites)
    and every site in sites { left.has(site) != right.has(site) }
}

// If the halves could be swapped, the first site is on the left.
spec fn is_listed_split(sites: [Site], left: [Site], right: [Site]) -> Bool {
  is_split(sites, left, right) and (sites.size % 2 == 1 or left.has(sites[0]))
}

proof fn the_rest_go_right(sites: [Site], left: [Site], right: [Site]) {
  require has_no_repeats(sites), sites.size > 1
  require left.size == (sites.size + 1) / 2, is_drawn_from(left, sites)
  require right == sites.filter(site => not left.has(site))
  claim is_split(sites, left, right)

  no_more_than(left + right, sites)
  no_more_than(sites, left + right)
}

proof fn a_seating_is_split(seats: [Site], sites: [Site]) {
  require is_seating_of(seats, sites), sites.size > 1
  claim is_listed_split(sites, listed_left(seats, sites), listed_right(seats, sites))
}

proof fn skipping_a_split(
  brackets: [List<Site>],
  sites: [Site],
  splits: [List<Site>],
  left: List<Site>,
  right: [Site],
) {
  require covers_splits(brackets, sites, splits), is_split(sites, left, right)
  require not is_listed_split(sites, left, right)
  claim covers_splits(brackets, sites, splits + [left])
}

proof fn swaps_keep_the_sites(a: [Site], b: [Site]) {
  require is_same_bracket(a, b)
  claim a.size == b.size and has_same_sites(a, b)
  decreases a.size

  if a.size <= 1 { return }
  middle = (a.size + 1) / 2
  if is_same_bracket(a[..middle], b[..middle]) and is_same_bracket(a[middle..], b[middle..]) {
    swaps_keep_the_sites(a[..middle], b[..middle])
    swaps_keep_the_sites(a[middle..], b[middle..])
  } else {
    swaps_keep_the_sites(a[..middle], b[middle..])
    swaps_keep_the_sites(a[middle..], b[..middle])
  }
}

// Of the two ways round, only the listed one can match a bracket that's in the list.
proof fn matches_one_way_round(sites: [Site], left: [Site], right: [Site], seats: [Site]) {
  require is_listed_split(sites, left, right), is_seating_of(seats, sites)
  claim is_same_bracket(left + right, seats)
    == has_halves(left + right, listed_left(seats, sites), listed_right(seats, sites))
  claim if is_same_bracket(left + right, seats) { has_same_sites(left, listed_left(seats, sites)) }

  a_seating_is_split(seats, sites)
  if is_same_bracket(left, listed_right(seats, sites)) {
    swaps_keep_the_sites(left, listed_right(seats, sites))
  }
}

proof fn joining_halves(
  sites: [Site],
  left_sites: List<Site>,
  right_sites: [Site],
  lefts: [List<Site>],
  rights: [List<Site>],
  joined: [List<Site>],
) {
  require is_listed_split(sites, left_sites, right_sites), has_each_pair(joined, lefts, rights)
  require has_each_bracket_once(lefts, left_sites), has_each_bracket_once(rights, right_sites)
  claim covers_splits(joined, sites, [left_sites])

  middle = left_sites.size
  prove every listed in joined {
    listed.size == sites.size
      and is_seating_of(listed[..middle], left_sites)
      and is_seating_of(listed[middle..], right_sites)
  }

  prove every listed in joined {
    is_listed_split(sites, listed[..middle], listed[middle..]) and is_seating_of(listed, sites)
  }

  prove every seats: List<Site> {
    if is_seating_of(seats, sites) {
      times_listed(joined, seats) == times_chosen([left_sites], listed_left(seats, sites))
    }
  } by {
    left = listed_left(seats, sites)
    right = listed_right(seats, sites)
    a_seating_is_split(seats, sites)
    prove every listed in joined {
      is_same_bracket(listed, seats) == has_halves(listed, left, right)
        and (not is_same_bracket(listed, seats) or has_same_sites(left_sites, left))
    } by {
      matches_one_way_round(sites, listed[..middle], listed[middle..], seats)
    }

    if has_same_sites(left_sites, left) {
      prove is_seating_of(left, left_sites) and is_seating_of(right, right_sites)
      prove times_listed(lefts, left) == 1 and times_listed(rights, right) == 1
      prove times_listed(joined, seats) == 1
    }
  }
}

proof fn all_splits_are_covered(brackets: [List<Site>], sites: [Site], splits: [List<Site>]) {
  require sites.size > 1, covers_splits(brackets, sites, splits)
  require has_each_subset_once(splits, sites, (sites.size + 1) / 2)
  claim has_each_bracket_once(brackets, sites)
}
