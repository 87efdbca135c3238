// Knockout brackets. A filled bracket is its list of seats, from left to right. Its final is
// between the champions of its two halves, and the left half has the odd seat, if there is one.
import ./swarm {
  Site, Swarm, Group, bees_preferring, has_each_site_once, has_no_repeats, no_vote_is_tied,
}

part proofs/listing

pub fn left_size(seat_count: Size) -> Size { (seat_count + 1) / 2 }

pub spec fn champion_of(groups: [Group], seats: [Site]) -> Site {
  claim seats.size == 0 or seats.has(result)
  decreases seats.size

  if seats.size <= 1 { return seats.first() else 0 }
  middle = (seats.size + 1) / 2
  left = champion_of(groups, seats[..middle])
  right = champion_of(groups, seats[middle..])
  if bees_preferring(groups, left, right) > bees_preferring(groups, right, left) {
    left
  } else {
    right
  }
}

// Two brackets are the same if they differ only in which side of a vote is drawn on the left.
pub spec fn is_same_bracket(a: [Site], b: [Site]) -> Bool {
  decreases a.size

  if a.size != b.size { return false }
  if a.size <= 1 { return a == b }
  middle = (a.size + 1) / 2
  (is_same_bracket(a[..middle], b[..middle]) and is_same_bracket(a[middle..], b[middle..]))
    or (is_same_bracket(a[..middle], b[middle..]) and is_same_bracket(a[middle..], b[..middle]))
}

// A reader whose bracket is a swap of the key's gets the same champion.
pub proof fn swaps_keep_the_champion(swarm: Swarm, a: [Site], b: [Site]) {
  require is_same_bracket(a, b), every site in a { site < swarm.site_count }
  claim champion_of(swarm.groups, a) == champion_of(swarm.groups, b)
  decreases a.size

  if a.size <= 1 { return }
  middle = (a.size + 1) / 2
  if is_same_bracket(a[..middle], b[..middle]) and is_same_bracket(a[middle..], b[middle..]) {
    swaps_keep_the_champion(swarm, a[..middle], b[..middle])
    swaps_keep_the_champion(swarm, a[middle..], b[middle..])
  } else {
    swaps_keep_the_champion(swarm, a[..middle], b[middle..])
    swaps_keep_the_champion(swarm, a[middle..], b[..middle])

    // The final isn't tied, so it has the same winner from either side.
    left = champion_of(swarm.groups, a[..middle])
    right = champion_of(swarm.groups, a[middle..])
    if left != right { no_vote_is_tied(swarm, left, right) }
  }
}

// Returns the site that wins the final.
pub fn champion(swarm: Swarm, seats: [Site]) -> Site {
  require seats.size > 0
  claim result == champion_of(swarm.groups, seats)

  if seats.size == 1 { return seats[0] }
  middle = left_size(seats.size)
  left = champion(swarm, seats[..middle])
  right = champion(swarm, seats[middle..])
  if swarm.beats(left, right) { left } else { right }
}

pub fn brackets_won_by(swarm: Swarm, site: Site, brackets: [List<Site>]) -> List<List<Site>> {
  claim result == brackets.filter(seats => champion_of(swarm.groups, seats) == site)

  brackets.filter(seats => champion(swarm, seats) == site)
}

pub fn differs_only_by_swaps(a: [Site], b: [Site]) -> Bool {
  claim result == is_same_bracket(a, b)

  if a.size != b.size { return false }
  if a.size <= 1 { return a == b }
  middle = left_size(a.size)
  if differs_only_by_swaps(a[..middle], b[..middle]) {
    if differs_only_by_swaps(a[middle..], b[middle..]) { return true }
  }

  differs_only_by_swaps(a[..middle], b[middle..])
    and differs_only_by_swaps(a[middle..], b[..middle])
}

pub spec fn is_drawn_from(chosen: [Site], sites: [Site]) -> Bool {
  has_no_repeats(chosen) and every site in chosen { sites.has(site) }
}

pub spec fn is_seating_of(seats: [Site], sites: [Site]) -> Bool {
  seats.size == sites.size
    and is_drawn_from(seats, sites)
    and every site in sites { seats.has(site) }
}

pub proof fn seating_all_the_sites(seats: [Site], sites: [Site], site_count: Int) {
  require has_each_site_once(sites, site_count)
  claim is_seating_of(seats, sites) == has_each_site_once(seats, site_count)
}

pub spec fn times_listed(brackets: [List<Site>], seats: [Site]) -> Int {
  brackets.count(listed => is_same_bracket(listed, seats))
}

// The list holds only seatings of these sites, and every seating is a swap of exactly one of them.
pub spec fn has_each_bracket_once(brackets: [List<Site>], sites: [Site]) -> Bool {
  every listed in brackets { is_seating_of(listed, sites) } and every seats: List<Site> {
    if is_seating_of(seats, sites) { times_listed(brackets, seats) == 1 }
  }
}

// Returns every way to seat these sites, leaving out those that are only swaps of an earlier one.
pub fn distinct_brackets(sites: [Site]) -> List<List<Site>> {
  proved require has_no_repeats(sites)
  claim has_each_bracket_once(result, sites)

  if sites.size <= 1 { return [copy sites] }

  var brackets = List<List<Site>>()
  splits = subsets(sites, left_size(sites.size))
  for at, left_sites in splits {
    invariant covers_splits(brackets, sites, splits[..at])

    right_sites = sites.filter(site => not left_sites.has(site))
    proof the_rest_go_right(sites, left_sites, right_sites)

    // Halves of equal size can be swapped, so the first site can always be put on the left.
    if left_sites.size == right_sites.size and right_sites.has(sites[0]) {
      proof skipping_a_split(brackets, sites, splits[..at], left_sites, right_sites)
      continue
    }

    lefts = distinct_brackets(left_sites)
    rights = distinct_brackets(right_sites)
    joined = side_by_side(lefts, rights)
    proof joining_halves(sites, left_sites, right_sites, lefts, rights, joined)
    brackets.append(joined)
  }

  proof all_splits_are_covered(brackets, sites, splits)
  brackets
}

// Returns each of `lefts` followed by each of `rights`.
fn side_by_side(lefts: [List<Site>], rights: [List<Site>]) -> List<List<Site>> {
  claim has_each_pair(result, lefts, rights)

  var joined = List<List<Site>>()
  for at, left in lefts {
    // The lefts that are done have been joined to every right.
    invariant has_each_pair(joined, lefts[..at], rights)

    row = rights.map(right => left + right)
    proof adding_a_row(joined, row, lefts[..at], left, rights)
    joined.append(row)
  }

  joined
}

fn subsets(sites: [Site], size: Size) -> List<List<Site>> {
  proved require has_no_repeats(sites)
  claim has_each_subset_once(result, sites, size)

  if size == 0 { return [[]] }
  if size > sites.size {
    proof too_few_sites(sites, size)
    return []
  }

  rests = subsets(sites[1..], size - 1)
  with_first = rests.map(rest => sites[..1] + rest)
  without_first = subsets(sites[1..], size)
  proof with_or_without_the_first(sites, size, rests, with_first, without_first)
  with_first + without_first
}
