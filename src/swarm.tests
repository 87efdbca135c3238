import ./samples { nine_bees, shuffled_swarm }

test "tallies match a count by hand" {
  bees = nine_bees()
  expect bees.bee_count() == 9
  expect bees.sites().map(site => bees.first_choices(site)) == [4, 3, 2, 0]
  expect bees.sites().map(site => bees.sites().map(rival => bees.votes(site, rival)))
    == [[0, 4, 7, 7], [5, 0, 3, 3], [2, 6, 0, 2], [2, 6, 7, 0]]
}

test "every pairing has exactly one winner" (site_count: SiteCount, seed: Int) {
  bees = shuffled_swarm(site_count, seed)
  for site in bees.sites() {
    for rival in bees.sites().filter(other => other != site) {
      expect bees.votes(site, rival) + bees.votes(rival, site) == 21
      expect bees.beats(site, rival) != bees.beats(rival, site)
    }
  }
}

test "a swarm with no bees is refused, since every vote is tied" { expect Swarm.of(4, []) is none }

test "a swarm with no tie is accepted, whether its total is even or odd" {
  expect Swarm.of(4, [Group { size: 2, ranking: [0, 1, 2, 3] }]) is not none
  expect Swarm.of(4, [Group { size: 3, ranking: [0, 1, 2, 3] }]) is not none
}

test "one tied pairing is enough to refuse a swarm" {
  // The two rankings differ only in the order of one pair of sites.
  site = each(0..8)
  rival = each(0..8)
  if site == rival { return }
  rest = first_sites(8).filter(other => other != site and other != rival)
  groups = [
    Group { size: 3, ranking: rest + [Site(site), Site(rival)] },
    Group { size: 4, ranking: rest + [Site(site), Site(rival)] },
  ]
  against = rest + [Site(rival), Site(site)]
  expect Swarm.of(8, groups + [Group { size: 7, ranking: against }]) is none
  expect Swarm.of(8, groups + [Group { size: 5, ranking: against }]) is not none
}

test "a ranking has to list each site once" {
  rankings: List<List<Site>> = [[], [0, 1, 2], [0, 1, 2, 2], [0, 1, 2, 4], [0, 1, 2, 3, 4]]
  for ranking in rankings { expect Swarm.of(4, [Group { size: 3, ranking }]) is none }
}

test "a favorite has to lead alone" {
  expect nine_bees().favorite() == 0

  groups = [
    Group { size: 3, ranking: [0, 1, 2, 3] },
    Group { size: 3, ranking: [1, 2, 3, 0] },
    Group { size: 1, ranking: [2, 3, 0, 1] },
  ]
  bees = Swarm.of(4, groups) else panic("the sample is valid")
  expect bees.favorite() is none
}
