// The scouts' ballots, and the tallies that follow from them.

pub const max_sites = 8

// Sites are numbered from 0, and a swarm with n sites uses the first n.
pub type Site = Int where 0 <= it < max_sites
pub type SiteCount = Int where 4 <= it <= max_sites
pub type GroupSize = Int where 1 <= it <= 99

// Some bees who all vote alike. Their ranking begins with the site that they like best.
pub data Group { size: GroupSize, ranking: List<Site> }

pub type Swarm { pub readonly site_count: SiteCount, pub readonly groups: List<Group> }
  claim every group in @groups { has_each_site_once(group.ranking, @site_count) }
  claim has_no_ties(@groups, @site_count)

pub spec fn has_each_site_once(sites: [Site], site_count: Int) -> Bool {
  sites.size == site_count
    and every site in sites { site < site_count }
    and every site in 0..site_count {
      any listed in sites { listed == site }
    }
    and has_no_repeats(sites)
}

pub spec fn has_no_repeats(sites: [Site]) -> Bool {
  every i in 0..sites.size {
    every j in 0..i { sites[j] != sites[i] }
  }
}

pub spec fn ranks_above(ranking: [Site], site: Site, rival: Site) -> Bool {
  any i in 0..ranking.size { ranking[i] == site and ranking[i + 1..].has(rival) }
}

pub spec fn bees_preferring(groups: [Group], site: Site, rival: Site) -> Int {
  groups.sum(group => if ranks_above(group.ranking, site, rival) { group.size } else { 0 })
}

pub spec fn has_no_ties(groups: [Group], site_count: SiteCount) -> Bool {
  every site in 0..site_count {
    every rival in 0..site {
      bees_preferring(groups, site, rival) != bees_preferring(groups, rival, site)
    }
  }
}

pub spec fn bees_ranking_first(groups: [Group], site: Site) -> Int {
  groups.sum(group => if group.ranking.first() == site { group.size } else { 0 })
}

pub spec fn leads_alone(swarm: Swarm, site: Site) -> Bool {
  site < swarm.site_count and every rival in 0..swarm.site_count {
    rival == site
      or bees_ranking_first(swarm.groups, rival) < bees_ranking_first(swarm.groups, site)
  }
}

pub fn lists_each_site_once(sites: [Site], site_count: SiteCount) -> Bool {
  claim result == has_each_site_once(sites, site_count)

  sites.size == site_count
    and sites.all(site => site < site_count)
    and every site in 0..site_count { sites.any(listed => listed == site) }
    and every i in 0..sites.size { not sites[..i].has(sites[i]) }
}

// Returns none if a ranking is incomplete, or if the vote between some two sites would be tied.
pub fn Swarm.of(site_count: SiteCount, groups: [Group]) -> Swarm? {
  claim if result is some(swarm) { swarm.site_count == site_count and swarm.groups == groups }
  claim (result is not none)
    == (has_no_ties(groups, site_count)
      and every group in groups { has_each_site_once(group.ranking, site_count) })

  if not groups.all(group => lists_each_site_once(group.ranking, site_count)) { return none }
  if has_tie(groups, site_count) { return none }
  Swarm { site_count, groups }
}

fn has_tie(groups: [Group], site_count: SiteCount) -> Bool {
  proved require every group in groups { has_each_site_once(group.ranking, site_count) }
  claim result == not has_no_ties(groups, site_count)

  // An odd number of bees can't split evenly, so there's no need to count.
  if groups.sum(group => Int(group.size)) % 2 == 1 {
    prove every site in 0..site_count {
      every rival in 0..site {
        bees_preferring(groups, site, rival) != bees_preferring(groups, rival, site)
      }
    } by {
      each_bee_votes_once(groups, site_count, site, rival)
    }

    return false
  }

  any site in 0..site_count {
    any rival in 0..site {
      count_votes(groups, site, rival) == count_votes(groups, rival, site)
    }
  }
}

pub fn first_sites(count: SiteCount) -> List<Site> {
  claim has_each_site_once(result, count)

  List.filled_by(count, index => Site(index))
}

pub fn Swarm.sites(self) -> List<Site> { first_sites(@site_count) }

pub fn Swarm.bee_count(self) -> Int {
  claim result == @groups.sum(group => group.size)

  @groups.sum(group => Int(group.size))
}

fn Group.prefers(self, site: Site, rival: Site) -> Bool {
  site_at = @ranking.find(site) else return false
  @ranking[site_at + 1..].has(rival)
}

fn count_votes(groups: [Group], site: Site, rival: Site) -> Int {
  claim result == bees_preferring(groups, site, rival)

  groups.sum(group => if group.prefers(site, rival) { Int(group.size) } else { 0 })
}

// Returns how many bees vote for `site` when it meets `rival`.
pub fn Swarm.votes(self, site: Site, rival: Site) -> Int {
  claim result == bees_preferring(@groups, site, rival)

  count_votes(@groups, site, rival)
}

pub fn Swarm.beats(self, site: Site, rival: Site) -> Bool {
  claim result == (bees_preferring(@groups, site, rival) > bees_preferring(@groups, rival, site))

  @votes(site, rival) > @votes(rival, site)
}

pub fn Swarm.first_choices(self, site: Site) -> Int {
  claim result == bees_ranking_first(@groups, site)

  @groups.sum(group => if group.ranking.first() == site { Int(group.size) } else { 0 })
}

// Returns the site with the most first choices, or none if several share the lead.
pub fn Swarm.favorite(self) -> Site? {
  claim every site: Site { (result == site) == leads_alone(self, site) }

  @sites().first_where(site => {
    @sites().all(rival => rival == site or @first_choices(rival) < @first_choices(site))
  })
}

proof fn each_bee_votes_once(groups: [Group], site_count: SiteCount, site: Site, rival: Site) {
  require every group in groups { has_each_site_once(group.ranking, site_count) }
  require site < site_count, rival < site_count, site != rival
  claim bees_preferring(groups, site, rival) + bees_preferring(groups, rival, site)
    == groups.sum(group => group.size)
}

// In every pairing each bee votes exactly once, and the vote isn't tied.
pub proof fn no_vote_is_tied(swarm: Swarm, site: Site, rival: Site) {
  require site < swarm.site_count, rival < swarm.site_count, site != rival
  claim bees_preferring(swarm.groups, site, rival) + bees_preferring(swarm.groups, rival, site)
    == swarm.groups.sum(group => group.size)
  claim bees_preferring(swarm.groups, site, rival) != bees_preferring(swarm.groups, rival, site)
}
