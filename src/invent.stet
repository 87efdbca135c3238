// Draws swarms at random until one of them makes a good puzzle.
import random
import ./bracket { brackets_won_by, champion_of, distinct_brackets, seating_all_the_sites }
import ./puzzle { Puzzle }
import ./sizes { GroupCount, group_sizes }
import ./swarm { Group, Site, SiteCount, Swarm, first_sites }
import ./swarm { bees_preferring, bees_ranking_first, has_each_site_once, leads_alone }

// The same recipe always gives the same puzzle.
pub data Recipe { seed: Int, site_count: SiteCount, group_count: GroupCount }

// Each group has 3 to 15 bees, and no two have the same size or the same ranking.
pub spec fn are_small_and_varied(groups: [Group]) -> Bool {
  every i in 0..groups.size {
    3 <= groups[i].size <= 15 and every j in 0..i {
      groups[j].size != groups[i].size and groups[j].ranking != groups[i].ranking
    }
  }
}

pub spec fn can_win(swarm: Swarm, site: Site) -> Bool {
  any seats: List<Site> {
    has_each_site_once(seats, swarm.site_count) and champion_of(swarm.groups, seats) == site
  }
}

pub fn invent(recipe: Recipe) -> Puzzle {
  claim result.swarm.site_count == recipe.site_count
  claim result.swarm.groups.size == recipe.group_count
  claim are_small_and_varied(result.swarm.groups)
  claim result.swarm.groups.sum(group => group.size) % 2 == 1

  // No site has fewer first choices than the outsider.
  claim every site in 0..recipe.site_count {
    bees_ranking_first(result.swarm.groups, site)
      >= bees_ranking_first(result.swarm.groups, result.outsider)
  }

  // There's a favorite, which beats the outsider head to head, and wins some bracket.
  claim any favorite: Site {
    leads_alone(result.swarm, favorite)
      and bees_preferring(result.swarm.groups, favorite, result.outsider)
        > bees_preferring(result.swarm.groups, result.outsider, favorite)
      and can_win(result.swarm, favorite)
  }

  var rng = random.new(recipe.seed)
  brackets = distinct_brackets(first_sites(recipe.site_count))
  loop {
    swarm = draw_swarm(edit rng, recipe) else continue
    favorite = swarm.favorite() else continue
    for outsider in swarm.sites() {
      if not is_long_shot(swarm, outsider, favorite) { continue }
      [answer] = brackets_won_by(swarm, outsider, brackets) else continue

      // The key shows such a bracket beside the answer, to make the teacher's point.
      [other_order, ..] = brackets_won_by(swarm, favorite, brackets) else continue
      prove brackets.has(other_order) and champion_of(swarm.groups, other_order) == favorite
      proof seating_all_the_sites(other_order, first_sites(recipe.site_count), recipe.site_count)
      prove can_win(swarm, favorite)

      return Puzzle.of(swarm, outsider, answer) catch flaw {
        panic("the search proposed a flawed puzzle: {flaw}")
      }
    }
  }
}

// Returns none if two groups would have the same ranking, or if there's an even number of bees.
fn draw_swarm(edit rng: random.Rng, recipe: Recipe) -> Swarm? {
  claim if result is some(swarm) {
    swarm.site_count == recipe.site_count
      and swarm.groups.size == recipe.group_count
      and are_small_and_varied(swarm.groups)
      and swarm.groups.sum(group => group.size) % 2 == 1
  }

  var groups = List<Group>()
  for size in rng.sample(group_sizes, recipe.group_count) {
    var ranking = first_sites(recipe.site_count)
    rng.shuffle(edit ranking)
    if groups.any(group => group.ranking == ranking) { return none }
    groups.push(Group { size, ranking })
  }

  if groups.sum(group => Int(group.size)) % 2 == 0 { return none }
  Swarm.of(recipe.site_count, groups)
}

// The spec only asks that the outsider isn't the favorite, but its win is more of a surprise if no
// site has fewer first choices, and the favorite would beat it head to head.
fn is_long_shot(swarm: Swarm, site: Site, favorite: Site) -> Bool {
  swarm.beats(favorite, site)
    and swarm.sites().all(rival => swarm.first_choices(site) <= swarm.first_choices(rival))
}
