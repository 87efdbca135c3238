// Draws swarms at random until one of them makes a good puzzle.
//
// The order of the random draws is fixed for good. A printed sheet's key is made again from its
// recipe, and adding, dropping or moving a draw would give that recipe another puzzle.
import random
import ./bracket { brackets_won_by, champion_of, distinct_brackets, seating_all_the_sites }
import ./puzzle { Puzzle }
import ./recipe { Recipe }
import ./sizes { are_allowed_sizes, group_sizes, sharings }
import ./swarm { Group, GroupSize, Site, SiteCount, Swarm, first_sites }
import ./swarm { bees_preferring, bees_ranking_first }

// There are as many bees as were asked for, or else an odd number.
pub spec fn has_right_total(groups: [Group], recipe: Recipe) -> Bool {
  total = groups.sum(group => group.size)
  if recipe.bee_count is some(bees) { total == bees } else { total % 2 == 1 }
}

// Each group has 3 to 15 bees, and no two have the same size or the same ranking.
pub spec fn are_small_and_varied(groups: [Group]) -> Bool {
  every i in 0..groups.size {
    3 <= groups[i].size <= 15 and every j in 0..i {
      groups[j].size != groups[i].size and groups[j].ranking != groups[i].ranking
    }
  }
}

pub fn invent(recipe: Recipe) -> Puzzle {
  claim result.swarm.site_count == recipe.site_count
  claim result.swarm.groups.size == recipe.group_count
  claim are_small_and_varied(result.swarm.groups)
  claim has_right_total(result.swarm.groups, recipe)

  // No site has fewer first choices than the outsider.
  claim every site in 0..recipe.site_count {
    bees_ranking_first(result.swarm.groups, site)
      >= bees_ranking_first(result.swarm.groups, result.outsider)
  }

  // The favorite beats the outsider head to head.
  claim bees_preferring(result.swarm.groups, result.favorite, result.outsider)
    > bees_preferring(result.swarm.groups, result.outsider, result.favorite)

  var rng = random.new(recipe.seed)
  brackets = distinct_brackets(first_sites(recipe.site_count))
  sizing = Sizing.of(recipe)
  loop {
    swarm = draw_swarm(edit rng, recipe, sizing) else continue
    favorite = swarm.favorite() else continue
    for outsider in swarm.sites() {
      if not is_long_shot(swarm, outsider, favorite) { continue }
      [answer] = brackets_won_by(swarm, outsider, brackets) else continue
      [other_order, ..] = brackets_won_by(swarm, favorite, brackets) else continue
      prove brackets.has(other_order) and champion_of(swarm.groups, other_order) == favorite
      proof seating_all_the_sites(other_order, first_sites(recipe.site_count), recipe.site_count)

      return Puzzle.of(swarm, outsider, answer, favorite, other_order) catch flaw {
        panic("the search proposed a flawed puzzle: {flaw}")
      }
    }
  }
}

// Returns none if this draw won't do. Each draw has new sizes, since some have no puzzle, as when
// one group outvotes all the rest.
fn draw_swarm(edit rng: random.Rng, recipe: Recipe, sizing: Sizing) -> Swarm? {
  proved require suits(sizing, recipe)
  claim if result is some(swarm) {
    swarm.site_count == recipe.site_count
      and swarm.groups.size == recipe.group_count
      and are_small_and_varied(swarm.groups)
      and has_right_total(swarm.groups, recipe)
  }

  sizes = sizing.draw(edit rng, recipe)
  groups = try draw_groups(edit rng, recipe.site_count, sizes)

  // Asking this before the rankings are drawn would change the order of the draws.
  if not sizing.allows(sizes) { return none }
  Swarm.of(recipe.site_count, groups)
}

// The groups' sizes are either left to chance, or one of the ways to share a given total.
type Sizing = any_odd_total | one_of(List<List<GroupSize>>)

fn Sizing.of(recipe: Recipe) -> Sizing {
  claim suits(result, recipe)

  bees = recipe.bee_count else return :any_odd_total
  :one_of(sharings(bees, recipe.group_count))
}

spec fn suits(sizing: Sizing, recipe: Recipe) -> Bool {
  match sizing {
    :any_odd_total => recipe.bee_count is none
    :one_of(listed) => recipe.bee_count is some(bees) and every sizes in listed {
      are_allowed_sizes(sizes, recipe.group_count) and sizes.sum() == bees
    }
  }
}

fn Sizing.draw(self, edit rng: random.Rng, recipe: Recipe) -> List<GroupSize> {
  proved require suits(self, recipe)
  claim are_allowed_sizes(result, recipe.group_count)
  claim if recipe.bee_count is some(bees) { result.sum() == bees }

  match self {
    :any_odd_total => rng.sample(group_sizes, recipe.group_count)
    :one_of(listed) => draw_sharing(edit rng, listed)
  }
}

fn Sizing.allows(self, sizes: [GroupSize]) -> Bool {
  self is :one_of(_) or sizes.sum(size => Int(size)) % 2 == 1
}

// This avoids `rng.choice`, which isn't promised to repeat its results in later releases of Stet.
fn draw_sharing(edit rng: random.Rng, listed: [List<GroupSize>]) -> List<GroupSize> {
  claim any sharing in listed { is_permutation(result, sharing) }

  var sizes = copy listed[rng.below(listed.size)]
  rng.shuffle(edit sizes)
  sizes
}

// Returns none if two groups would have the same ranking.
fn draw_groups(edit rng: random.Rng, site_count: SiteCount, sizes: [GroupSize]) -> List<Group>? {
  proved require are_allowed_sizes(sizes, sizes.size)
  claim if result is some(drawn) {
    drawn.size == sizes.size
      and drawn.sum(group => group.size) == sizes.sum()
      and are_small_and_varied(drawn)
  }

  var groups = List<Group>()
  for size in sizes {
    var ranking = first_sites(site_count)
    rng.shuffle(edit ranking)
    if groups.any(group => group.ranking == ranking) { return none }
    groups.push(Group { size, ranking })
  }

  groups
}

// The spec only asks that the outsider isn't the favorite, but its win is more of a surprise if no
// site has fewer first choices, and the favorite would beat it head to head.
fn is_long_shot(swarm: Swarm, site: Site, favorite: Site) -> Bool {
  swarm.beats(favorite, site)
    and swarm.sites().all(rival => swarm.first_choices(site) <= swarm.first_choices(rival))
}
