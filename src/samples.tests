// Swarms that several modules' tests use.
import random
import ./swarm { Group, SiteCount, Swarm, first_sites }

// Worked by hand: 0 beats 2 and 3, 1 beats 0, 2 beats 1, and 3 beats 1 and 2. Site 3 is nobody's
// first choice.
pub fn nine_bees() -> Swarm {
  groups = [
    Group { size: 4, ranking: [0, 3, 2, 1] },
    Group { size: 2, ranking: [2, 3, 1, 0] },
    Group { size: 3, ranking: [1, 0, 3, 2] },
  ]
  Swarm.of(4, groups) else panic("the sample is valid")
}

pub fn shuffled_swarm(site_count: SiteCount, seed: Int) -> Swarm {
  var rng = random.new(seed), groups = List<Group>()
  for size in [2, 3, 4, 5, 7] {
    var ranking = first_sites(site_count)
    rng.shuffle(edit ranking)
    groups.push(Group { size, ranking })
  }

  Swarm.of(site_count, groups) else panic("the sample is valid")
}
