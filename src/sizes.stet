// How many bees each group may have, and the ways to share a total among the groups.
import ./swarm { GroupSize }

// It takes three groups for votes to go round in a circle, and seven ballots fill the page.
pub type GroupCount = Int where 3 <= it <= 7

// Small enough to add up in one's head.
pub const group_sizes: List<GroupSize> = [3, 4, 5, 6, 7, 8, 9, 10, 11, 12, 13, 14, 15]

// No two groups have the same size, so these are the totals of the smallest and the largest sizes.
pub fn fewest_bees(group_count: GroupCount) -> Int {
  group_sizes.first_items(group_count).sum(size => Int(size))
}

pub fn most_bees(group_count: GroupCount) -> Int {
  group_sizes.last_items(group_count).sum(size => Int(size))
}

// There's a size for each group, from 3 to 15, and no two are the same.
pub spec fn are_allowed_sizes(sizes: [GroupSize], group_count: Int) -> Bool {
  sizes.size == group_count and every i in 0..sizes.size {
    3 <= sizes[i] <= 15 and every j in 0..i { sizes[j] != sizes[i] }
  }
}

// Returns each way to share the bees among groups of different sizes, smallest group first. Puzzles
// pick from this list by position, so its order can never change.
pub fn sharings(bee_count: Int, group_count: GroupCount) -> List<List<GroupSize>> {
  claim every sizes in result {
    are_allowed_sizes(sizes, group_count) and sizes.sum() == bee_count
  }

  sharings_from(group_sizes, bee_count, group_count)
}

fn sharings_from(allowed: [GroupSize], bee_count: Int, group_count: Size) -> List<List<GroupSize>> {
  proved require are_allowed_sizes(allowed, allowed.size)
  claim every sizes in result {
    are_allowed_sizes(sizes, group_count)
      and sizes.sum() == bee_count
      and every size in sizes { allowed.has(size) }
  }

  if group_count == 0 {
    return if bee_count == 0 { [[]] } else { [] }
  }

  if allowed.is_empty() or allowed[0] > bee_count { return [] }

  rests = sharings_from(allowed[1..], bee_count - allowed[0], group_count - 1)
  with_first = rests.map(rest => allowed[..1] + rest)
  without_first = sharings_from(allowed[1..], bee_count, group_count)
  with_first + without_first
}
