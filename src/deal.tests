import ./bracket { champion }
import ./notation { written }
import ./sizes { GroupCount }

fn class_of(size: Size, first: Recipe) -> List<Pupil> {
  deal(List.filled_by(size, at => "Pupil {at + 1}"), first)
}

fn numbers(pupils: [Pupil]) -> List<Int> { pupils.map(pupil => pupil.recipe.seed) }

test "a number is skipped if its answer is a neighbor's" {
  expect numbers(class_of(4, Recipe { seed: 34, site_count: 5, group_count: 4 }))
    == [34, 35, 36, 38]
}

test "with three brackets, an answer comes round again at every third pupil" {
  pupils = class_of(7, Recipe { seed: 1, site_count: 4, group_count: 3 })
  expect numbers(pupils) == [1, 2, 4, 5, 6, 8, 16]
}

test "after the largest number comes 0" {
  largest = Int.max_value()
  pupils = class_of(3, Recipe { seed: largest - 1, site_count: 7, group_count: 3 })
  expect numbers(pupils) == [largest - 1, largest, 0]
}

test "a copied bracket loses, unless it comes from as many places away as there are brackets" {
  (site_count, brackets) = each((4, 3), (5, 30))
  pupils = class_of(40, Recipe { seed: 0, site_count, group_count: 5 })
  for my_place, me in pupils {
    for their_place, them in pupils {
      wins = champion(me.puzzle.swarm, them.puzzle.answer) == me.puzzle.outsider
      expect wins == ((my_place - their_place) % brackets == 0)
    }
  }
}

type ClassSize = Int where 1 <= it <= 8

test "the numbers are those of a plain walk up from the seed" (
  seed: u32,
  group_count: GroupCount,
  size: ClassSize,
) {
  first = Recipe { seed, site_count: 4, group_count }
  var expected = List<Int>(), answers = List<Text>(), number = first.seed
  while expected.size < size {
    answer = written(invent(Recipe { ..first, seed: number }).answer)
    if not answers.last_items(2).has(answer) {
      expected.push(number)
      answers.push(answer)
    }

    number += 1
  }

  expect numbers(class_of(size, first)) == expected
}

test "adding names changes nobody else's puzzle" (seed: Int, size: ClassSize, added: ClassSize) {
  first = Recipe { seed, site_count: 4, group_count: 3 }
  expect class_of(size + added, first)[..size] == class_of(size, first)
}
