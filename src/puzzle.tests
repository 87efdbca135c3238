import ./bracket { distinct_brackets }
import ./samples { nine_bees, shuffled_swarm }
import ./swarm { Group }

test "a sound puzzle is accepted, whichever way its answer is swapped" {
  answer: List<Site> = each([0, 1, 2, 3], [3, 2, 1, 0], [1, 0, 2, 3])
  expect Puzzle.of(nine_bees(), 3, answer, favorite: 0, other_order: [0, 2, 1, 3]).answer == answer
}

test "an answer has to seat each site once, and has to work" {
  expect check_sound(nine_bees(), 3, []) fails :bad_seating
  expect check_sound(nine_bees(), 3, [1, 1, 2, 3]) fails :bad_seating
  expect check_sound(nine_bees(), 3, [0, 2, 1, 3]) fails :outsider_loses
}

test "the site with the most first choices is no outsider" {
  expect check_sound(nine_bees(), 0, [0, 2, 1, 3]) fails :outsider_leads
}

test "nor is a site that shares the most first choices" {
  groups = [
    Group { size: 3, ranking: [0, 3, 2, 1] },
    Group { size: 3, ranking: [3, 2, 1, 0] },
    Group { size: 3, ranking: [1, 0, 3, 2] },
  ]
  bees = Swarm.of(4, groups) else panic("the sample is valid")
  expect check_sound(bees, 3, [0, 1, 2, 3]) fails :outsider_leads
}

test "a winning bracket is accepted just when it's the only one" {
  bees = shuffled_swarm(each(4, 5, 6), each(0..20))
  brackets = distinct_brackets(bees.sites())
  for site in bees.sites() {
    if bees.sites().all(rival => bees.first_choices(rival) <= bees.first_choices(site)) { continue }

    wins = brackets.filter(seats => champion(bees, seats) == site)
    if wins.size == 1 { expect check_sound(bees, site, wins[0]) succeeds }
    if wins.size > 1 { expect check_sound(bees, site, wins[0]) fails :second_answer }
  }
}
