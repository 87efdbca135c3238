// A puzzle that keeps the spec's promises. Only `Puzzle.of` can make one, and it checks them. What
// else the search guarantees, such as the groups' sizes, is in the claims of `invent`.
import ./bracket { champion, champion_of, differs_only_by_swaps, is_same_bracket }
import ./bracket {
  has_each_bracket_once, is_drawn_from, seating_all_the_sites, swaps_keep_the_champion,
  times_listed,
}
import ./contests { has_same_contests, same_contests_is_same_bracket }
import ./swarm {
  Site, Swarm, bees_ranking_first, has_each_site_once, leads_alone, lists_each_site_once,
}

pub type Puzzle {
  pub readonly swarm: Swarm,
  pub readonly outsider: Site,  // the site that the reader has to make win
  pub readonly answer: List<Site>,
  pub readonly favorite: Site,
  pub readonly other_order: List<Site>,  // the key shows it beside the answer, for contrast
}
  claim has_each_site_once(@answer, @swarm.site_count)
  claim champion_of(@swarm.groups, @answer) == @outsider
  claim wins_only_by(@swarm, @outsider, @answer, [])
  claim any rival: Site {
    rival < @swarm.site_count
      and bees_ranking_first(@swarm.groups, rival) > bees_ranking_first(@swarm.groups, @outsider)
  }
  claim crowns_the_favorite(@swarm, @favorite, @other_order)

// That site has more first choices than any other, and it wins that bracket.
pub spec fn crowns_the_favorite(swarm: Swarm, favorite: Site, seats: [Site]) -> Bool {
  leads_alone(swarm, favorite)
    and has_each_site_once(seats, swarm.site_count)
    and champion_of(swarm.groups, seats) == favorite
}

// Of the brackets that begin with `seated`, the outsider wins none but `answer` and its swaps.
pub spec fn wins_only_by(swarm: Swarm, outsider: Site, answer: [Site], seated: [Site]) -> Bool {
  every seats: List<Site> {
    if has_each_site_once(seats, swarm.site_count) and seated.is_prefix_of(seats) {
      champion_of(swarm.groups, seats) != outsider or is_same_bracket(seats, answer)
    }
  }
}

// A teacher who marks by the key accepts every bracket that makes the outsider win, and no other.
pub proof fn the_key_marks_fairly(puzzle: Puzzle, seats: List<Site>) {
  require has_each_site_once(seats, puzzle.swarm.site_count)
  claim has_same_contests(puzzle.swarm.groups, seats, puzzle.answer)
    == (champion_of(puzzle.swarm.groups, seats) == puzzle.outsider)

  same_contests_is_same_bracket(puzzle.swarm, seats, puzzle.answer)

  // A swap of the answer wins too, and the Puzzle's own claim says that nothing else does.
  if is_same_bracket(seats, puzzle.answer) {
    swaps_keep_the_champion(puzzle.swarm, seats, puzzle.answer)
  }
}

// The key prints "just 1 of the N brackets" without counting the outsider's wins.
pub proof fn the_outsider_wins_just_one(puzzle: Puzzle, brackets: [List<Site>]) {
  require has_each_bracket_once(brackets, puzzle.swarm.sites())
  claim brackets.count(seats => champion_of(puzzle.swarm.groups, seats) == puzzle.outsider) == 1

  prove times_listed(brackets, puzzle.answer) == 1
  prove every seats in brackets {
    (champion_of(puzzle.swarm.groups, seats) == puzzle.outsider)
      == is_same_bracket(seats, puzzle.answer)
  } by {
    seating_all_the_sites(seats, puzzle.swarm.sites(), puzzle.swarm.site_count)
    if is_same_bracket(seats, puzzle.answer) {
      swaps_keep_the_champion(puzzle.swarm, seats, puzzle.answer)
    }
  }
}

pub type Flaw = bad_seating | outsider_loses | outsider_leads | second_answer

pub spec fn is_sound(swarm: Swarm, outsider: Site, answer: [Site]) -> Bool {
  has_each_site_once(answer, swarm.site_count)
    and champion_of(swarm.groups, answer) == outsider
    and wins_only_by(swarm, outsider, answer, [])
    and any rival in 0..swarm.site_count {
      bees_ranking_first(swarm.groups, rival) > bees_ranking_first(swarm.groups, outsider)
    }
}

pub fn Puzzle.of(
  swarm: Swarm,
  outsider: Site,
  answer: [Site],
  favorite: Site,
  other_order: [Site],
) -> Puzzle {
  proved require crowns_the_favorite(swarm, favorite, other_order)
  claim if succeeds {
    result.swarm == swarm
      and result.outsider == outsider
      and result.answer == answer
      and result.favorite == favorite
      and result.other_order == other_order
  }

  // A sound puzzle is never refused.
  claim succeeds == is_sound(swarm, outsider, answer)

  check_sound(swarm, outsider, answer)
  Puzzle { swarm, outsider, answer, favorite, other_order }
}

fn check_sound(swarm: Swarm, outsider: Site, answer: [Site]) {
  claim succeeds == is_sound(swarm, outsider, answer)

  if not lists_each_site_once(answer, swarm.site_count) { fail Flaw.bad_seating }
  if champion(swarm, answer) != outsider { fail Flaw.outsider_loses }
  if not swarm.sites().any(rival => swarm.first_choices(rival) > swarm.first_choices(outsider)) {
    fail Flaw.outsider_leads
  }

  if has_second_answer(swarm, outsider, answer, []) { fail Flaw.second_answer }
}

// Tries every way to fill the remaining seats, which is 40,320 at most. It doesn't use
// `distinct_brackets`, so a bracket that's missing from that list can't hide a second answer.
fn has_second_answer(swarm: Swarm, outsider: Site, answer: [Site], seated: [Site]) -> Bool {
  proved require is_drawn_from(seated, swarm.sites())
  claim result == not wins_only_by(swarm, outsider, answer, seated)

  if seated.size == swarm.site_count {
    proof pigeonhole_in_range(seated, site => site, 0, swarm.site_count)
    return champion(swarm, seated) == outsider and not differs_only_by_swaps(seated, answer)
  }

  for next in 0..swarm.site_count {
    // No site that has been tried in the next seat leads to a second answer.
    invariant every tried in 0..next {
      seated.has(tried) or wins_only_by(swarm, outsider, answer, seated + [Site(tried)])
    }

    if seated.has(next) { continue }
    if has_second_answer(swarm, outsider, answer, seated + [Site(next)]) { return true }
  }

  proof some_site_is_next(swarm, outsider, answer, seated)
  false
}

// Every way to finish a bracket puts some unseated site in its next seat.
proof fn some_site_is_next(swarm: Swarm, outsider: Site, answer: [Site], seated: [Site]) {
  require seated.size != swarm.site_count
  require every next in 0..swarm.site_count {
    seated.has(next) or wins_only_by(swarm, outsider, answer, seated + [Site(next)])
  }

  claim wins_only_by(swarm, outsider, answer, seated)

  prove every seats: List<Site> {
    if has_each_site_once(seats, swarm.site_count) and seated.is_prefix_of(seats) {
      champion_of(swarm.groups, seats) != outsider or is_same_bracket(seats, answer)
    }
  } by {
    next = seats[seated.size]
    prove not seated.has(next)
  }
}
