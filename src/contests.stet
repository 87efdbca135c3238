// The key tells the teacher to mark an answer by its contests and their rounds. These proofs show
// that this is the same as comparing brackets up to swaps, which is what the other claims do.
import ./bracket { champion_of, is_same_bracket, swaps_keep_the_champion }
import ./swarm { Group, Site, Swarm, has_each_site_once, has_no_repeats, no_vote_is_tied }

// Rounds are counted back from the final, which is 0. So a round is one row of the printed bracket.
pub spec data Contest { round: Int, site: Site, rival: Site }

// Whether the two sites meet in that round, whichever side each is written on.
pub spec fn is_held(groups: [Group], seats: [Site], contest: Contest) -> Bool {
  claim if result {
    contest.round >= 0 and seats.has(contest.site) and seats.has(contest.rival)
  }

  decreases seats.size

  if seats.size <= 1 { return false }
  middle = (seats.size + 1) / 2
  if contest.round == 0 {
    left = champion_of(groups, seats[..middle])
    right = champion_of(groups, seats[middle..])
    return (contest.site == left and contest.rival == right)
      or (contest.site == right and contest.rival == left)
  }

  in_half = Contest { ..contest, round: contest.round - 1 }
  is_held(groups, seats[..middle], in_half) or is_held(groups, seats[middle..], in_half)
}

pub spec fn has_same_contests(groups: [Group], a: [Site], b: [Site]) -> Bool {
  every contest: Contest { is_held(groups, a, contest) == is_held(groups, b, contest) }
}

pub proof fn same_contests_is_same_bracket(swarm: Swarm, a: [Site], b: [Site]) {
  require has_each_site_once(a, swarm.site_count), has_each_site_once(b, swarm.site_count)
  claim has_same_contests(swarm.groups, a, b) == is_same_bracket(a, b)

  if is_same_bracket(a, b) {
    prove every contest: Contest {
      is_held(swarm.groups, a, contest) == is_held(swarm.groups, b, contest)
    } by {
      swaps_keep_the_contest(swarm, a, b, contest)
    }
  }

  if has_same_contests(swarm.groups, a, b) {
    the_final_decides(swarm, a, b)
    contests_fix_the_bracket(swarm.groups, a, b)
  }
}

proof fn swaps_keep_the_contest(swarm: Swarm, a: [Site], b: [Site], contest: Contest) {
  require is_same_bracket(a, b), every site in a { site < swarm.site_count }
  claim is_held(swarm.groups, a, contest) == is_held(swarm.groups, b, contest)
  decreases a.size

  if a.size <= 1 { return }
  middle = (a.size + 1) / 2
  in_half = Contest { ..contest, round: contest.round - 1 }

  // Matching halves send the same sites to the final, and hold the same contests before it.
  if is_same_bracket(a[..middle], b[..middle]) and is_same_bracket(a[middle..], b[middle..]) {
    swaps_keep_the_champion(swarm, a[..middle], b[..middle])
    swaps_keep_the_champion(swarm, a[middle..], b[middle..])
    swaps_keep_the_contest(swarm, a[..middle], b[..middle], in_half)
    swaps_keep_the_contest(swarm, a[middle..], b[middle..], in_half)
  } else {
    swaps_keep_the_champion(swarm, a[..middle], b[middle..])
    swaps_keep_the_champion(swarm, a[middle..], b[..middle])
    swaps_keep_the_contest(swarm, a[..middle], b[middle..], in_half)
    swaps_keep_the_contest(swarm, a[middle..], b[..middle], in_half)
  }
}

spec fn final_of(groups: [Group], seats: [Site]) -> Contest {
  middle = (seats.size + 1) / 2
  Contest {
    round: 0,
    site: champion_of(groups, seats[..middle]),
    rival: champion_of(groups, seats[middle..]),
  }
}

proof fn the_final_decides(swarm: Swarm, a: [Site], b: [Site]) {
  require has_each_site_once(a, swarm.site_count), has_same_contests(swarm.groups, a, b)
  claim champion_of(swarm.groups, a) == champion_of(swarm.groups, b)

  final = final_of(swarm.groups, a)

  // Both brackets hold this final, and it has the same winner whichever way round it's written.
  prove is_held(swarm.groups, a, final) and is_held(swarm.groups, b, final)
  if final.site != final.rival { no_vote_is_tied(swarm, final.site, final.rival) }
}

// Each site that's in both brackets meets the same rivals in the same rounds.
spec fn agree_on_shared_sites(groups: [Group], a: [Site], b: [Site]) -> Bool {
  every contest: Contest {
    if a.has(contest.site) and b.has(contest.site) {
      is_held(groups, a, contest) == is_held(groups, b, contest)
    }
  }
}

// Works back from the champion, who met the same rival in both finals.
proof fn contests_fix_the_bracket(groups: [Group], a: [Site], b: [Site]) {
  require a.size > 0, b.size > 0, has_no_repeats(a), has_no_repeats(b)
  require champion_of(groups, a) == champion_of(groups, b), agree_on_shared_sites(groups, a, b)
  claim is_same_bracket(a, b)
  decreases a.size

  if a.size > 1 { prove is_held(groups, b, last_contest(groups, a)) }
  if b.size > 1 { prove is_held(groups, a, last_contest(groups, b)) }
  if a.size == 1 { return }

  a_left = a[..(a.size + 1) / 2]
  a_right = a[(a.size + 1) / 2..]
  b_left = b[..(b.size + 1) / 2]
  b_right = b[(b.size + 1) / 2..]

  // Each half is paired with the one that sends the same site to the other bracket's final.
  if champion_of(groups, a_left) == champion_of(groups, b_left) {
    halves_agree(groups, a, b, a_left, b_left)
    halves_agree(groups, a, b, a_right, b_right)
    contests_fix_the_bracket(groups, a_left, b_left)
    contests_fix_the_bracket(groups, a_right, b_right)
  } else {
    halves_agree(groups, a, b, a_left, b_right)
    halves_agree(groups, a, b, a_right, b_left)
    contests_fix_the_bracket(groups, a_left, b_right)
    contests_fix_the_bracket(groups, a_right, b_left)
  }
}

// The final, from its winner's side.
spec fn last_contest(groups: [Group], seats: [Site]) -> Contest {
  final = final_of(groups, seats)
  if final.site == champion_of(groups, seats) { return final }
  Contest { round: 0, site: final.rival, rival: final.site }
}

spec fn is_half_of(half: [Site], seats: [Site]) -> Bool {
  seats.size > 1
    and (half == seats[..(seats.size + 1) / 2] or half == seats[(seats.size + 1) / 2..])
}

proof fn halves_agree(groups: [Group], a: [Site], b: [Site], a_half: [Site], b_half: [Site]) {
  require has_no_repeats(a), has_no_repeats(b), is_half_of(a_half, a), is_half_of(b_half, b)
  require agree_on_shared_sites(groups, a, b)
  claim agree_on_shared_sites(groups, a_half, b_half)

  prove every contest: Contest {
    if a_half.has(contest.site) and b_half.has(contest.site) {
      is_held(groups, a_half, contest) == is_held(groups, b_half, contest)
    }
  } by {
    held_in_own_half(groups, a, a_half, contest)
    held_in_own_half(groups, b, b_half, contest)
  }
}

// Until the final, a site only plays in its own half.
proof fn held_in_own_half(groups: [Group], seats: [Site], half: [Site], contest: Contest) {
  require has_no_repeats(seats), is_half_of(half, seats), half.has(contest.site)
  claim seats.has(contest.site)
  claim is_held(groups, half, contest)
    == (contest.round >= 0
      and is_held(groups, seats, Contest { ..contest, round: contest.round + 1 }))
}
