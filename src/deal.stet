// Decides which pupil gets which puzzle.
import ./bracket {
  champion_of, differs_only_by_swaps, distinct_brackets, has_each_bracket_once, is_same_bracket,
}
import ./contests { same_contests_is_same_bracket }
import ./invent { has_right_total, invent }
import ./puzzle { Puzzle }
import ./recipe { Recipe }
import ./swarm { Site, SiteCount, first_sites, has_each_site_once }

pub type Pupil { pub readonly name: Text, pub readonly recipe: Recipe, pub readonly puzzle: Puzzle }
  // It's the puzzle that the pupil's number makes alone.
  claim @puzzle == invent(@recipe)

fn Pupil.new(name: Str, recipe: Recipe) -> Pupil { Pupil { name, recipe, puzzle: invent(recipe) } }

// This many pupils in a row can all have different answers, and no more.
pub fn bracket_count(site_count: SiteCount) -> Size {
  claim any brackets: List<List<Site>> {
    has_each_bracket_once(brackets, first_sites(site_count)) and result == brackets.size
  }

  distinct_brackets(first_sites(site_count)).size
}

pub spec fn has_size_of(pupil: Pupil, recipe: Recipe) -> Bool {
  pupil.recipe.site_count == recipe.site_count
    and pupil.recipe.group_count == recipe.group_count
    and pupil.recipe.bee_count == recipe.bee_count
    and pupil.puzzle.swarm.site_count == recipe.site_count
    and has_right_total(pupil.puzzle.swarm.groups, recipe)
}

// Pupils who are fewer than `places` apart have different answers, apart from swaps.
pub spec fn answers_differ_within(pupils: [Pupil], places: Int) -> Bool {
  every later in 0..pupils.size {
    every earlier in 0..later {
      later - earlier >= places
        or not is_same_bracket(pupils[later].puzzle.answer, pupils[earlier].puzzle.answer)
    }
  }
}

pub spec fn wins(puzzle: Puzzle, seats: [Site]) -> Bool {
  champion_of(puzzle.swarm.groups, seats) == puzzle.outsider
}

pub spec fn no_bracket_wins_both(mine: Puzzle, theirs: Puzzle) -> Bool {
  every seats: List<Site> {
    if has_each_site_once(seats, mine.swarm.site_count) {
      not (wins(mine, seats) and wins(theirs, seats))
    }
  }
}

// Gives each name a puzzle of the size that `first` has, beginning with that one.
pub fn deal(names: [Text], first: Recipe) -> List<Pupil> {
  claim result.size == names.size
  claim every at in 0..names.size {
    result[at].name == names[at] and has_size_of(result[at], first)
  }

  claim if names.size > 0 { result[0].recipe == first }
  claim answers_differ_within(result, bracket_count(first.site_count))

  // Copying never pays, unless two pupils are as many places apart as there are brackets.
  claim every later in 0..result.size {
    every earlier in 0..later {
      later - earlier >= bracket_count(first.site_count)
        or no_bracket_wins_both(result[later].puzzle, result[earlier].puzzle)
    }
  }

  reach = bracket_count(first.site_count) - 1
  var pupils = List<Pupil>(), recipe = first
  for at, name in names {
    invariant pupils.size == at and (at > 0 or recipe == first)
    invariant recipe.site_count == first.site_count and recipe.group_count == first.group_count
    invariant recipe.bee_count == first.bee_count
    invariant every done in 0..at {
      pupils[done].name == names[done] and has_size_of(pupils[done], first)
    }

    // Each new pupil only has to differ from the last `reach` pupils to keep this true.
    invariant answers_differ_within(pupils, reach + 1)

    pupil = with_new_answer(name, recipe, pupils.last_items(reach))
    recipe = following(pupil.recipe)
    pupils.push(pupil)
  }

  prove every later in 0..pupils.size {
    every earlier in 0..later {
      if later - earlier <= reach {
        no_bracket_wins_both(pupils[later].puzzle, pupils[earlier].puzzle)
      }
    }
  } by {
    different_answers_share_no_bracket(pupils[later].puzzle, pupils[earlier].puzzle)
  }

  pupils
}

// Tries each number from `start` on, until its answer is none of the neighbors' answers.
fn with_new_answer(name: Str, start: Recipe, neighbors: [Pupil]) -> Pupil {
  claim result.name == name and has_size_of(result, start)
  claim every other in neighbors {
    not is_same_bracket(result.puzzle.answer, other.puzzle.answer)
  }

  claim if neighbors.is_empty() { result.recipe == start }

  var pupil = Pupil(name, start)
  while neighbors.any(other => differs_only_by_swaps(pupil.puzzle.answer, other.puzzle.answer)) {
    // Only the number changes, and only if there's a neighbor to clash with.
    invariant pupil.name == name and has_size_of(pupil, start)
    invariant not neighbors.is_empty() or pupil.recipe == start

    pupil = Pupil(name, following(pupil.recipe))
  }

  pupil
}

fn following(recipe: Recipe) -> Recipe {
  Recipe { ..recipe, seed: if recipe.seed == Int.max_value() { 0 } else { recipe.seed + 1 } }
}

proof fn different_answers_share_no_bracket(mine: Puzzle, theirs: Puzzle) {
  require mine.swarm.site_count == theirs.swarm.site_count
  require not is_same_bracket(mine.answer, theirs.answer)
  claim no_bracket_wins_both(mine, theirs)

  prove every seats: List<Site> {
    if has_each_site_once(seats, mine.swarm.site_count) {
      not (wins(mine, seats) and wins(theirs, seats))
    }
  } by {
    // A bracket that won both puzzles would have the same contests as my answer,
    same_contests_is_same_bracket(mine.swarm, seats, mine.answer)

    // and as theirs,
    same_contests_is_same_bracket(mine.swarm, seats, theirs.answer)

    // so the two answers would be the same bracket.
    same_contests_is_same_bracket(mine.swarm, mine.answer, theirs.answer)
  }
}
