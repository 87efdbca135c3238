// Decides which pupil gets which puzzle.
import ./bracket { differs_only_by_swaps, distinct_brackets }
import ./invent { Recipe, invent }
import ./puzzle { Puzzle }
import ./swarm { SiteCount, first_sites }

pub type Pupil { pub readonly name: Text, pub readonly recipe: Recipe, pub readonly puzzle: Puzzle }

fn Pupil.new(name: Str, recipe: Recipe) -> Pupil { Pupil { name, recipe, puzzle: invent(recipe) } }

// This many pupils in a row can all have different answers, and no more.
pub fn bracket_count(site_count: SiteCount) -> Size {
  distinct_brackets(first_sites(site_count)).size
}

// Gives each name a puzzle of the size that `first` has, beginning with that one.
pub fn deal(names: [Text], first: Recipe) -> List<Pupil> {
  reach = bracket_count(first.site_count) - 1
  var pupils = List<Pupil>(), recipe = first
  for name in names {
    pupil = with_new_answer(name, recipe, pupils.last_items(reach))
    recipe = following(pupil.recipe)
    pupils.push(pupil)
  }

  pupils
}

// Tries each number from `start` on, until its answer is none of the neighbors' answers.
fn with_new_answer(name: Str, start: Recipe, neighbors: [Pupil]) -> Pupil {
  var pupil = Pupil(name, start)
  while neighbors.any(other => differs_only_by_swaps(pupil.puzzle.answer, other.puzzle.answer)) {
    pupil = Pupil(name, following(pupil.recipe))
  }

  pupil
}

fn following(recipe: Recipe) -> Recipe {
  Recipe { ..recipe, seed: if recipe.seed == Int.max_value() { 0 } else { recipe.seed + 1 } }
}
