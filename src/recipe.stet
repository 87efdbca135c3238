// What a puzzle is made from, and how that's written in files' names and at the foot of pages.
import ./sizes { GroupCount, fewest_bees, most_bees }
import ./swarm { SiteCount }

// The same recipe always gives the same puzzle.
pub data Recipe {
  seed: Int,
  site_count: SiteCount,
  group_count: GroupCount,
  bee_count: Int? = none,  // none leaves the total to chance
} where bee_count is not some(bees) or fewest_bees(group_count) <= bees <= most_bees(group_count)

// These two give all of a recipe but its number, for a file's name and for a page's foot.
pub fn Recipe.size_code(self) -> Text {
  bees = if @bee_count is some(count) { "x{count}" } else { "" }
  "{@site_count}x{@group_count}{bees}"
}

pub fn Recipe.size_in_words(self) -> Text {
  bees = if @bee_count is some(count) { " · {count} bees" } else { "" }
  "{@site_count} sites · {@group_count} groups{bees}"
}

pub fn Recipe.foot(self) -> Text { "Puzzle {@seed} · {@size_in_words()}" }
