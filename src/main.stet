// Reads the options, makes one puzzle or a class set, and turns a failure into an exit code.
import cli
import io
import ./class_set
import ./one_puzzle
import ./recipe { Recipe }
import ./roster
import ./saved_set { InTheWay }
import ./sizes { GroupCount, fewest_bees, most_bees }
import ./swarm { SiteCount }

// Makes a voting puzzle, and saves its sheet and its key as SVG.
data Options {
  seed: Seed?,             // the puzzle's number, to make it again (default: a random one)
  sites: SiteCount = 6,    // how many nest sites
  groups: GroupCount = 5,  // how many groups of scouts
  bees: Text?,             // how many bees in all, such as 25 to 65 with 5 groups (default: any)
  out: cli.File?,          // the folder to save in (default: this one)
  class: cli.File?,        // a list of names, one to a line, to make a puzzle for each
}

Options is cli.Cli {
  bees as "--bees N", out as "-o --out FOLDER", class as "--class FILE"
}

type Seed = Int where it >= 0

// The option is read as text, so that even a number too large for an Int is told the range.
fn read_bee_count(text: Str, group_count: GroupCount) -> Int {
  fewest = fewest_bees(group_count)
  most = most_bees(group_count)
  if text.to_int() is some(count) and fewest <= count <= most { return count }
  fail cli.invalid(
    "rig-the-vote",
    "--bees has to be a whole number from {fewest} to {most} with {group_count} groups",
  )
}

fn read_recipe(options: Options) -> Recipe {
  seed = options.seed else Random.below(1_000_000)
  recipe = Recipe { seed, site_count: options.sites, group_count: options.groups }
  text = options.bees else return recipe
  Recipe { ..recipe, bee_count: read_bee_count(text, options.groups) }
}

fn main() -> u8 {
  options = cli.read<Options>("rig-the-vote") catch e { return cli.report(e) }
  recipe = read_recipe(options) catch e { return cli.report(e) }
  folder: Path = options.out?.path() else "."
  if options.class is some(list) {
    class_set.run(list.path(), recipe, folder) catch e {
      return match e {
        roster.Problem(problem) => io.report(2, "rig-the-vote: {list}: {problem}")
        InTheWay(obstacle) => io.report(1, "rig-the-vote: {obstacle}")
        io.Error(error) => io.report(1, "rig-the-vote: {error}")
      }
    }
  } else {
    one_puzzle.run(recipe, folder) catch e { return io.report(1, "rig-the-vote: {e}") }
  }

  0
}
