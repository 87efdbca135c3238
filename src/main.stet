// Reads the options, invents a puzzle and saves its pages.
import cli
import io
import ./invent { GroupCount, Recipe, invent }
import ./key { key }
import ./sheet { sheet }
import ./swarm { SiteCount }

// Makes a voting puzzle, and saves its sheet and its key as SVG.
data Options {
  seed: Seed?,             // the puzzle's number, to make it again (default: a random one)
  sites: SiteCount = 6,    // how many nest sites
  groups: GroupCount = 5,  // how many groups of scouts
  out: cli.File?,          // the folder to save in (default: this one)
}

Options is cli.Cli { out as "-o --out FOLDER" }

type Seed = Int where it >= 0

fn save_puzzle(recipe: Recipe, folder: Path) {
  // Nothing is removed, so the sheet stays if the key can't be saved.
  claim never uses files except [io.make_folders, io.save]

  // It only reports success once both pages are saved.
  claim if succeeds { io.save.calls.size == 2 and not (io.save failed _) }

  puzzle = invent(recipe)
  io.make_folders(folder)

  // The name holds the whole recipe, so one puzzle's page never replaces another's.
  stem = "bees-{recipe.seed}-{recipe.site_count}x{recipe.group_count}"
  sheet_path: Path = "{folder}/{stem}-sheet.svg"
  key_path: Path = "{folder}/{stem}-key.svg"
  io.save(sheet_path, sheet(puzzle.swarm, puzzle.outsider).to_svg(recipe))
  io.save(key_path, key(puzzle).to_svg(recipe))
  Console.print("{sheet_path}\n{key_path}")
}

fn main() -> u8 {
  options = cli.read<Options>("rig-the-vote") catch e { return cli.report(e) }
  seed = options.seed else Random.below(1_000_000)
  recipe = Recipe { seed, site_count: options.sites, group_count: options.groups }
  folder: Path = options.out?.path() else "."
  save_puzzle(recipe, folder) catch e { return io.report(1, "rig-the-vote: {e}") }

  0
}
