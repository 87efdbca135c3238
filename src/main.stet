// Reads the options, invents a puzzle or a class set, and saves its pages.
import cli
import io
import ./booklet
import ./deal { bracket_count, deal }
import ./invent { invent }
import ./key { key }
import ./marking { gradebook_line, marking_page }
import ./recipe { Recipe }
import ./roster
import ./saved_set { InTheWay, check_replaceable }
import ./sheet { sheet }
import ./sizes { GroupCount, fewest_bees, most_bees }
import ./swarm { SiteCount }

// Makes a voting puzzle, and saves its sheet and its key as SVG.
data Options {
  seed: Seed?,             // the puzzle's number, to make it again (default: a random one)
  sites: SiteCount = 6,    // how many nest sites
  groups: GroupCount = 5,  // how many groups of scouts
  bees: Text?,             // how many bees in all, such as 25 to 65 with 5 groups (default: any)
  out: cli.File?,          // the folder to save in (default: this one)
  class: cli.File?,        // a list of names, one to a line, to make a puzzle for each
}

Options is cli.Cli {
  bees as "--bees N", out as "-o --out FOLDER", class as "--class FILE"
}

type Seed = Int where it >= 0

// The option is read as text, so that even a number too large for an Int is told the range.
fn read_bee_count(text: Str, group_count: GroupCount) -> Int {
  fewest = fewest_bees(group_count)
  most = most_bees(group_count)
  if text.to_int() is some(count) and fewest <= count <= most { return count }
  fail cli.invalid(
    "rig-the-vote",
    "--bees has to be a whole number from {fewest} to {most} with {group_count} groups",
  )
}

fn read_recipe(options: Options) -> Recipe {
  seed = options.seed else Random.below(1_000_000)
  recipe = Recipe { seed, site_count: options.sites, group_count: options.groups }
  text = options.bees else return recipe
  Recipe { ..recipe, bee_count: read_bee_count(text, options.groups) }
}

fn save_puzzle(recipe: Recipe, folder: Path) {
  // Nothing is removed, so the sheet stays if the key can't be saved.
  claim never uses files except [io.make_folders, io.save]

  // It only reports success once both pages are saved.
  claim if succeeds { io.save.calls.size == 2 and not (io.save failed _) }

  puzzle = invent(recipe)
  io.make_folders(folder)

  // The name holds the whole recipe, so one puzzle's page never replaces another's.
  stem = "bees-{recipe.seed}-{recipe.size_code()}"
  sheet_path: Path = "{folder}/{stem}-sheet.svg"
  key_path: Path = "{folder}/{stem}-key.svg"
  io.save(sheet_path, sheet(puzzle.swarm, puzzle.outsider).render(recipe.foot()).xml())
  io.save(key_path, key(puzzle).render(recipe.foot()).xml())
  Console.print("{sheet_path}\n{key_path}")
}

fn save_class_set(names: [Text], first: Recipe, folder: Path) {
  // Nothing is removed, so a failed save leaves the files that were saved before it.
  claim never uses files except [files.read, io.make_folders, io.lock, io.save]

  // No file is saved until it has passed its check, and so have the other two.
  claim before io.save(path, _) {
    check_replaceable(path, _, _) returned _
      and check_replaceable.calls.size == 3
      and check_replaceable never failed
  }

  // It takes its turn with other runs before it looks at any file.
  claim before check_replaceable(_, _, _) { io.lock returned _ }

  // It only reports success, or prints anything, once all three files are saved.
  claim if succeeds { io.save.calls.size == 3 and not (io.save failed _) }
  claim if fails { Console.print never called }

  pupils = deal(names, first)
  io.make_folders(folder)

  stem = "class-{first.seed}-{first.size_code()}"
  sheets_path: Path = "{folder}/{stem}-sheets.html"
  keys_path: Path = "{folder}/{stem}-keys.html"
  marking_path: Path = "{folder}/{stem}-marking.svg"

  // Other runs wait from the first check to the last save. Each file then only gains pupils from
  // one list, so the three agree even if a save fails.
  lock = io.lock("{folder}/")
  check_replaceable(sheets_path, :sheets, pupils)
  check_replaceable(keys_path, :keys, pupils)
  check_replaceable(marking_path, :marking, pupils)
  io.save(sheets_path, booklet.sheets(pupils))
  io.save(keys_path, booklet.keys(pupils))
  io.save(marking_path, marking_page(pupils, first))
  _ = take lock

  for pupil in pupils { Console.print(gradebook_line(pupil)) }
  Console.print("{sheets_path}\n{keys_path}\n{marking_path}")
}

fn make_class_set(list: Path, first: Recipe, folder: Path) {
  // A list that's refused, or can't be read, saves nothing.
  claim before io.make_folders(_) { roster.names returned _ }
  claim before io.save(_, _) { roster.names returned _ }

  names = roster.names(io.read(list))
  save_class_set(names, first, folder)

  brackets = bracket_count(first.site_count)
  if names.size > brackets {
    Log.line(
      "rig-the-vote: warning: {first.site_count} sites have only {brackets} brackets, so answers repeat every {brackets} pupils. More sites would help."
    )
  }
}

fn main() -> u8 {
  options = cli.read<Options>("rig-the-vote") catch e { return cli.report(e) }
  recipe = read_recipe(options) catch e { return cli.report(e) }
  folder: Path = options.out?.path() else "."
  if options.class is some(list) {
    make_class_set(list.path(), recipe, folder) catch e {
      return match e {
        roster.Problem(problem) => io.report(2, "rig-the-vote: {list}: {problem}")
        InTheWay(obstacle) => io.report(1, "rig-the-vote: {obstacle}")
        io.Error(error) => io.report(1, "rig-the-vote: {error}")
      }
    }
  } else {
    save_puzzle(recipe, folder) catch e { return io.report(1, "rig-the-vote: {e}") }
  }

  0
}
