// The command's work without --class.
import io
import ./invent { invent }
import ./key { key }
import ./recipe { Recipe }
import ./sheet { sheet }

// Invents the puzzle, saves its sheet and its key, and prints their paths.
pub fn run(recipe: Recipe, folder: Path) {
  // Nothing is removed, so the sheet stays if the key can't be saved.
  claim never uses files except [io.make_folders, io.save]

  // It only reports success once both pages are saved.
  claim if succeeds { io.save.calls.size == 2 and not (io.save failed _) }

  puzzle = invent(recipe)
  io.make_folders(folder)

  // The name holds the whole recipe, so one puzzle's page never replaces another's.
  stem = "bees-{recipe.seed}-{recipe.size_code()}"
  sheet_path: Path = "{folder}/{stem}-sheet.svg"
  key_path: Path = "{folder}/{stem}-key.svg"
  io.save(sheet_path, sheet(puzzle.swarm, puzzle.outsider).render(recipe.foot()).xml())
  io.save(key_path, key(puzzle).render(recipe.foot()).xml())
  Console.print("{sheet_path}\n{key_path}")
}
