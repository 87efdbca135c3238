// The command's work with --class.
import io
import ./deal { Pupil, bracket_count, deal }
import ./marking { gradebook_line }
import ./recipe { Recipe }
import ./roster
import ./saved_set { check_replaceable }
import ./set_file { SetFile }

// Reads the list, deals the puzzles, saves their files and prints the gradebook.
pub fn run(list: Path, first: Recipe, folder: Path) {
  // Nothing is removed, so a failed save leaves the files that were saved before it.
  claim never uses files except [files.read, io.make_folders, io.lock, io.save]

  // A list that's refused, or can't be read, saves nothing.
  claim before io.make_folders(_) { roster.names returned _ }
  claim before io.save(_, _) { roster.names returned _ }

  // It only reports success, or prints anything, once all three files are saved.
  claim if succeeds { io.save.calls.size == 3 and not (io.save failed _) }
  claim if fails { Console.print never called }

  pupils = deal(roster.names(io.read(list)), first)
  save_files(pupils, first, folder)

  for pupil in pupils { Console.print(gradebook_line(pupil)) }
  for file in SetFile.all { Console.print("{file.path(folder, first)}") }
  warn_if_answers_repeat(pupils.size, first)
}

// Saves the three files, unless something is in the way of one.
fn save_files(pupils: [Pupil], first: Recipe, folder: Path) {
  // No file is saved until it has passed its check, and so have the other two.
  claim before io.save(path, _) {
    check_replaceable(path, _, _) returned _
      and check_replaceable.calls.size == 3
      and check_replaceable never failed
  }

  // It takes its turn with other runs before it looks at any file.
  claim before check_replaceable(_, _, _) { io.lock returned _ }

  io.make_folders(folder)

  // Other runs wait from the first check to the last save. Each file then only gains pupils from
  // one list, so the three agree even if a save fails.
  lock = io.lock("{folder}/")
  for file in SetFile.all { check_replaceable(file.path(folder, first), file, pupils) }
  for file in SetFile.all {
    io.save(file.path(folder, first), file.contents(pupils, first))
  }

  _ = take lock
}

fn warn_if_answers_repeat(pupil_count: Int, first: Recipe) {
  brackets = bracket_count(first.site_count)
  if pupil_count > brackets {
    Log.line(
      "rig-the-vote: warning: {first.site_count} sites have only {brackets} brackets, so answers repeat every {brackets} pupils. More sites would help."
    )
  }
}
