// Runs the real main on a simulated machine, for main.tests and the tests in this folder.
import server/scenarios { CommandResult, read_file, run_command, write_file }
import ../main

// These options make a puzzle quickly, and it's saved under the names that follow.
pub const small_puzzle = "--seed 7 --sites 4 --groups 3"
pub const sheet_name = "bees-7-4x3-sheet.svg"
pub const key_name = "bees-7-4x3-key.svg"

pub const class_files = [
  "class-7-4x3-sheets.html", "class-7-4x3-keys.html", "class-7-4x3-marking.svg",
]

// The machine starts with one file, "taken", so that no folder can have that name.
pub fn with_tool(scene: fn()) {
  scenarios.run(main.main, autostart: false, files: [("taken", "not a folder")], scene)
}

pub fn saved(path: Str) -> Text { read_file(path) else panic("{path} wasn't saved") }

pub fn run_class(list: [u8], options: Str) -> CommandResult {
  write_file("list.txt", list)
  run_command("--class list.txt {options}")
}

// Returns the sheet and the key that a run saves when nothing is in its way.
pub fn fresh_pages() -> (Text, Text) {
  expect run_command("{small_puzzle} --out fresh").exit_code == 0
  (saved("fresh/{sheet_name}"), saved("fresh/{key_name}"))
}

// What `--seed 7` deals at the default size: each pupil's number, named site and answer.
const seed_7_puzzles = [
  "7\tChimney\t(((A F) C) ((B E) D))",
  "8\tAttic\t(((C F) A) ((D E) B))",
  "9\tDovecote\t(((A B) E) ((C F) D))",
  "10\tElm\t(((A F) E) ((B C) D))",
  "11\tBarrel\t(((A D) B) ((E F) C))",
]

pub const seed_7_files = [
  "class-7-6x5-sheets.html", "class-7-6x5-keys.html", "class-7-6x5-marking.svg",
]

// Returns how a run with `--seed 7` ends if it saves a set for these pupils.
pub fn seed_7_success(names: [Str]) -> CommandResult {
  var stdout = ""
  for at, name in names { stdout.add("{name}\t{seed_7_puzzles[at]}\n") }
  for file in seed_7_files { stdout.add("./{file}\n") }
  CommandResult { stdout }
}
