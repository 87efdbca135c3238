// These tests run the real main on a simulated machine.
import server/scenarios { CommandResult, read_file, run_command }

fn with_tool(scene: fn()) {
  scenarios.run(main, autostart: false, files: [("taken", "not a folder")], scene)
}

fn saved(path: Str) -> Text { read_file(path) else panic("{path} wasn't saved") }

test "a puzzle is saved under its recipe, in a folder that's made for it" with scenarios {
  with_tool(() => {
    expect run_command("--seed 7 --sites 5 --groups 4 --out class")
      == CommandResult { stdout: "class/bees-7-5x4-sheet.svg\nclass/bees-7-5x4-key.svg\n" }
    expect saved("class/bees-7-5x4-sheet.svg").contains("Puzzle 7 · 5 sites · 4 groups")
    expect saved("class/bees-7-5x4-key.svg").contains("Puzzle 7 · 5 sites · 4 groups")
  })
}

test "a puzzle with a random number can be made again from that number" with scenarios {
  with_tool(() => {
    first = run_command("").stdout.lines()[0]
    seed = first.split('-').get(1) else panic("the name has no seed")
    again = run_command("--seed {seed} --out again").stdout.lines()[0]
    expect saved(again) == saved(first)
  })
}

test "a number that's out of range is refused" with scenarios {
  with_tool(() => {
    for options in ["--sites 3", "--sites 9", "--groups 2", "--groups 8", "--seed -1", "--seed x"] {
      outcome = run_command(options)
      expect outcome.exit_code == 2 and outcome.stdout == ""
      expect outcome.stderr.contains(options.cut(' ').0)
    }
  })
}

test "a failure to save is reported" with scenarios {
  with_tool(() => {
    outcome = run_command("--seed 1 --out taken")
    expect outcome.exit_code == 1 and outcome.stdout == ""
    expect outcome.stderr.contains("taken")
  })
}
