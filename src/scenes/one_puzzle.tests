// Saving a single puzzle's sheet and key.
import server/scenarios { CommandResult, main_host, run_command, write_file }
import ./tool { fresh_pages, key_name, saved, sheet_name, small_puzzle, with_tool }

test "a puzzle is saved under its recipe, in a folder that's made for it" with scenarios {
  with_tool(() => {
    expect run_command("--seed 7 --sites 5 --groups 4 --out class")
      == CommandResult { stdout: "class/bees-7-5x4-sheet.svg\nclass/bees-7-5x4-key.svg\n" }
    expect saved("class/bees-7-5x4-sheet.svg").contains("Puzzle 7 · 5 sites · 4 groups")
    expect saved("class/bees-7-5x4-key.svg").contains("Puzzle 7 · 5 sites · 4 groups")
  })
}

test "the largest puzzle is saved in a folder within a new folder" with scenarios {
  with_tool(() => {
    expect run_command("--seed 7 --sites 8 --groups 7 -o out/class")
      == CommandResult { stdout: "out/class/bees-7-8x7-sheet.svg\nout/class/bees-7-8x7-key.svg\n" }
  })
}

test "each page is saved under its own name" with scenarios {
  with_tool(() => {
    (sheet_page, key_page) = fresh_pages()
    expect sheet_page.contains("<title>Rig the Order of Voting</title>")
    expect key_page.contains("<title>Key: Rig the Order of Voting</title>")
  })
}

test "making a puzzle again replaces its two files, and no others" with scenarios {
  with_tool(() => {
    pages = fresh_pages()
    others = ["bees-8-4x3-key.svg", "bees-7-5x3-key.svg", "bees-7-4x4-sheet.svg"]
    for name in others { write_file(name, "another puzzle") }

    // One is shorter than its page, and one is longer.
    write_file(sheet_name, "scribbled on")
    write_file(key_name, pages.1 + "scribbled on")

    expect run_command(small_puzzle) == CommandResult { stdout: "./{sheet_name}\n./{key_name}\n" }
    expect (saved(sheet_name), saved(key_name)) == pages
    for name in others { expect saved(name) == "another puzzle" }
  })
}

test "a failure to save is reported" with scenarios {
  with_tool(() => {
    outcome = run_command("--seed {each(1, 7)} --out taken")
    expect outcome.exit_code == 1 and outcome.stdout == ""
    expect outcome.stderr.contains("taken")
  })
}

test "the sheet stays if the key can't be saved" with scenarios {
  with_tool(() => {
    pages = fresh_pages()
    write_file("class/{key_name}/in-the-way", "")

    outcome = run_command("{small_puzzle} --out class")
    expect outcome.exit_code == 1 and outcome.stdout == ""
    expect outcome.stderr.contains(key_name)
    expect saved("class/{sheet_name}") == pages.0
  })
}

test "a full disk leaves the pages that were there" with scenarios {
  with_tool(() => {
    pages = fresh_pages()
    main_host().edit_disk(disk => { disk.free_bytes = 100 })

    outcome = run_command("{small_puzzle} --out fresh")
    expect outcome.exit_code == 1 and outcome.stdout == ""
    expect outcome.stderr.contains(sheet_name)
    expect (saved("fresh/{sheet_name}"), saved("fresh/{key_name}")) == pages
  })
}

test "two runs can save in one folder at the same time" with scenarios {
  second = each(small_puzzle, "--seed 8 --sites 4 --groups 3")
  with_tool(() => scenarios.check_concurrent("{small_puzzle} --out class", "{second} --out class"))
}
