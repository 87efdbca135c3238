// The options that choose a puzzle. The other tests of the whole program are in scenes/, by
// subject.
import server/scenarios { CommandResult, run_command, write_file }
import ./printed { pages, texts, texts_of }
import ./scenes/tool { run_class, saved, with_tool }

// Adds up the sizes on the ballots of each sheet in a file.
fn bees_on_sheets(path: Str) -> List<Int> {
  pages(saved(path)).map(page => {
    texts_of(page, "ballots").filter_map(words => (try words.strip_suffix(" bees")).to_int()).sum()
  })
}

// The number, the sites and the groups

test "a number that's out of range is refused" with scenarios {
  (options, culprit) = each(
    ("--sites 3", "--sites"),
    ("--sites 9", "--sites"),
    ("--seed 7 --sites 9", "--sites"),
    ("--groups 2", "--groups"),
    ("--groups 8", "--groups"),
    ("--seed -1", "--seed"),
    ("--seed x", "--seed"),
  )
  with_tool(() => {
    outcome = run_command(options)
    expect outcome.exit_code == 2 and outcome.stdout == ""
    expect outcome.stderr.contains(culprit)
  })
}

test "a puzzle with a random number can be made again from that number" with scenarios {
  with_tool(() => {
    first = run_command("").stdout.lines()[0]
    seed = first.split('-').get(1) else panic("the name has no seed")
    again = run_command("--seed {seed} --out again").stdout.lines()[0]
    expect saved(again) == saved(first)
  })
}

test "a class set with a random seed can be made again from its first number" with scenarios {
  with_tool(() => {
    first = run_class("Ada\nBen", "--sites 4")
    seed = first.stdout.split('\t').get(1) else panic("the first line has no number")
    expect run_class("Ada\nBen", "--sites 4 --seed {seed}") == first
  })
}

// The number of bees

test "with --bees, the groups add up to it, and the names and feet have it" with scenarios {
  (options, stem, foot, bees) = each(
    ("--seed 7 --bees 27", "./bees-7-6x5x27", "Puzzle 7 · 6 sites · 5 groups · 27 bees", 27),
    ("--seed 7 --bees 28", "./bees-7-6x5x28", "Puzzle 7 · 6 sites · 5 groups · 28 bees", 28),
    ("--seed 7 --bees 028", "./bees-7-6x5x28", "Puzzle 7 · 6 sites · 5 groups · 28 bees", 28),
    (
      "--seed 2 --sites 5 --bees 25",
      "./bees-2-5x5x25",
      "Puzzle 2 · 5 sites · 5 groups · 25 bees",
      25,
    ),
    (
      "--seed 7 --sites 8 --groups 3 --bees 13 --out out/7b",
      "out/7b/bees-7-8x3x13",
      "Puzzle 7 · 8 sites · 3 groups · 13 bees",
      13,
    ),
    (
      "--bees 75 --seed 1 --sites 4 --groups 6",
      "./bees-1-4x6x75",
      "Puzzle 1 · 4 sites · 6 groups · 75 bees",
      75,
    ),
  )
  with_tool(() => {
    expect run_command(options) == CommandResult { stdout: "{stem}-sheet.svg\n{stem}-key.svg\n" }
    expect bees_on_sheets("{stem}-sheet.svg") == [bees]
    for page in ["sheet", "key"] { expect texts(saved("{stem}-{page}.svg")).last() == foot }
  })
}

test "every pupil's puzzle has the bees that were asked for" with scenarios {
  with_tool(() => {
    outcome = run_class("Ada\nBen\nCleo\nDev\nEli", "--seed 7 --sites 4 --groups 4 --bees 20")
    stem = "./class-7-4x4x20"
    expect outcome.exit_code == 0
    expect outcome.stdout.ends_with("\n{stem}-sheets.html\n{stem}-keys.html\n{stem}-marking.svg\n")
    expect bees_on_sheets("{stem}-sheets.html") == [20, 20, 20, 20, 20]
    for file in ["sheets", "keys"] {
      expect saved("{stem}-{file}.html").count(" · 4 sites · 4 groups · 20 bees</text>") == 5
    }

    expect texts(saved("{stem}-marking.svg")).last()
      == "Class set · seed 7 · 4 sites · 4 groups · 20 bees"
  })
}

test "a puzzle with a random number and --bees can be made again from its foot" with scenarios {
  with_tool(() => {
    first = run_command("--bees 24 --groups 4").stdout.lines()
    foot = texts(saved(first[0])).last() else panic("the sheet has no words")
    [_, seed, _, sites, _, _, groups, _, _, bees, _] = foot.words().list() else panic("odd foot")
    again = run_command("--seed {seed} --sites {sites} --groups {groups} --bees {bees} -o again")
    expect again.stdout.lines().map(path => saved(path)) == first.map(path => saved(path))
  })
}

test "any other number of bees is told the range, and saves nothing" with scenarios {
  (options, range) = each(
    ("--groups 3 --bees 11", "12 to 42 with 3"),
    ("--groups 3 --bees 43", "12 to 42 with 3"),
    ("--groups 4 --bees 17", "18 to 54 with 4"),
    ("--groups 4 --bees 55", "18 to 54 with 4"),
    ("--bees 23", "25 to 65 with 5"),
    ("--bees 24", "25 to 65 with 5"),
    ("--bees 66", "25 to 65 with 5"),
    ("--bees 32 --groups 6", "33 to 75 with 6"),
    ("--bees 76 --groups 6", "33 to 75 with 6"),
    ("--bees 41 --groups 7", "42 to 84 with 7"),
    ("--bees 85 --groups 7", "42 to 84 with 7"),
    ("--bees 0", "25 to 65 with 5"),
    ("--bees -27", "25 to 65 with 5"),
    ("--bees 18446744073709551643", "25 to 65 with 5"),
    ("--bees many", "25 to 65 with 5"),
    ("--bees 27.5", "25 to 65 with 5"),
    ("--class list.txt --groups 6 --bees 77", "33 to 75 with 6"),
    ("--class missing.txt --bees 23", "25 to 65 with 5"),
  )
  with_tool(() => {
    write_file("list.txt", "Ada\nBen\n")

    // Nothing can be saved in "taken", so a run that tried to would exit 1.
    outcome = run_command("--seed 7 --out taken {options}")
    expect outcome.exit_code == 2 and outcome.stdout == ""
    expect outcome.stderr.contains("--bees has to be a whole number from {range} groups")
  })
}
