// These tests run the real main on a simulated machine.
import tasks
import server/scenarios { CommandResult, main_host, read_file, read_file_bytes, run_command }
import server/scenarios { write_file }
import ./printed { texts, texts_of }

fn with_tool(scene: fn()) {
  scenarios.run(main, autostart: false, files: [("taken", "not a folder")], scene)
}

fn saved(path: Str) -> Text { read_file(path) else panic("{path} wasn't saved") }

test "a puzzle is saved under its recipe, in a folder that's made for it" with scenarios {
  with_tool(() => {
    expect run_command("--seed 7 --sites 5 --groups 4 --out class")
      == CommandResult { stdout: "class/bees-7-5x4-sheet.svg\nclass/bees-7-5x4-key.svg\n" }
    expect saved("class/bees-7-5x4-sheet.svg").contains("Puzzle 7 · 5 sites · 4 groups")
    expect saved("class/bees-7-5x4-key.svg").contains("Puzzle 7 · 5 sites · 4 groups")
  })
}

test "a puzzle with a random number can be made again from that number" with scenarios {
  with_tool(() => {
    first = run_command("").stdout.lines()[0]
    seed = first.split('-').get(1) else panic("the name has no seed")
    again = run_command("--seed {seed} --out again").stdout.lines()[0]
    expect saved(again) == saved(first)
  })
}

test "a number that's out of range is refused" with scenarios {
  with_tool(() => {
    for options in ["--sites 3", "--sites 9", "--groups 2", "--groups 8", "--seed -1", "--seed x"] {
      outcome = run_command(options)
      expect outcome.exit_code == 2 and outcome.stdout == ""
      expect outcome.stderr.contains(options.cut(' ').0)
    }
  })
}

test "a failure to save is reported" with scenarios {
  with_tool(() => {
    outcome = run_command("--seed 1 --out taken")
    expect outcome.exit_code == 1 and outcome.stdout == ""
    expect outcome.stderr.contains("taken")
  })
}

const small_puzzle = "--seed 7 --sites 4 --groups 3"
const sheet_name = "bees-7-4x3-sheet.svg"
const key_name = "bees-7-4x3-key.svg"

// Returns the sheet and the key that a run saves when nothing is in its way.
fn fresh_pages() -> (Text, Text) {
  expect run_command("{small_puzzle} --out fresh").exit_code == 0
  (saved("fresh/{sheet_name}"), saved("fresh/{key_name}"))
}

test "each page is saved under its own name" with scenarios {
  with_tool(() => {
    (sheet_page, key_page) = fresh_pages()
    expect sheet_page.contains("<title>Rig the Order of Voting</title>")
    expect key_page.contains("<title>Key: Rig the Order of Voting</title>")
  })
}

test "making a puzzle again replaces its two files, and no others" with scenarios {
  with_tool(() => {
    pages = fresh_pages()
    others = ["bees-8-4x3-key.svg", "bees-7-5x3-key.svg", "bees-7-4x4-sheet.svg"]
    for name in others { write_file(name, "another puzzle") }

    // One is shorter than its page, and one is longer.
    write_file(sheet_name, "scribbled on")
    write_file(key_name, pages.1 + "scribbled on")

    expect run_command(small_puzzle) == CommandResult { stdout: "./{sheet_name}\n./{key_name}\n" }
    expect (saved(sheet_name), saved(key_name)) == pages
    for name in others { expect saved(name) == "another puzzle" }
  })
}

test "the sheet stays if the key can't be saved" with scenarios {
  with_tool(() => {
    pages = fresh_pages()
    write_file("class/{key_name}/in-the-way", "")

    outcome = run_command("{small_puzzle} --out class")
    expect outcome.exit_code == 1 and outcome.stdout == ""
    expect outcome.stderr.contains(key_name)
    expect saved("class/{sheet_name}") == pages.0
  })
}

test "a full disk leaves the pages that were there" with scenarios {
  with_tool(() => {
    pages = fresh_pages()
    main_host().edit_disk(disk => { disk.free_bytes = 100 })

    outcome = run_command("{small_puzzle} --out fresh")
    expect outcome.exit_code == 1 and outcome.stdout == ""
    expect outcome.stderr.contains(sheet_name)
    expect (saved("fresh/{sheet_name}"), saved("fresh/{key_name}")) == pages
  })
}

test "two runs can save in one folder at the same time" with scenarios {
  second = each(small_puzzle, "--seed 8 --sites 4 --groups 3")
  with_tool(() => scenarios.check_concurrent("{small_puzzle} --out class", "{second} --out class"))
}

// Class sets

fn run_class(list: [u8], options: Str) -> CommandResult {
  write_file("list.txt", list)
  run_command("--class list.txt {options}")
}

test "a class set lists its pupils, and then its three files" with scenarios {
  with_tool(() => {
    list = "Ada\nBen\nCleo\n"
    outcome = run_class(list, "--seed 7")
    expect outcome.exit_code == 0 and outcome.stderr == ""
    expect outcome.stdout == """
      Ada\t7\tChimney\t(((A F) C) ((B E) D))
      Ben\t8\tAttic\t(((C F) A) ((D E) B))
      Cleo\t9\tDovecote\t(((A B) E) ((C F) D))
      ./class-7-6x5-sheets.html
      ./class-7-6x5-keys.html
      ./class-7-6x5-marking.svg

      """
  })
}

test "a pupil doesn't get a number whose answer a classmate has" with scenarios {
  with_tool(() => {
    list = "Ada\nBen\nCleo\nDev\n"
    outcome = run_class(list, "--seed 34 --sites 5 --groups 4")
    expect outcome.exit_code == 0 and outcome.stderr == ""
    expect outcome.stdout == """
      Ada\t34\tBarrel\t(((A E) C) (B D))
      Ben\t35\tDovecote\t(((B E) A) (C D))
      Cleo\t36\tDovecote\t(((A B) C) (D E))
      Dev\t38\tChimney\t(((B D) E) (A C))
      ./class-34-5x4-sheets.html
      ./class-34-5x4-keys.html
      ./class-34-5x4-marking.svg

      """
  })
}

test "a class with more pupils than brackets is made, with a warning" with scenarios {
  with_tool(() => {
    list = "Ada\nBen\nCleo\nDev\nEli\nFay\nGus\n"
    outcome = run_class(list, "--seed 1 --sites 4 --groups 3")
    expect outcome.exit_code == 0
    expect outcome.stderr.contains("answers repeat every 3 pupils. More sites would help.")
    expect outcome.stdout == """
      Ada\t1\tDovecote\t((A D) (B C))
      Ben\t2\tChimney\t((A C) (B D))
      Cleo\t4\tChimney\t((A B) (C D))
      Dev\t5\tChimney\t((A D) (B C))
      Eli\t6\tDovecote\t((A C) (B D))
      Fay\t8\tAttic\t((A B) (C D))
      Gus\t16\tDovecote\t((A D) (B C))
      ./class-1-4x3-sheets.html
      ./class-1-4x3-keys.html
      ./class-1-4x3-marking.svg

      """
  })
}

test "a list from a spreadsheet is tidied, and its set is saved in a new folder" with scenarios {
  with_tool(() => {
    list =
      "\u{feff}  Zoë\t O'Neil \r\n\r\n \t\r\nSam & <Jo>\r\nMaría Fernanda Rodríguez de la Peña Ruiz"
    outcome = run_class(list, "--seed 7 --sites 8 --groups 7 --out out/7b")
    expect outcome.exit_code == 0 and outcome.stderr == ""
    expect outcome.stdout == """
      Zoë O'Neil\t7\tAttic\t(((A C) (B G)) ((D E) (F H)))
      Sam & <Jo>\t8\tDovecote\t(((A G) (B F)) ((C E) (D H)))
      María Fernanda Rodríguez de la Peña Ruiz\t9\tBarrel\t(((A H) (C G)) ((B D) (E F)))
      out/7b/class-7-8x7-sheets.html
      out/7b/class-7-8x7-keys.html
      out/7b/class-7-8x7-marking.svg

      """
  })
}

test "a class's numbers go on from the largest to 0" with scenarios {
  with_tool(() => {
    list = "Ada\nBen\nCleo\n"
    outcome = run_class(list, "--seed 9223372036854775806 --sites 7 --groups 3")
    expect outcome.exit_code == 0 and outcome.stderr == ""
    expect outcome.stdout == """
      Ada\t9223372036854775806\tDovecote\t(((C F) (E G)) ((A B) D))
      Ben\t9223372036854775807\tChimney\t(((A F) (C D)) ((E G) B))
      Cleo\t0\tBarrel\t(((A C) (D E)) ((F G) B))
      ./class-9223372036854775806-7x3-sheets.html
      ./class-9223372036854775806-7x3-keys.html
      ./class-9223372036854775806-7x3-marking.svg

      """
  })
}

const class_files = ["class-7-4x3-sheets.html", "class-7-4x3-keys.html", "class-7-4x3-marking.svg"]

test "there's only a warning if there are more pupils than brackets" with scenarios {
  with_tool(() => {
    expect run_class("Ada\nBen\nCleo", small_puzzle).stderr == ""
    expect run_class("Ada\nBen\nCleo\nDev", small_puzzle).stderr.contains("repeat")
  })
}

test "a bad list exits 2 and saves nothing" with scenarios {
  crowd = List.filled_by(41, at => "Pupil {at + 1}\n").join("")
  (list, message) = each(
    (concat(["Ada Lee\n\nBen\n Ada  Lee\n"]), "line 4: the name is already on line 1"),
    (concat(["\nA\u{7}da"]), "line 2: the name has a control character"),
    (concat(["a".repeat(41)]), "line 1: the name has more than 40 characters"),
    (concat([crowd]), "the list has 41 names, and the most is 40"),
    (concat(["\n"]), "the list has no names, and needs 1 to 40"),
    (concat(["Zo", [0xeb]]), "the list isn't UTF-8 text"),
  )
  with_tool(() => {
    expect run_class(list, small_puzzle)
      == CommandResult { exit_code: 2, stderr: "rig-the-vote: list.txt: {message}\n" }
    for name in class_files { expect read_file(name) is none }
  })
}

test "a list that can't be read exits 1" with scenarios {
  with_tool(() => {
    write_file("folder/list.txt", "Ada")
    for list in ["missing.txt", "folder"] {
      outcome = run_command("--class {list} --seed 1")
      expect outcome.exit_code == 1 and outcome.stdout == ""
      expect outcome.stderr.contains(list)
    }
  })
}

test "a class set with a random seed can be made again from its first number" with scenarios {
  with_tool(() => {
    first = run_class("Ada\nBen", "--sites 4")
    seed = first.stdout.split('\t').get(1) else panic("the first line has no number")
    expect run_class("Ada\nBen", "--sites 4 --seed {seed}") == first
  })
}

test "making a class set again with another pupil replaces its three files" with scenarios {
  with_tool(() => {
    expect run_class("Ada\nBen", small_puzzle).exit_code == 0
    expect run_class("Ada\nBen\nCleo", small_puzzle).exit_code == 0
    expect run_class("Ada\nBen\nCleo", "{small_puzzle} --out fresh").exit_code == 0
    for name in class_files { expect saved(name) == saved("fresh/{name}") }
  })
}

test "a class set's failed save prints nothing, and leaves the earlier files" with scenarios {
  blocked = each(0..3)
  with_tool(() => {
    expect run_class("Ada", "{small_puzzle} --out fresh").exit_code == 0

    // There's just room for the list, and for the files before that one.
    room = class_files[..blocked].sum(name => saved("fresh/{name}").size) + 100
    main_host().edit_disk(disk => { disk.free_bytes = room })

    outcome = run_class("Ada", small_puzzle)
    expect outcome.exit_code == 1 and outcome.stdout == ""
    expect outcome.stderr.contains(class_files[blocked])
    for name in class_files[..blocked] { expect saved(name) == saved("fresh/{name}") }
  })
}

test "two class sets can be saved in one folder at the same time" with scenarios {
  second = each(small_puzzle, "--seed 8 --sites 4 --groups 3")
  with_tool(() => {
    write_file("list.txt", "Ada\nBen")
    scenarios.check_concurrent("--class list.txt {small_puzzle}", "--class list.txt {second}")
  })
}

// A given number of bees

// Adds up the sizes on the ballots of each sheet in a file.
fn bees_on_sheets(path: Str) -> List<Int> {
  saved(path).split_text("<svg ").list()[1..].map(page => {
    texts_of(page, "ballots").filter_map(words => (try words.strip_suffix(" bees")).to_int()).sum()
  })
}

test "with --bees, the groups add up to it, and the names and feet have it" with scenarios {
  (options, stem, foot, bees) = each(
    ("--seed 7 --bees 27", "./bees-7-6x5x27", "Puzzle 7 · 6 sites · 5 groups · 27 bees", 27),
    ("--seed 7 --bees 28", "./bees-7-6x5x28", "Puzzle 7 · 6 sites · 5 groups · 28 bees", 28),
    ("--seed 7 --bees 028", "./bees-7-6x5x28", "Puzzle 7 · 6 sites · 5 groups · 28 bees", 28),
    (
      "--seed 2 --sites 5 --bees 25",
      "./bees-2-5x5x25",
      "Puzzle 2 · 5 sites · 5 groups · 25 bees",
      25,
    ),
    (
      "--seed 7 --sites 8 --groups 3 --bees 13 --out out/7b",
      "out/7b/bees-7-8x3x13",
      "Puzzle 7 · 8 sites · 3 groups · 13 bees",
      13,
    ),
    (
      "--bees 75 --seed 1 --sites 4 --groups 6",
      "./bees-1-4x6x75",
      "Puzzle 1 · 4 sites · 6 groups · 75 bees",
      75,
    ),
  )
  with_tool(() => {
    expect run_command(options) == CommandResult { stdout: "{stem}-sheet.svg\n{stem}-key.svg\n" }
    expect bees_on_sheets("{stem}-sheet.svg") == [bees]
    for page in ["sheet", "key"] { expect texts(saved("{stem}-{page}.svg")).last() == foot }
  })
}

test "a puzzle with a random number and --bees can be made again from its foot" with scenarios {
  with_tool(() => {
    first = run_command("--bees 24 --groups 4").stdout.lines()
    foot = texts(saved(first[0])).last() else panic("the sheet has no words")
    [_, seed, _, sites, _, _, groups, _, _, bees, _] = foot.words().list() else panic("odd foot")
    again = run_command("--seed {seed} --sites {sites} --groups {groups} --bees {bees} -o again")
    expect again.stdout.lines().map(path => saved(path)) == first.map(path => saved(path))
  })
}

test "any other number of bees is told the range, and saves nothing" with scenarios {
  (options, range) = each(
    ("--groups 3 --bees 11", "12 to 42 with 3"),
    ("--groups 3 --bees 43", "12 to 42 with 3"),
    ("--groups 4 --bees 17", "18 to 54 with 4"),
    ("--groups 4 --bees 55", "18 to 54 with 4"),
    ("--bees 23", "25 to 65 with 5"),
    ("--bees 24", "25 to 65 with 5"),
    ("--bees 66", "25 to 65 with 5"),
    ("--bees 32 --groups 6", "33 to 75 with 6"),
    ("--bees 76 --groups 6", "33 to 75 with 6"),
    ("--bees 41 --groups 7", "42 to 84 with 7"),
    ("--bees 85 --groups 7", "42 to 84 with 7"),
    ("--bees 0", "25 to 65 with 5"),
    ("--bees -27", "25 to 65 with 5"),
    ("--bees 18446744073709551643", "25 to 65 with 5"),
    ("--bees many", "25 to 65 with 5"),
    ("--bees 27.5", "25 to 65 with 5"),
    ("--class list.txt --groups 6 --bees 77", "33 to 75 with 6"),
    ("--class missing.txt --bees 23", "25 to 65 with 5"),
  )
  with_tool(() => {
    write_file("list.txt", "Ada\nBen\n")

    // Nothing can be saved in "taken", so a run that tried to would exit 1.
    outcome = run_command("--seed 7 --out taken {options}")
    expect outcome.exit_code == 2 and outcome.stdout == ""
    expect outcome.stderr.contains("--bees has to be a whole number from {range} groups")
  })
}

test "every pupil's puzzle has the bees that were asked for" with scenarios {
  with_tool(() => {
    outcome = run_class("Ada\nBen\nCleo\nDev\nEli", "--seed 7 --sites 4 --groups 4 --bees 20")
    stem = "./class-7-4x4x20"
    expect outcome.exit_code == 0
    expect outcome.stdout.ends_with("\n{stem}-sheets.html\n{stem}-keys.html\n{stem}-marking.svg\n")
    expect bees_on_sheets("{stem}-sheets.html") == [20, 20, 20, 20, 20]
    for file in ["sheets", "keys"] {
      expect saved("{stem}-{file}.html").count(" · 4 sites · 4 groups · 20 bees</text>") == 5
    }

    expect texts(saved("{stem}-marking.svg")).last()
      == "Class set · seed 7 · 4 sites · 4 groups · 20 bees"
  })
}

test "without --bees, a class set is as it was" with scenarios {
  with_tool(() => {
    outcome = run_class("Ada\nBen\n", "--seed 100 --groups 4")
    expect outcome.exit_code == 0 and outcome.stderr == ""
    expect outcome.stdout == """
      Ada\t100\tBarrel\t(((A E) C) ((D F) B))
      Ben\t101\tDovecote\t(((B F) A) ((C E) D))
      ./class-100-6x4-sheets.html
      ./class-100-6x4-keys.html
      ./class-100-6x4-marking.svg

      """
  })
}

// Keeping a saved set safe

const advice = "Delete the old set, or choose another folder or seed."

fn expect_refusal(outcome: CommandResult, file: Str) {
  expect outcome.exit_code == 1 and outcome.stdout == ""
  expect outcome.stderr.contains(file) and outcome.stderr.contains(advice)
}

test "a set can grow, but a list that drops or moves a pupil is refused" with scenarios {
  files = ["class-7-6x5-sheets.html", "class-7-6x5-keys.html", "class-7-6x5-marking.svg"]
  three = """
    Ada\t7\tChimney\t(((A F) C) ((B E) D))
    Ben\t8\tAttic\t(((C F) A) ((D E) B))
    Cy\t9\tDovecote\t(((A B) E) ((C F) D))

    """
  dev = "Dev\t10\tElm\t(((A F) E) ((B C) D))\n"
  paths = files.map(name => "./{name}\n").join("")
  with_tool(() => {
    expect run_class("Ada\nBen\nCy\n", "--seed 7") == CommandResult { stdout: three + paths }
    handed_out = files.map(name => saved(name))
    expect_refusal(run_class("Ada\nCy\n", "--seed 7"), files[0])
    expect files.map(name => saved(name)) == handed_out

    expect run_class("Ada\nBen\nCy\nDev\n", "--seed 7")
      == CommandResult { stdout: three + dev + paths }
    expect_refusal(run_class("Ada\nBen\nCy\n", "--seed 7"), files[0])
  })
}

test "my own notes aren't replaced by the keys that have their name" with scenarios {
  with_tool(() => {
    write_file("class-7-6x5-keys.html", "My own notes\n")
    expect_refusal(run_class("Ada\n", "--seed 7"), "class-7-6x5-keys.html")
    expect saved("class-7-6x5-keys.html") == "My own notes\n"
    for name in ["sheets.html", "marking.svg"] { expect read_file("class-7-6x5-{name}") is none }
  })
}

// One name begins another, and two have characters that aren't saved as they're typed.
table Child | typed: Str {
  ada       | "Ada"
  ada_lee   | "Ada Lee"
  sam       | "Sam & <Jo> \"&amp;\" O'Neil"
  zoe       | "Zoë\u{ffff}"
}

type FileAt = Int where 0 <= it < 3
type Step = make(List<Child>) | add(Child) | repeat | delete(FileAt)
type Steps = List<Step> where it.size <= 8

fn class_folder() -> List<List<u8>?> { class_files.map(name => read_file_bytes(name)) }

test "a set is saved just if its list begins with each file's pupils" (steps: Steps)
    with scenarios {
  with_tool(() => {
    var list: List<Text> = ["Ada"], pupils_by_file = List.filled(3, List<Text>())
    for at, step in [Step.repeat] + steps {
      match step {
        :make(children) => if not children.is_empty() {
          list = Set.of(children.map(child => "{child.typed}")).keys()
        }
        :add(child) => _ = list.push_unique(child.typed)
        :repeat => {}
        :delete(file) => {
          if not pupils_by_file[file].is_empty() { scenarios.remove_file(class_files[file]) }
          pupils_by_file[file] = []
          continue
        }
      }

      before = class_folder()
      outcome = run_class(list.join("\n"), small_puzzle)
      if pupils_by_file.find_where(pupils => list.first_items(pupils.size) != pupils)
          is some(file) {
        expect_refusal(outcome, class_files[file])
        expect class_folder() == before
      } else {
        expect outcome.exit_code == 0
        expect run_class(list.join("\n"), "{small_puzzle} --out fresh{at}").exit_code == 0
        for name in class_files { expect saved(name) == saved("fresh{at}/{name}") }
        pupils_by_file = List.filled(3, list)
      }
    }
  })
}

type Intruder =
  | empty
  | not_text
  | cut_short
  | added_to
  | another_kind
  | another_seed
  | another_size
  | single_puzzle
  | folder

test "anything else that has a file's name is left alone, and nothing is saved" with scenarios {
  (file, intruder) = (each(0..3), each(Intruder.all))
  name = class_files[file]
  with_tool(() => {
    made = run_class("Ada\nBen", "{small_puzzle} --out fresh").stdout.lines()[2..].map(saved)
    match intruder {
      :empty => write_file(name, "")
      :not_text => write_file(name, [0xff, 0xfe])
      :cut_short => write_file(name, made[file].cut_text("Ben").0)
      :added_to => write_file(name, made[file] + "My own notes\n")
      :another_kind => write_file(name, made[(file + 1) % 3].bytes)
      :another_seed => write_file(name, file_for_ada("--seed 8 --sites 4 --groups 3", file))
      :another_size => write_file(name, file_for_ada("--seed 7 --sites 4 --groups 4", file))
      :single_puzzle => write_file(name, fresh_pages().1)
      :folder => write_file("{name}/notes", "")
    }

    before = class_folder()
    expect_refusal(run_class("Ada\nBen", small_puzzle), name)
    expect class_folder() == before

    // A bad list is still reported first.
    expect run_class("Ada\nAda", small_puzzle).exit_code == 2
  })
}

fn file_for_ada(options: Str, file: Int) -> Text {
  saved(run_class("Ada", options).stdout.lines()[1 + file])
}

test "of two classes that are started at once, one is saved and one is refused" with scenarios {
  with_tool(() => {
    write_file("one.txt", "Ada\nBen")
    write_file("two.txt", "Cy\nDev")
    scenarios.check_concurrent("--class one.txt {small_puzzle}", "--class two.txt {small_puzzle}")
  })
}

// Returns each pupil's name and number, as in "Ada 7", or none of them if the file is missing.
fn puzzles_in(file: Str) -> List<Text> {
  words = texts(read_file(file) else "")
  var found = List<Text>()
  for at, name in words {
    if name is not "Ada" | "Ben" | "Cy" | "Dev" { continue }
    number = if file.ends_with(".svg") {
      words[at + 1][..]
    } else {
      words[at - 1].words().list()[1]
    }

    found.push("{name} {number}")
  }

  found
}

fn begins_with(list: [Text], start: [Text]) -> Bool { list.first_items(start.size) == start }

test "whatever fails or runs at once, the files agree and no pupil is lost" with scenarios {
  // The first and last lists can follow one another, and the second clashes with both.
  lists = ["Ada\nBen", "Ada\nCy", "Ada\nBen\nDev"]
  has_old_set = each(false, true)
  with_tool(() => {
    if has_old_set { expect run_class("Ada", small_puzzle).exit_code == 0 }
    for at, list in lists { write_file("list{at}.txt", list) }
    outcomes = simulate(() => {
      tasks.map_index(lists.size, at => run_command("--class list{at}.txt {small_puzzle}"))
    })

    files = class_files.map(name => puzzles_in(name))
    fullest = files.max_by(file => file.size) else panic("a set has three files")
    for file in files {
      expect begins_with(fullest, file)
      if has_old_set { expect begins_with(file, ["Ada 7"]) }
      for at, outcome in outcomes {
        if outcome.exit_code != 0 { continue }
        gradebook = outcome.stdout.lines()[..lists[at].lines().size]
        expect begins_with(file, gradebook.map(line => line.split('\t').list()[..2].join(" ")))
      }
    }

    // A set that was left unfinished can be finished.
    if fullest.is_empty() { return }
    list = fullest.map(pupil => pupil.cut(' ').0).join("\n")
    expect run_class(list, small_puzzle).exit_code == 0
    for name in class_files { expect puzzles_in(name) == fullest }
  })
}

// Getting the names right

test "a spreadsheet's quotes aren't printed" with scenarios {
  lines = [
    `"Smith, Ada"`,
    `""`,
    ` " Robert  ""Bob"" Lee "`,
    `"Jo" or "Joe"`,
    "Lee,Ann",
    `"María Fernanda Rodríguez de la Peña Ruiz"`,
  ]
  with_tool(() => {
    outcome = run_class(lines.join("\r\n") + "\r\n", "--seed 7")
    expect outcome.exit_code == 0 and outcome.stderr == ""
    expect outcome.stdout == """
      Smith, Ada\t7\tChimney\t(((A F) C) ((B E) D))
      Robert "Bob" Lee\t8\tAttic\t(((C F) A) ((D E) B))
      "Jo" or "Joe"\t9\tDovecote\t(((A B) E) ((C F) D))
      Lee,Ann\t10\tElm\t(((A F) E) ((B C) D))
      María Fernanda Rodríguez de la Peña Ruiz\t11\tBarrel\t(((A D) B) ((E F) C))
      ./class-7-6x5-sheets.html
      ./class-7-6x5-keys.html
      ./class-7-6x5-marking.svg

      """
    for file in ["sheets.html", "keys.html", "marking.svg"] {
      expect texts(saved("class-7-6x5-{file}")).has("Smith, Ada")
    }
  })
}

test "invisible characters don't make pupils" with scenarios {
  with_tool(() => {
    expect run_class("Ada\n\u{a0}\n\u{feff}\"Ada\"\u{a0}\n", "--seed 7") == CommandResult {
      exit_code: 2,
      stderr: "rig-the-vote: list.txt: line 3: the name is already on line 1\n",
    }

    list = "\u{feff}Ada\u{a0} Lee\n\u{a0}\n\u{200b}\n\u{feff}\"Ben\"\u{3000}\nC\u{200b}y\n"
    outcome = run_class(list, "--seed 7")
    expect outcome.exit_code == 0 and outcome.stderr == ""
    expect outcome.stdout == """
      Ada Lee\t7\tChimney\t(((A F) C) ((B E) D))
      Ben\t8\tAttic\t(((C F) A) ((D E) B))
      Cy\t9\tDovecote\t(((A B) E) ((C F) D))
      ./class-7-6x5-sheets.html
      ./class-7-6x5-keys.html
      ./class-7-6x5-marking.svg

      """
  })
}

// The last release that kept quotes and no-break spaces saved this set, from `earlier_list`.
const earlier_set = embed "earlier_set/"
const earlier_list = "\"Smith, Ada\"\r\n{"ᙱ".repeat(26)}\u{a0}\r\n"

test "an earlier release's set is kept safe, and its own list still works" with scenarios {
  with_tool(() => {
    for (name, contents) in earlier_set { write_file(name, contents) }
    before = class_folder()
    for list in ["Smith, Ada", "Smith, Ada\nBen", "Ben\n{earlier_list}"] {
      expect_refusal(run_class(list, small_puzzle), class_files[0])
      expect class_folder() == before
    }

    list = earlier_list + each("", "Cy")
    expect run_class(list, small_puzzle).exit_code == 0
    expect run_class(list, "{small_puzzle} --out fresh").exit_code == 0
    for name in class_files { expect saved(name) == saved("fresh/{name}") }
  })
}
