// Saving a class set while the disk fails, or while other runs save too.
import tasks
import server/scenarios { main_host, read_file, run_command, write_file }
import ../printed { pages, texts }
import ./tool { class_files, run_class, saved, small_puzzle, with_tool }

// Returns each pupil's name and number, as in "Ada 7", or none of them if the file is missing.
fn puzzles_in(file: Str) -> List<Text> {
  contents = read_file(file) else return []
  if file.ends_with(".svg") {
    return contents.split_text(`<g class="pupil">`)
      .list()[1..]
      .map(row => texts(row)[..2].join(" "))
  }

  pages(contents).map(page => {
    [.., foot, name] = texts(page) else panic("a page ends with its foot and its pupil's name")
    "{name} {foot.words().list()[1]}"
  })
}

fn begins_with(list: [Text], start: [Text]) -> Bool { list.first_items(start.size) == start }

test "a class set's failed save prints nothing, and leaves the earlier files" with scenarios {
  blocked = each(0..3)
  with_tool(() => {
    expect run_class("Ada", "{small_puzzle} --out fresh").exit_code == 0

    // There's just room for the list, and for the files before that one.
    room = class_files[..blocked].sum(name => saved("fresh/{name}").size) + 100
    main_host().edit_disk(disk => { disk.free_bytes = room })

    outcome = run_class("Ada", small_puzzle)
    expect outcome.exit_code == 1 and outcome.stdout == ""
    expect outcome.stderr.contains(class_files[blocked])
    for name in class_files[..blocked] { expect saved(name) == saved("fresh/{name}") }
  })
}

test "two class sets can be saved in one folder at the same time" with scenarios {
  second = each(small_puzzle, "--seed 8 --sites 4 --groups 3")
  with_tool(() => {
    write_file("list.txt", "Ada\nBen")
    scenarios.check_concurrent("--class list.txt {small_puzzle}", "--class list.txt {second}")
  })
}

test "of two classes that are started at once, one is saved and one is refused" with scenarios {
  with_tool(() => {
    write_file("one.txt", "Ada\nBen")
    write_file("two.txt", "Cy\nDev")
    scenarios.check_concurrent("--class one.txt {small_puzzle}", "--class two.txt {small_puzzle}")
  })
}

test "whatever fails or runs at once, the files agree and no pupil is lost" with scenarios {
  // The first and last lists can follow one another, and the second clashes with both.
  lists = ["Ada\nBen", "Ada\nCy", "Ada\nBen\nDev"]
  has_old_set = each(false, true)
  with_tool(() => {
    if has_old_set { expect run_class("Ada", small_puzzle).exit_code == 0 }
    for at, list in lists { write_file("list{at}.txt", list) }
    outcomes = simulate(() => {
      tasks.map_index(lists.size, at => run_command("--class list{at}.txt {small_puzzle}"))
    })

    files = class_files.map(name => puzzles_in(name))
    fullest = files.max_by(file => file.size) else panic("a set has three files")
    for file in files {
      expect begins_with(fullest, file)
      if has_old_set { expect begins_with(file, ["Ada 7"]) }
      for at, outcome in outcomes {
        if outcome.exit_code != 0 { continue }
        gradebook = outcome.stdout.lines()[..lists[at].lines().size]
        expect begins_with(file, gradebook.map(line => line.split('\t').list()[..2].join(" ")))
      }
    }

    // A set that was left unfinished can be finished.
    if fullest.is_empty() { return }
    list = fullest.map(pupil => pupil.cut(' ').0).join("\n")
    expect run_class(list, small_puzzle).exit_code == 0
    for name in class_files { expect puzzles_in(name) == fullest }
  })
}
