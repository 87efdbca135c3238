// What a class set may replace, and what it leaves alone.
import server/scenarios { CommandResult, read_file, read_file_bytes, write_file }
import ./tool { class_files, fresh_pages, run_class, saved, small_puzzle, with_tool }
import ./tool { seed_7_files, seed_7_success }

const advice = "Delete the old set, or choose another folder or seed."

fn expect_refusal(outcome: CommandResult, file: Str) {
  expect outcome.exit_code == 1 and outcome.stdout == ""
  expect outcome.stderr.contains(file) and outcome.stderr.contains(advice)
}

// Returns what each of `class_files` holds, if it's there.
fn class_folder() -> List<List<u8>?> { class_files.map(name => read_file_bytes(name)) }

// Returns one of the three files of a set that has just Ada.
fn file_for_ada(options: Str, file: Int) -> Text {
  saved(run_class("Ada", options).stdout.lines()[1 + file])
}

// A saved set

test "a set can grow, but a list that drops or moves a pupil is refused" with scenarios {
  with_tool(() => {
    expect run_class("Ada\nBen\nCy\n", "--seed 7") == seed_7_success(["Ada", "Ben", "Cy"])
    handed_out = seed_7_files.map(name => saved(name))
    expect_refusal(run_class("Ada\nCy\n", "--seed 7"), seed_7_files[0])
    expect seed_7_files.map(name => saved(name)) == handed_out

    expect run_class("Ada\nBen\nCy\nDev\n", "--seed 7")
      == seed_7_success(["Ada", "Ben", "Cy", "Dev"])
    expect_refusal(run_class("Ada\nBen\nCy\n", "--seed 7"), seed_7_files[0])
  })
}

test "a name in quotes is another pupil, and their list needs another seed" with scenarios {
  with_tool(() => {
    expect run_class("Ada\r\u{200b}\n\"\"\"Ben\"\"\"\n", "--seed 7")
      == seed_7_success(["Ada", `"Ben"`])
    expect_refusal(run_class("Ada\nBen\n", "--seed 7"), seed_7_files[0])

    // A bad list is reported before the set that's in its way.
    bad = run_class("Cy\n{"a".repeat(41)}\n", "--seed 7")
    expect bad.exit_code == 2 and bad.stdout == "" and bad.stderr.contains("line 2")

    elsewhere = run_class("Ada\nBen\n", "--seed 500")
    expect elsewhere.exit_code == 0
    expect elsewhere.stdout == """
      Ada\t500\tElm\t(((A B) D) ((C F) E))
      Ben\t501\tElm\t(((D F) A) ((B C) E))
      ./class-500-6x5-sheets.html
      ./class-500-6x5-keys.html
      ./class-500-6x5-marking.svg

      """
  })
}

// One name begins another, and two have characters that aren't saved as they're typed.
table Child | typed: Str {
  ada       | "Ada"
  ada_lee   | "Ada Lee"
  sam       | "Sam & <Jo> \"&amp;\" O'Neil"
  zoe       | "Zoë\u{ffff}"
}

type FileAt = Int where 0 <= it < 3
type Step = make(List<Child>) | add(Child) | repeat | delete(FileAt)
type Steps = List<Step> where it.size <= 8

test "a set is saved just if its list begins with each file's pupils" (steps: Steps)
    with scenarios {
  with_tool(() => {
    var list: List<Text> = ["Ada"], pupils_by_file = List.filled(3, List<Text>())
    for at, step in [Step.repeat] + steps {
      match step {
        :make(children) => if not children.is_empty() {
          list = Set.of(children.map(child => "{child.typed}")).keys()
        }
        :add(child) => _ = list.push_unique(child.typed)
        :repeat => {}
        :delete(file) => {
          if not pupils_by_file[file].is_empty() { scenarios.remove_file(class_files[file]) }
          pupils_by_file[file] = []
          continue
        }
      }

      before = class_folder()
      outcome = run_class(list.join("\n"), small_puzzle)
      if pupils_by_file.find_where(pupils => list.first_items(pupils.size) != pupils)
          is some(file) {
        expect_refusal(outcome, class_files[file])
        expect class_folder() == before
      } else {
        expect outcome.exit_code == 0
        expect run_class(list.join("\n"), "{small_puzzle} --out fresh{at}").exit_code == 0
        for name in class_files { expect saved(name) == saved("fresh{at}/{name}") }
        pupils_by_file = List.filled(3, list)
      }
    }
  })
}

// A set from an earlier release

// The last release that kept quotes and no-break spaces saved this set, from `earlier_list`.
const earlier_set = embed "../earlier_set/"
const earlier_list = "\"Smith, Ada\"\r\n{"ᙱ".repeat(26)}\u{a0}\r\n"

test "an earlier release's set is kept safe, and its own list still works" with scenarios {
  with_tool(() => {
    for (name, contents) in earlier_set { write_file(name, contents) }
    before = class_folder()
    for list in ["Smith, Ada", "Smith, Ada\nBen", "Ben\n{earlier_list}"] {
      expect_refusal(run_class(list, small_puzzle), class_files[0])
      expect class_folder() == before
    }

    list = earlier_list + each("", "Cy")
    expect run_class(list, small_puzzle).exit_code == 0
    expect run_class(list, "{small_puzzle} --out fresh").exit_code == 0
    for name in class_files { expect saved(name) == saved("fresh/{name}") }
  })
}

// Anything else

test "my own notes aren't replaced by the keys that have their name" with scenarios {
  with_tool(() => {
    write_file("class-7-6x5-keys.html", "My own notes\n")
    expect_refusal(run_class("Ada\n", "--seed 7"), "class-7-6x5-keys.html")
    expect saved("class-7-6x5-keys.html") == "My own notes\n"
    for name in ["sheets.html", "marking.svg"] { expect read_file("class-7-6x5-{name}") is none }
  })
}

type Intruder =
  | empty
  | not_text
  | cut_short
  | added_to
  | another_kind
  | another_seed
  | another_size
  | single_puzzle
  | folder

test "anything else that has a file's name is left alone, and nothing is saved" with scenarios {
  (file, intruder) = (each(0..3), each(Intruder.all))
  name = class_files[file]
  with_tool(() => {
    made = run_class("Ada\nBen", "{small_puzzle} --out fresh").stdout.lines()[2..].map(saved)
    match intruder {
      :empty => write_file(name, "")
      :not_text => write_file(name, [0xff, 0xfe])
      :cut_short => write_file(name, made[file].cut_text("Ben").0)
      :added_to => write_file(name, made[file] + "My own notes\n")
      :another_kind => write_file(name, made[(file + 1) % 3].bytes)
      :another_seed => write_file(name, file_for_ada("--seed 8 --sites 4 --groups 3", file))
      :another_size => write_file(name, file_for_ada("--seed 7 --sites 4 --groups 4", file))
      :single_puzzle => write_file(name, fresh_pages().1)
      :folder => write_file("{name}/notes", "")
    }

    before = class_folder()
    expect_refusal(run_class("Ada\nBen", small_puzzle), name)
    expect class_folder() == before

    // A bad list is still reported first.
    expect run_class("Ada\nAda", small_puzzle).exit_code == 2
  })
}
