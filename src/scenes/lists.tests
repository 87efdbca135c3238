// How a class list becomes names, and which lists are refused.
import server/scenarios { CommandResult, read_file, run_command, write_file }
import ../printed { texts }
import ./tool {
  class_files, run_class, saved, seed_7_files, seed_7_success, small_puzzle, with_tool,
}

test "a list from a spreadsheet is tidied, and its set is saved in a new folder" with scenarios {
  with_tool(() => {
    list =
      "\u{feff}  Zoë\t O'Neil \r\n\r\n \t\r\nSam & <Jo>\r\nMaría Fernanda Rodríguez de la Peña Ruiz"
    outcome = run_class(list, "--seed 7 --sites 8 --groups 7 --out out/7b")
    expect outcome.exit_code == 0 and outcome.stderr == ""
    expect outcome.stdout == """
      Zoë O'Neil\t7\tAttic\t(((A C) (B G)) ((D E) (F H)))
      Sam & <Jo>\t8\tDovecote\t(((A G) (B F)) ((C E) (D H)))
      María Fernanda Rodríguez de la Peña Ruiz\t9\tBarrel\t(((A H) (C G)) ((B D) (E F)))
      out/7b/class-7-8x7-sheets.html
      out/7b/class-7-8x7-keys.html
      out/7b/class-7-8x7-marking.svg

      """
  })
}

test "a spreadsheet's quotes aren't printed" with scenarios {
  lines = [
    `"Smith, Ada"`,
    `""`,
    ` " Robert  ""Bob"" Lee "`,
    `"Jo" or "Joe"`,
    "Lee,Ann",
    `"María Fernanda Rodríguez de la Peña Ruiz"`,
  ]
  with_tool(() => {
    names: List<Str> = [
      "Smith, Ada",
      `Robert "Bob" Lee`,
      `"Jo" or "Joe"`,
      "Lee,Ann",
      "María Fernanda Rodríguez de la Peña Ruiz",
    ]
    expect run_class(lines.join("\r\n") + "\r\n", "--seed 7") == seed_7_success(names)
    for file in seed_7_files { expect texts(saved(file)).has("Smith, Ada") }
  })
}

test "invisible characters don't make pupils" with scenarios {
  with_tool(() => {
    expect run_class("Ada\n\u{a0}\n\u{feff}\"Ada\"\u{a0}\n", "--seed 7") == CommandResult {
      exit_code: 2,
      stderr: "rig-the-vote: list.txt: line 3: the name is already on line 1\n",
    }

    list = "\u{feff}Ada\u{a0} Lee\n\u{a0}\n\u{200b}\n\u{feff}\"Ben\"\u{3000}\nC\u{200b}y\n"
    expect run_class(list, "--seed 7") == seed_7_success(["Ada Lee", "Ben", "Cy"])
  })
}

test "a bad list exits 2 and saves nothing" with scenarios {
  crowd = List.filled_by(41, at => "Pupil {at + 1}\n").join("")
  (list, message) = each(
    (concat(["Ada Lee\n\nBen\n Ada  Lee\n"]), "line 4: the name is already on line 1"),
    (concat(["\nA\u{7}da"]), "line 2: the name has a control character"),
    (concat(["a".repeat(41)]), "line 1: the name has more than 40 characters"),
    (concat([crowd]), "the list has 41 names, and the most is 40"),
    (concat(["\n"]), "the list has no names, and needs 1 to 40"),
    (concat(["Zo", [0xeb]]), "the list isn't UTF-8 text"),
  )
  with_tool(() => {
    expect run_class(list, small_puzzle)
      == CommandResult { exit_code: 2, stderr: "rig-the-vote: list.txt: {message}\n" }
    for name in class_files { expect read_file(name) is none }
  })
}

test "a list that can't be read exits 1" with scenarios {
  with_tool(() => {
    write_file("folder/list.txt", "Ada")
    for list in ["missing.txt", "folder"] {
      outcome = run_command("--class {list} --seed 1")
      expect outcome.exit_code == 1 and outcome.stdout == ""
      expect outcome.stderr.contains(list)
    }
  })
}
