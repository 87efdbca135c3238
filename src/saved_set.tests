import ./deal { deal }
import ./recipe { Recipe }
import ./roster

const first = Recipe { seed: 7, site_count: 4, group_count: 3 }

fn may_follow(file: SetFile, saved: [Text], names: [Text]) -> Bool {
  may_replace(file, file.contents(deal(saved, first), first), deal(names, first))
}

test "any list may replace its own files" (list: Text, file: SetFile) {
  names = roster.names(list) catch _ { return }
  expect may_follow(file, names, names)
}

test "a name is never taken for a part of its file" {
  file = each(SetFile.all)
  name = each("<svg ", `<g class="pupil">`, "</text>", "&lt;", "Puzzle 8 · 4 sites", "\u{2028}")
  expect may_follow(file, [name, "Ben"], [name, "Ben", "Cy"])
  expect not may_follow(file, [name, "Ben"], ["Ada", "Ben", "Cy"])
}

test "a file that's cut short at any line isn't a set's" {
  file = each(SetFile.all)
  pupils = deal(["Ada", "Ben"], first)
  var start = ""
  for line in file.contents(pupils, first).lines() {
    expect not may_replace(file, start, pupils)
    start.add("{line}\n")
  }

  expect may_replace(file, start, pupils)
}

test "a name that's meant to be in quotes isn't the same pupil as one without them" {
  file = each(SetFile.all)
  expect may_follow(file, ["Ada", `"Ben"`], ["Ada", `"Ben"`, "Ben"])
  expect not may_follow(file, ["Ada", `"Ben"`], ["Ada", "Ben"])
  expect not may_follow(file, ["Ada", "Ben"], ["Ada", `"Ben"`])
}

test "an earlier release's set is refused if one of its pupils now has no name" {
  file = each(SetFile.all)
  earlier = file.contents(deal(["Ada", "Ben"], first), first).replace(">Ben<", `>""<`)
  expect not may_replace(file, earlier, deal(roster.names("Ada\n\"\"\n" + each("", "Cy")), first))
}
