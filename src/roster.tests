fn numbered(count: Size) -> Text { List.filled_by(count, at => "Pupil {at + 1}\n").join("") }

test "names keep their order, and are tidied" {
  expect names("Cleo\nAda\nBen") == ["Cleo", "Ada", "Ben"]
  expect names("\u{feff}  Zoë\t O'Neil \r\n\r\n \t\r\nSam & <Jo>\r\n")
    == ["Zoë O'Neil", "Sam & <Jo>"]
}

test "a list has 1 to 40 names" {
  expect names(each("", "\u{feff}", "\n \t\r\n")) fails :no_names
  expect names("Ada") == ["Ada"]
  expect names(numbered(40) + "\n\n").size == 40
  expect names(numbered(41)) fails :too_many_names(41)
}

test "a name has at most 40 characters once it's tidied, however many bytes they take" {
  letter = each("a", "ñ", "李", "🐝")
  expect names(" {letter.repeat(20)} \t {letter.repeat(19)} ")[0].char_count() == 40
  expect names("Ada\n\n{letter.repeat(41)}") fails :long_name(3)
}

test "a control character is refused, even at the end of a name or alone" {
  control = each("\u{0}", "\u{b}", "\u{c}", "\r", "\u{1b}", "\u{7f}", "\u{85}", "\u{9f}")
  name = each("B{control}en", "{control}Ben", "Ben{control}", "{control}")
  expect names("Ada\r\n\r\n{name}\r\n") fails :control_character(3)
}

test "joiners and direction marks stay as they were typed" {
  name = each("Ada\u{2060}Lee\u{200d}", "علی\u{200c}رضا", "\u{200f}נועה")
  expect names(name) == [name]
}

test "two names are refused only if they're exactly alike once they're tidied" {
  expect names("Ada Lee\n\nBen\n Ada  Lee\n") fails :repeated_name(4, 1)
  expect names("\u{feff}Ada\r\nAda") fails :repeated_name(2, 1)
  expect names("Zoe\nzoe\nZoë\nZoe\u{308}").size == 4
}

test "Latin-1 and UTF-16 are refused" {
  expect names(['Z', 'o', 0xeb]) fails :not_utf8
  expect names([0xff, 0xfe, 'A', 0]) fails :not_utf8
}

test "the names of any list are read back unchanged" (list: Text) {
  found = names(list) catch _ { return }

  // A name that's itself in quotes would be taken for a spreadsheet's cell.
  lines = found.map(name => if name.starts_with(`"`) and name.ends_with(`"`) {
    quoted(name)
  } else {
    name
  })

  expect names("\u{feff}{lines.join("\r\n")}") == found
}

// This is how a spreadsheet saves a cell that it quotes.
fn quoted(cell: Str) -> Text { "\"{cell.replace(`"`, `""`)}\"" }

// Every text of up to `size` of these characters.
fn texts_up_to(size: Int) -> List<Text> {
  if size == 0 { return [""] }
  [""] + texts_up_to(size - 1).flat_map(text => ["a", ",", " ", `"`].map(last => text + last))
}

test "a line that a spreadsheet could have quoted gives its cell, and any other keeps its quotes" {
  cells_by_line = Map.of(texts_up_to(5), cell => (quoted(cell), cell))
  for line in texts_up_to(7) {
    name = (cells_by_line.get(line.trim()) else line).words().list().join(" ")
    expect names("Ben\n{line}") == if name.is_empty() { ["Ben"] } else { ["Ben", name] }
  }
}

test "the names of any list are read back unchanged from a spreadsheet" (list: Text) {
  found = names(list) catch _ { return }
  expect names(found.map(name => quoted(name)).join("\r\n")) == found
}

test "length and repeats are judged without a spreadsheet's quotes" {
  expect names(quoted(`"`.repeat(40))) == [`"`.repeat(40)]
  expect names(quoted(`"`.repeat(41))) fails :long_name(1)
  expect names("Ada\n\"\"\n\" Ada\"") fails :repeated_name(3, 1)
  expect names(`""`) fails :no_names
}

// Unicode's category Zs, written out.
const spaces = " \u{a0}\u{1680}\u{2000}\u{2001}\u{2002}\u{2003}\u{2004}\u{2005}\u{2006}\u{2007}\u{2008}\u{2009}\u{200a}\u{202f}\u{205f}\u{3000}"

// It has each of the rules to meet: quotes, line ends, a repeat and the longest name.
const awkward_lines = [
  "Ada Lee\r\n \"Jo \"\"J\"\" Ng\" \n\"\"\n\n",
  "Ada\n \nAda \n",
  " {"a".repeat(38)} b ",
]

fn verdict(list: Str) -> Text {
  names(list).join("|") catch problem { "{problem}" }
}

test "a byte order mark or a zero-width space changes nothing, wherever it is" {
  (list, mark) = (each(awkward_lines), each("\u{feff}", "\u{200b}"))
  for at in 0..=list.size {
    expect verdict(list[..at] + mark + list[at..]) == verdict(list)
  }
}

test "every kind of space does what a plain one does, wherever it is" {
  (list, space) = (each(awkward_lines), each(spaces.char_list()))
  for at in 0..=list.size {
    expect verdict("{list[..at]}{space}{list[at..]}") == verdict("{list[..at]} {list[at..]}")
  }
}

test "every other character stays, unless it's a control character" {
  for code in 0xa0..0x1_0000 {
    c = Char.of(u32(code)) else continue
    if "{spaces}\u{feff}\u{200b}".contains("{c}") { continue }
    expect names("{c}a{c}") == ["{c}a{c}"]
  }
}
