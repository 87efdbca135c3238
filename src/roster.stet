// Reads a class list, which has a name on each line.
import unicode

pub const max_pupils = 40
const max_name_characters = 40
const blanks = ascii_set(" \t")

pub type Problem =
  | not_utf8
  | no_names
  | too_many_names(count: Int)
  | long_name(line: Int)
  | control_character(line: Int)
  | repeated_name(line: Int, first_line: Int)

pub Problem is Shown {
  fn text(self) -> LogLine {
    match self {
      :not_utf8 => "the list isn't UTF-8 text"
      :no_names => "the list has no names, and needs 1 to {max_pupils}"
      :too_many_names(count) => "the list has {count} names, and the most is {max_pupils}"
      :long_name(line) => "line {line}: the name has more than {max_name_characters} characters"
      :control_character(line) => "line {line}: the name has a control character"
      :repeated_name(line, first_line) => "line {line}: the name is already on line {first_line}"
    }
  }
}

// Returns the names in the list's order, or fails with its first problem.
pub fn names(list: [u8]) -> List<Text> {
  text = list.utf8() else fail Problem.not_utf8
  var lines_by_name = Map<Text, Int>()
  for at, typed in with_plain_spaces(text).lines() {
    line = at + 1
    name = tidied(typed)
    if name.is_empty() { continue }
    if name.chars.any(c => unicode.category(c) == :control) { fail Problem.control_character(line) }
    if name.char_count() > max_name_characters { fail Problem.long_name(line) }
    if lines_by_name.get(name) is some(first_line) { fail Problem.repeated_name(line, first_line) }
    lines_by_name[name] = line
  }

  if lines_by_name.is_empty() { fail Problem.no_names }
  if lines_by_name.size > max_pupils { fail Problem.too_many_names(lines_by_name.size) }
  lines_by_name.keys()
}

// Returns the name that a list's line gives, which is empty if the line is to be skipped.
pub fn name_on(line: Str) -> Text { tidied(with_plain_spaces(line)) }

// Only these two invisible characters are dropped, since some scripts need the others.
fn with_plain_spaces(text: Str) -> Text {
  var plain = ""
  for c in text.chars {
    if c is '\u{feff}' | '\u{200b}' { continue }
    plain.push_char(if unicode.category(c) == :space_separator { ' ' } else { c })
  }

  plain
}

fn tidied(line: Str) -> Text {
  trimmed = single_spaced(line)
  cell = unquoted(trimmed) else return trimmed
  single_spaced(cell)
}

// A spreadsheet puts quotes around some cells, and doubles any that are inside.
fn unquoted(line: Str) -> Text? {
  inside = try (try line.strip_prefix(`"`)).strip_suffix(`"`)
  if inside.replace(`""`, "").has('"') { return none }
  inside.replace(`""`, `"`)
}

// `words` and `trim` won't do, since they would also drop a form feed or a stray carriage return.
fn single_spaced(line: Str) -> Text {
  line.split_in(blanks).filter(word => not word.is_empty()).join(" ")
}
