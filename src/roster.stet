// Reads a class list, and refuses one that breaks a rule.
import unicode
import ./pupil_name

pub const max_pupils = 40
const max_name_characters = 40

pub type Problem =
  | not_utf8
  | no_names
  | too_many_names(count: Int)
  | long_name(line: Int)
  | control_character(line: Int)
  | repeated_name(line: Int, first_line: Int)

pub Problem is Shown {
  fn text(self) -> LogLine {
    match self {
      :not_utf8 => "the list isn't UTF-8 text"
      :no_names => "the list has no names, and needs 1 to {max_pupils}"
      :too_many_names(count) => "the list has {count} names, and the most is {max_pupils}"
      :long_name(line) => "line {line}: the name has more than {max_name_characters} characters"
      :control_character(line) => "line {line}: the name has a control character"
      :repeated_name(line, first_line) => "line {line}: the name is already on line {first_line}"
    }
  }
}

// Returns the names in the list's order, or fails with its first problem.
pub fn names(list: [u8]) -> List<Text> {
  text = list.utf8() else fail Problem.not_utf8
  var lines_by_name = Map<Text, Int>()
  pupil_name.each_in(text, (name, line) => {
    if name.chars.any(c => unicode.category(c) == :control) { fail Problem.control_character(line) }
    if name.char_count() > max_name_characters { fail Problem.long_name(line) }
    if lines_by_name.get(name) is some(first_line) { fail Problem.repeated_name(line, first_line) }
    lines_by_name[name] = line
  })

  if lines_by_name.is_empty() { fail Problem.no_names }
  if lines_by_name.size > max_pupils { fail Problem.too_many_names(lines_by_name.size) }
  lines_by_name.keys()
}
