// What a pupil's name is: how it's taken from a list, and how it's printed so that it can be read
// back from a saved page.
import markup
import unicode
import ./svg { Font }

const blanks = ascii_set(" \t")

// Saved sets have this mark, so it can never change.
const verbatim = "verbatim"

// Passes on each name in a list, with its line's number. Lines with no name are skipped.
pub fn each_in<E>(list: Str, handle: fn(take Text, Int) fails E) {
  // Invisible characters go before the list is cut into lines, since one may come between a CR and
  // its LF.
  for at, line in with_plain_spaces(list).lines() {
    name = tidied(line)
    if not name.is_empty() { handle(name, at + 1) }
  }
}

// Earlier releases printed a spreadsheet's quotes and invisible characters, which `read_back` takes
// off. So a name whose quotes are meant is marked, to be read back as it is.
pub fn drawn(x: Int, y: Int, name: Str, font: Font) -> Html {
  text = svg.text(x, y, name, font)
  if tidied_again(name) == name { text } else { svg.group(verbatim, [text]) }
}

// Returns what the pupil is called today, whichever release printed their name. `drawing` is their
// own page or row.
pub fn read_back(printed: Str, drawing: Str) -> Text {
  if drawing.contains("<g class=\"{verbatim}\">") { printed } else { tidied_again(printed) }
}

// Returns the name that this one would give if it were a line of a list.
fn tidied_again(name: Str) -> Text { tidied(with_plain_spaces(name)) }

// Only these two invisible characters are dropped, since some scripts need the others.
fn with_plain_spaces(text: Str) -> Text {
  var plain = ""
  for c in text.chars {
    if c is '\u{feff}' | '\u{200b}' { continue }
    plain.push_char(if unicode.category(c) == :space_separator { ' ' } else { c })
  }

  plain
}

fn tidied(line: Str) -> Text {
  trimmed = single_spaced(line)
  cell = unquoted(trimmed) else return trimmed
  single_spaced(cell)
}

// A spreadsheet puts quotes around some cells, and doubles any that are inside.
fn unquoted(line: Str) -> Text? {
  inside = try (try line.strip_prefix(`"`)).strip_suffix(`"`)
  if inside.replace(`""`, "").has('"') { return none }
  inside.replace(`""`, `"`)
}

// `words` and `trim` won't do, since they would also drop a form feed or a stray carriage return.
fn single_spaced(line: Str) -> Text {
  line.split_in(blanks).filter(word => not word.is_empty()).join(" ")
}
