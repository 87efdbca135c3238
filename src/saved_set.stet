// Reads who has which puzzle out of a class set's file, to tell whether a new set may replace it.
// It has to go on reading what earlier releases saved, so it shares no wording with the writers.
import html
import markup
import ./deal { Pupil }
import ./pupil_name

pub type SetFile = sheets | keys | marking

// The largest class's files have about 2 MB each, so there's no need to read one that's this large.
pub const too_many_bytes = 20_000_000

// `size` is in words, as at the foot of a page.
data Entry { name: Text, number: Text, size: Text }

// It's a whole file of that kind, and `pupils` begins with all of its pupils and their puzzles.
pub fn may_replace(file: SetFile, contents: [u8], pupils: [Pupil]) -> Bool {
  text = contents.utf8() else return false
  saved = entries(file, text) else return false
  not saved.is_empty()
    and saved == pupils.first_items(saved.size).map(pupil => Entry.of(pupil, file))
}

fn Entry.of(pupil: Pupil, file: SetFile) -> Entry {
  Entry {
    name: if file is :marking { through_xml(pupil.name) } else { pupil.name },
    number: "{pupil.recipe.seed}",
    size: pupil.recipe.size_in_words(),
  }
}

// An SVG file has a stand-in for each character that XML forbids.
fn through_xml(name: Str) -> Text {
  escaped: Html = "{name}"
  html.unescape(escaped.xml())
}

fn entries(file: SetFile, text: Str) -> List<Entry>? {
  match file {
    :sheets => booklet_entries(text, "Sheets")
    :keys => booklet_entries(text, "Keys")
    :marking => marking_entries(text)
  }
}

// Each page ends with its foot, and then its pupil's name.
fn booklet_entries(text: Str, kind: Str) -> List<Entry>? {
  (head, pages) = text.cut_text("<svg ")
  is_whole = head.starts_with("<!doctype html>") and text.ends_with("</svg>\n</body>\n</html>\n")
  if not is_whole or not head.contains("<title>{kind}: ") { return none }

  var found = List<Entry>()
  for page in (try pages).split_text("<svg ") {
    [.., foot, name] = texts(page) else return none
    (number, size) = (try foot.strip_prefix("Puzzle ")).cut_text(" · ")
    found.push(Entry { name: pupil_name.read_back(name, page), number, size: try size })
  }

  found
}

// Each row begins with a name and a number, and the foot ends with every puzzle's size.
fn marking_entries(text: Str) -> List<Entry>? {
  if not text.starts_with("<svg ") or not text.ends_with("</svg>\n") { return none }
  [.., foot] = texts(text) else return none
  size = try (try foot.strip_prefix("Class set · ")).cut_text(" · ").1

  var found = List<Entry>()
  for row in text.split_text(`<g class="pupil">`).list()[1..] {
    [name, number, ..] = texts(row) else return none
    found.push(Entry { name: pupil_name.read_back(name, row), number, size })
  }

  found
}

// Each piece of text has a line of the file to itself.
fn texts(drawing: Str) -> List<Text> {
  drawing.lines().filter_map(line => {
    html.unescape(try (try line.strip_suffix("</text>")).cut('>').1)
  })
}
