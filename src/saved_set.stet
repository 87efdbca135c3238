// The rule for replacing a class set's file, which it judges by reading who has which puzzle there.
// It has to go on reading what earlier releases saved, so the titles and tags that it looks for
// are written out here, and not taken from the writers.
import file_details
import html
import io
import markup
import ./deal { Pupil }
import ./pupil_name
import ./set_file { SetFile }

// The largest class's files have about 2 MB each, so there's no need to read one that's this large.
const too_many_bytes = 20_000_000

// `size` is in words, as at the foot of a page.
data Entry { name: Text, number: Text, size: Text }

// Something that a class set mustn't replace has the name of one of its files.
pub data InTheWay { path: Text }

pub InTheWay is Shown {
  fn text(self) -> LogLine {
    "{@path} holds other pupils, or isn't this set's file. Delete the old set, or choose another folder or seed."
  }
}

// Fails unless the name is free, or it has a plain file whose pupils are the first of `pupils`.
pub fn check_replaceable(path: Path, file: SetFile, pupils: [Pupil]) {
  // It only passes if the name is free, or what was read there may be replaced.
  claim if succeeds {
    file_details.metadata(path, false) returned none or any io.read(from, _) returned contents {
      from == path and may_replace(file, contents, pupils)
    }
  }

  found = file_details.metadata(path, follow: false) else return
  can_be_read = found.kind is :file and found.size < too_many_bytes
  if not (can_be_read and may_replace(file, io.read(path), pupils)) {
    fail InTheWay { path: path.display() }
  }
}

// It's a whole file of that kind, and `pupils` begins with all of its pupils and their puzzles.
fn may_replace(file: SetFile, contents: [u8], pupils: [Pupil]) -> Bool {
  text = contents.utf8() else return false
  saved = entries(file, text) else return false
  not saved.is_empty()
    and saved == pupils.first_items(saved.size).map(pupil => Entry.of(pupil, file))
}

fn Entry.of(pupil: Pupil, file: SetFile) -> Entry {
  Entry {
    name: if file is :marking { through_xml(pupil.name) } else { pupil.name },
    number: "{pupil.recipe.seed}",
    size: pupil.recipe.size_in_words(),
  }
}

// An SVG file has a stand-in for each character that XML forbids.
fn through_xml(name: Str) -> Text {
  escaped: Html = "{name}"
  html.unescape(escaped.xml())
}

fn entries(file: SetFile, text: Str) -> List<Entry>? {
  match file {
    :sheets => booklet_entries(text, "Sheets")
    :keys => booklet_entries(text, "Keys")
    :marking => marking_entries(text)
  }
}

// Each page ends with its foot, and then its pupil's name.
fn booklet_entries(text: Str, kind: Str) -> List<Entry>? {
  (head, pages) = text.cut_text("<svg ")
  is_whole = head.starts_with("<!doctype html>") and text.ends_with("</svg>\n</body>\n</html>\n")
  if not is_whole or not head.contains("<title>{kind}: ") { return none }

  var found = List<Entry>()
  for page in (try pages).split_text("<svg ") {
    [.., foot, name] = texts(page) else return none
    (number, size) = (try foot.strip_prefix("Puzzle ")).cut_text(" · ")
    found.push(Entry { name: pupil_name.read_back(name, page), number, size: try size })
  }

  found
}

// Each row begins with a name and a number, and the foot ends with every puzzle's size.
fn marking_entries(text: Str) -> List<Entry>? {
  if not text.starts_with("<svg ") or not text.ends_with("</svg>\n") { return none }
  [.., foot] = texts(text) else return none
  size = try (try foot.strip_prefix("Class set · ")).cut_text(" · ").1

  var found = List<Entry>()
  for row in text.split_text(`<g class="pupil">`).list()[1..] {
    [name, number, ..] = texts(row) else return none
    found.push(Entry { name: pupil_name.read_back(name, row), number, size })
  }

  found
}

// Each piece of text has a line of the file to itself.
fn texts(drawing: Str) -> List<Text> {
  drawing.lines().filter_map(line => {
    html.unescape(try (try line.strip_suffix("</text>")).cut('>').1)
  })
}
