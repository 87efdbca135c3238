// The three files of a class set: what each is called, and what it holds.
import ./booklet
import ./deal { Pupil }
import ./marking { marking_page }
import ./recipe { Recipe }

// They're checked, saved and listed in this order.
pub table SetFile | ending: Str {
  sheets          | "sheets.html"
  keys            | "keys.html"
  marking         | "marking.svg"
}

// `first` is the first pupil's recipe.
pub fn SetFile.path(self, folder: Path, first: Recipe) -> Path {
  "{folder}/class-{first.seed}-{first.size_code()}-{@ending}"
}

pub fn SetFile.contents(self, pupils: [Pupil], first: Recipe) -> Text {
  match self {
    :sheets => booklet.sheets(pupils)
    :keys => booklet.keys(pupils)
    :marking => marking_page(pupils, first)
  }
}
