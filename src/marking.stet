// Who has which puzzle, and its answer: as a page to mark from, and as lines for a gradebook.
import markup
import ./deal { Pupil }
import ./lettering { font_to_fit }
import ./notation { written }
import ./page { Figure, Page, Section, content_width }
import ./pupil_name
import ./recipe { Recipe }
import ./roster { max_pupils }
import ./sites
import ./svg { Font, Rect }

// Forty rows and their headings just fill the page.
const row_height = 20
const font_size = 12
const digit_width = 8
const padding = 6
const column_gap = 12
const answer_x = content_width - 170
const site_x = answer_x - 90

data Row { name: Text, number: Text, site: Text, answer: Text }

fn Row.of(pupil: Pupil) -> Row {
  Row {
    name: pupil.name,
    number: "{pupil.recipe.seed}",
    site: sites.name(pupil.puzzle.outsider),
    answer: written(pupil.puzzle.answer),
  }
}

pub fn gradebook_line(pupil: Pupil) -> Text {
  row = Row.of(pupil)
  "{row.name}\t{row.number}\t{row.site}\t{row.answer}"
}

pub fn marking_page(pupils: [Pupil], first: Recipe) -> Text {
  marking = Page {
    title: "Marking the class set",
    subtitle: "An answer is right if it has the same contests in the same rounds, on whichever side.",
    banner: "Each vote is written as its two sides, in parentheses.",
    banner_note: "Sites go by their initials. In ((A B) C), the Attic meets the Barrel, and the winner meets the Chimney.",
    sections: [
      Section {
        heading: "The answers",
        hint: "The side with more sites goes first. If they have as many, the one with the earliest letter does.",
        figure: figure(pupils.map(Row.of)),
      },
    ],
  }

  marking.render("Class set · seed {first.seed} · {first.size_in_words()}").xml()
}

fn figure(rows: [Row]) -> Figure {
  headings = Row { name: "Name", number: "Puzzle", site: "Named site", answer: "Answer" }

  // Numbers are usually short, and the names get the room that they leave.
  var digits = headings.number.size
  for row in rows { digits = max(digits, row.number.size) }
  number_x = site_x - column_gap - digits * digit_width
  name_room = number_x - column_gap - padding

  bold = Font { size: font_size, weight: :bold }
  name_heading = svg.text(padding, row_height / 2, headings.name, bold)
  other_headings = other_cells(headings, number_x, row_height / 2, bold)
  var parts: List<Html> = [svg.group("columns", [name_heading, other_headings])]
  for at, row in rows {
    y = (at + 1) * row_height
    fill = if at % 2 == 0 { svg.wax } else { svg.white }
    stripe = svg.box(Rect { x: 0, y, width: content_width, height: row_height }, fill)
    name_font = font_to_fit(row.name, name_room, row_height, font_size)
    name = pupil_name.drawn(padding, y + row_height / 2, row.name, name_font)
    others = other_cells(row, number_x, y + row_height / 2, Font { size: font_size })
    parts.push(svg.group("pupil", [stripe, name, others]))
  }

  // A small class takes a full one's room, so that its rows begin at the top of the page.
  Figure { height: (max_pupils + 1) * row_height, drawing: svg.group("pupils", parts) }
}

// Draws all of a row but its name.
fn other_cells(row: Row, number_x: Int, y: Int, font: Font) -> Html {
  Html.join([
    svg.text(number_x, y, row.number, font),
    svg.text(site_x, y, row.site, font),
    svg.text(answer_x, y, row.answer, font),
  ])
}
