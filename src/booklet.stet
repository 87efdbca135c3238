// A class's sheets, or its keys, as one HTML file that prints a page to each sheet of paper.
import markup
import ./deal { Pupil }
import ./key { key }
import ./sheet { sheet }

pub fn sheets(pupils: [Pupil]) -> Text {
  bound("Sheets: Rig the Order of Voting", pupils.map(pupil => {
    sheet(pupil.puzzle.swarm, pupil.puzzle.outsider).render(pupil.recipe.foot(), pupil.name)
  }))
}

pub fn keys(pupils: [Pupil]) -> Text {
  bound("Keys: Rig the Order of Voting", pupils.map(pupil => {
    key(pupil.puzzle).render(pupil.recipe.foot(), pupil.name)
  }))
}

// A break after each page, and not just between them, could print a blank sheet at the end.
const style: Html = `
  <style>
  @page { margin: 0.5in }
  body { margin: 0 }
  svg { display: block; margin: 0 auto; break-inside: avoid }
  svg + svg { break-before: page }
  </style>
  `

fn bound(title: Str, pages: [Html]) -> Text {
  document: Html = """
    <!doctype html>
    <html lang="en">
    <head>
    <meta charset="utf-8">
    <title>{title}</title>
    {style}
    </head>
    <body>
    {Html.join(pages)}</body>
    </html>

    """
  document.into_text()
}
