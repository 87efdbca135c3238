// The frame that every page shares: a title, a banner, some sections and a footer.
import markup
import ./art
import ./lettering { font_to_fit, name_text }
import ./recipe { Recipe }
import ./svg { Font, Rect }

// At about 182 by 245 mm, a page fits on both A4 and Letter paper, with half-inch margins. So
// does one with a name, at 252 mm, but Letter has no room for more than 254.
const mm_per_unit = 0.24
const page_width = 760
const page_height = 1020
const name_strip_height = 28
const margin = 20
const sections_top = 132
const sections_bottom = 994
const heading_height = 28

pub const content_width = page_width - 2 * margin

// A drawing that's `content_width` wide, with its top left corner at the origin.
pub data Figure { height: Int, drawing: Html }
pub data Section { heading: Text, hint: Text, figure: Figure }

pub data Page {
  title: Text,
  subtitle: Text,
  banner: Text,
  banner_note: Text,
  sections: List<Section>,
}

pub fn Page.to_svg(self, recipe: Recipe) -> Text { @to_svg_with_foot(label(recipe)) }
pub fn Page.to_svg_with_foot(self, foot: Str) -> Text { @framed(0, @contents(foot)).xml() }

// The page that `to_svg` makes, with the name on a strip of its own above it.
pub fn Page.with_name(self, recipe: Recipe, name: Str) -> Html {
  middle = -12
  font = font_to_fit(name, content_width, 2 * (name_strip_height + middle), 18)
  name_line = name_text(margin, middle, name, font)
  @framed(-name_strip_height, Html.join([@contents(label(recipe)), name_line]))
}

fn label(recipe: Recipe) -> Text { "Puzzle {recipe.seed} · {recipe.size_in_words()}" }

// Shows the drawing from the height `top` down to the foot of the page.
fn Page.framed(self, top: Int, drawing: Html) -> Html {
  height = page_height - top
  """
    <svg xmlns="http://www.w3.org/2000/svg" width="{printed_length(page_width)}" height="{printed_length(height)}" viewBox="0 {top} {page_width} {height}" font-family="Helvetica, Arial, sans-serif">
    <title>{@title}</title>
    {drawing}</svg>

    """
}

fn Page.contents(self, foot: Str) -> Html {
  footer = svg.text(page_width / 2, 1004, foot, Font { size: 11, color: svg.faint_ink }, :middle)
  """
    <rect width="{page_width}" height="{page_height}" fill="{svg.white}"/>
    {@header()}{stacked(@sections)}{footer}
    """
}

fn printed_length(units: Int) -> Text { "{(F64(units) * mm_per_unit).to_fixed(1)}mm" }

fn Page.header(self) -> Html {
  svg.group("header", [
    svg.moved(page_width - margin - 230, 2, art.scout()),
    svg.text(margin, 32, @title, Font { size: 28, weight: :bold }),
    svg.text(margin, 60, @subtitle, Font { size: 13 }),
    svg.box(Rect { x: margin, y: 76, width: content_width, height: 54 }, svg.wax, svg.honey),
    svg.text(margin + 14, 94, @banner, Font { size: 19, weight: :bold }),
    svg.text(margin + 14, 116, @banner_note, Font { size: 13 }),
  ])
}

// Puts the sections one below another, and shares out the spare height between them.
fn stacked(sections: [Section]) -> List<Html> {
  used = sections.sum(section => heading_height + section.figure.height)
  spare =
    Size.of(sections_bottom - sections_top - used) else panic("the sections overflow the page")
  gap = spare / (sections.size + 1)

  var parts = List<Html>(), y = sections_top + gap
  for section in sections {
    parts.push(svg.moved(margin, y, heading(section)))
    parts.push(svg.moved(margin, y + heading_height, section.figure.drawing))
    y += heading_height + section.figure.height + gap
  }

  parts
}

fn heading(section: Section) -> Html {
  svg.group("heading", [
    svg.text(0, 10, section.heading, Font { size: 15, weight: :bold }),
    svg.text(content_width, 11, section.hint, Font { size: 12, color: svg.faint_ink }, :end),
    svg.box(Rect { x: 0, y: 21, width: content_width, height: 1 }, svg.honey),
  ])
}
