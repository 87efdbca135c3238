// The frame that every page shares: a title, a banner, some sections and a footer.
import markup
import ./art
import ./lettering { font_to_fit }
import ./pupil_name
import ./svg { Font, Rect }

// At about 182 by 245 mm, a page fits on both A4 and Letter paper, with half-inch margins. So
// does one with a name, at 252 mm, but Letter has no room for more than 254.
const mm_per_unit = 0.24
const page_width = 760
const page_height = 1020
const name_strip_height = 28
const margin = 20
const sections_top = 132
const sections_bottom = 994
const heading_height = 28

// The name's strip is above the page's top, which is at 0. A tall name may reach from the top of
// the strip to a little below it, since there's a gap above the title.
const name_font_size = 18
const name_height = 32
const name_middle = -name_strip_height + name_height / 2

pub const content_width = page_width - 2 * margin

// A drawing that's `content_width` wide, with its top left corner at the origin.
pub data Figure { height: Int, drawing: Html }
pub data Section { heading: Text, hint: Text, figure: Figure }

pub data Page {
  title: Text,
  subtitle: Text,
  banner: Text,
  banner_note: Text,
  sections: List<Section>,
}

// Draws the page as SVG. A pupil's name goes on a strip of its own above it. Call `xml()` on the
// result if it's to be a file by itself.
pub fn Page.render(self, foot: Str, name: Str? = none) -> Html {
  pupil = name else return @framed(0, @contents(foot))
  font = font_to_fit(pupil, content_width, name_height, name_font_size)
  name_line = pupil_name.drawn(margin, name_middle, pupil, font)
  @framed(-name_strip_height, Html.join([@contents(foot), name_line]))
}

// Shows the drawing from the height `top` down to the foot of the page.
fn Page.framed(self, top: Int, drawing: Html) -> Html {
  height = page_height - top
  """
    <svg xmlns="http://www.w3.org/2000/svg" width="{printed_length(page_width)}" height="{printed_length(height)}" viewBox="0 {top} {page_width} {height}" font-family="Helvetica, Arial, sans-serif">
    <title>{@title}</title>
    {drawing}</svg>

    """
}

fn Page.contents(self, foot: Str) -> Html {
  footer = svg.text(page_width / 2, 1004, foot, Font { size: 11, color: svg.faint_ink }, :middle)
  """
    <rect width="{page_width}" height="{page_height}" fill="{svg.white}"/>
    {@header()}{stacked(@sections)}{footer}
    """
}

fn printed_length(units: Int) -> Text { "{(F64(units) * mm_per_unit).to_fixed(1)}mm" }

fn Page.header(self) -> Html {
  svg.group("header", [
    svg.moved(page_width - margin - 230, 2, art.scout()),
    svg.text(margin, 32, @title, Font { size: 28, weight: :bold }),
    svg.text(margin, 60, @subtitle, Font { size: 13 }),
    svg.box(Rect { x: margin, y: 76, width: content_width, height: 54 }, svg.wax, svg.honey),
    svg.text(margin + 14, 94, @banner, Font { size: 19, weight: :bold }),
    svg.text(margin + 14, 116, @banner_note, Font { size: 13 }),
  ])
}

// Puts the sections one below another, and shares out the spare height between them.
fn stacked(sections: [Section]) -> List<Html> {
  used = sections.sum(section => heading_height + section.figure.height)
  spare =
    Size.of(sections_bottom - sections_top - used) else panic("the sections overflow the page")
  gap = spare / (sections.size + 1)

  var parts = List<Html>(), y = sections_top + gap
  for section in sections {
    parts.push(svg.moved(margin, y, heading(section)))
    parts.push(svg.moved(margin, y + heading_height, section.figure.drawing))
    y += heading_height + section.figure.height + gap
  }

  parts
}

fn heading(section: Section) -> Html {
  svg.group("heading", [
    svg.text(0, 10, section.heading, Font { size: 15, weight: :bold }),
    svg.text(content_width, 11, section.hint, Font { size: 12, color: svg.faint_ink }, :end),
    svg.box(Rect { x: 0, y: 21, width: content_width, height: 1 }, svg.honey),
  ])
}
