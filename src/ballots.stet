// Draws each group's ballot as a card, with its first choice at the top.
import markup
import ./page { Figure, content_width }
import ./sites
import ./svg { Font, Rect }
import ./swarm { Group, Swarm }

// A group is named for the flowers that it works.
const flowers = ["Clover", "Thistle", "Poppy", "Lilac", "Sage", "Aster", "Violet"]
const ordinals = ["1st", "2nd", "3rd", "4th", "5th", "6th", "7th", "8th"]

const ordinals_width = 26
const header_height = 44

pub fn figure(swarm: Swarm) -> Figure {
  row_height = min(36, 208 / swarm.site_count)
  height = header_height + row_height * swarm.site_count + 3
  pitch = (content_width - ordinals_width) / swarm.groups.size

  var parts = List<Html>()
  for rank in 0..swarm.site_count {
    y = header_height + rank * row_height + row_height / 2
    parts.push(svg.text(0, y, ordinals[rank], Font { size: 12, color: svg.faint_ink }))
  }

  for at, group in swarm.groups {
    frame = Rect { x: ordinals_width + at * pitch + 5, y: 0, width: pitch - 5, height }
    parts.push(card(flowers[at], group, frame, row_height))
  }

  Figure { height, drawing: svg.group("ballots", parts) }
}

fn card(flower: Str, group: Group, frame: Rect, row_height: Int) -> Html {
  name_font = Font { size: 12, color: svg.faint_ink }
  size_font = Font { size: 17, weight: :bold }
  var parts: List<Html> = [
    svg.box(frame, svg.white, svg.pencil),
    svg.text(frame.center_x(), 13, "{flower} scouts", name_font, :middle),
    svg.text(frame.center_x(), 31, group.size.with_noun("bee", "bees"), size_font, :middle),
  ]
  for rank, site in group.ranking {
    y = header_height + rank * row_height + 1
    row = Rect { x: frame.x + 4, y, width: frame.width - 8, height: row_height - 2 }
    parts.push(sites.chip(site, row))
  }

  svg.group("ballot", parts)
}
