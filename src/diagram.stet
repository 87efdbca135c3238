// Draws a bracket, with its seats along the top and its champion at the bottom.
import markup
import ./bracket { champion, left_size }
import ./page { Figure, content_width }
import ./sites
import ./svg { Font, Rect }
import ./swarm { Site, SiteCount, Swarm }

const box_height = 30
const row_pitch = 62

// The box for whichever site is left standing of the seats in `from..to`.
data Slot { from: Size, to: Size, rect: Rect }
data Vote { left: Slot, right: Slot, winner: Slot }

// Each vote comes after the votes that feed it, so the last is the final.
data Layout { votes: List<Vote>, final: Slot }

// Draws a bracket that's empty but for the site that has to win it.
pub fn empty(site_count: SiteCount, outsider: Site) -> Figure {
  layout = lay_out(site_count)
  var parts = List<Html>()
  for vote in layout.votes {
    for slot in [vote.left, vote.right] {
      parts.push(link(slot, vote.winner, svg.faint_ink, 1))
      parts.push(blank(slot))
    }
  }

  parts.push(crowned(outsider, layout.final.rect))
  Figure { height: layout.final.rect.bottom() + 4, drawing: svg.group("bracket", parts) }
}

// Draws each vote's sites and tally, with a heavy line from its winner.
pub fn played(swarm: Swarm, seats: [Site]) -> Figure {
  require seats.size == swarm.site_count

  layout = lay_out(swarm.site_count)
  var parts = List<Html>()
  for vote in layout.votes {
    left = champion(swarm, seats[vote.left.from..vote.left.to])
    right = champion(swarm, seats[vote.right.from..vote.right.to])
    left_side = entrant(swarm, left, right, vote.left, vote.winner)
    right_side = entrant(swarm, right, left, vote.right, vote.winner)

    // The two lines end together, so the winner's is drawn last.
    parts.extend(
      if swarm.beats(left, right) { [right_side, left_side] } else { [left_side, right_side] }
    )
  }

  parts.push(crowned(champion(swarm, seats), layout.final.rect))
  Figure { height: layout.final.rect.bottom() + 4, drawing: svg.group("bracket", parts) }
}

// Draws one side of a vote. `next` is where the vote's winner goes.
fn entrant(swarm: Swarm, site: Site, rival: Site, slot: Slot, next: Slot) -> Html {
  (line, font) = if swarm.beats(site, rival) {
    (link(slot, next, svg.ink, 3), Font { size: 13, weight: :bold })
  } else {
    (link(slot, next, svg.pencil, 1), Font { size: 13, color: svg.faint_ink })
  }

  votes = "{swarm.votes(site, rival)}"
  svg.group("entrant", [
    line,
    sites.chip(site, slot.rect),
    svg.text(slot.rect.center_x() + 6, slot.rect.bottom() + 10, votes, font),
  ])
}

fn lay_out(site_count: SiteCount) -> Layout {
  rounds = if site_count > 4 { 3 } else { 2 }
  var votes = List<Vote>()
  final = place(edit votes, site_count, 0, site_count, rounds)
  Layout { votes, final }
}

// Adds the votes among the seats in `from..to`, and returns the slot for their winner. A seat with
// a bye is drawn a row down, beside its first rival.
fn place(edit votes: List<Vote>, site_count: SiteCount, from: Size, to: Size, row: Int) -> Slot {
  pitch = content_width / site_count
  width = min(pitch - 4, 130)
  y = row * row_pitch
  if to - from == 1 {
    x = from * pitch + (pitch - width) / 2
    return Slot { from, to, rect: Rect { x, y, width, height: box_height } }
  }

  middle = from + left_size(to - from)
  left = place(edit votes, site_count, from, middle, row - 1)
  right = place(edit votes, site_count, middle, to, row - 1)
  winner = Slot { from, to, rect: Rect { ..left.rect, x: (left.rect.x + right.rect.x) / 2, y } }
  votes.push(Vote { left, right, winner })
  winner
}

fn link(slot: Slot, winner: Slot, color: Str, width: Int) -> Html {
  bend = winner.rect.y - 11
  points = [
    (slot.rect.center_x(), slot.rect.bottom()),
    (slot.rect.center_x(), bend),
    (winner.rect.center_x(), bend),
    (winner.rect.center_x(), winner.rect.y),
  ]
  svg.polyline(points, color, width)
}

// A seat is the reader's to choose, and any other box is filled by a vote.
fn blank(slot: Slot) -> Html {
  if slot.to - slot.from == 1 {
    return svg.group("seat", [svg.box(slot.rect, svg.wax, svg.ink)])
  }

  svg.group("winner", [svg.dashed_box(slot.rect)])
}

fn crowned(site: Site, rect: Rect) -> Html {
  frame = Rect { x: rect.x - 4, y: rect.y - 4, width: rect.width + 8, height: rect.height + 8 }
  font = Font { size: 13, weight: :bold }
  svg.group("champion", [
    svg.box(frame, svg.honey, svg.ink),
    sites.chip(site, rect),
    svg.text(frame.x + frame.width + 10, frame.center_y(), "The new nest!", font),
  ])
}
