// Draws the pairings as a grid. A cell has the votes for its row's site, then for its column's.
import markup
import ./bracket { brackets_won_by, champion_of, distinct_brackets, has_each_bracket_once }
import ./page { Figure, content_width }
import ./sites
import ./svg { Font, Rect }
import ./swarm { Site, SiteCount, Swarm, bees_preferring, bees_ranking_first }

const names_width = 104
const header_height = 32

// The numbers that follow a site's tallies in the key.
table Total     | top_word: Str | bottom_word: Str {
  first_choices | "First"       | "choices"
  pairings_won  | "Pairings"    | "won"
  brackets_won  | "Brackets"    | "won"
}

data Grid { column_width: Int, row_height: Int }

fn Grid.new(site_count: SiteCount, extra_columns: Size) -> Grid {
  Grid {
    column_width: (content_width - names_width) / (site_count + extra_columns),
    row_height: min(34, 208 / site_count),
  }
}

fn Grid.cell(self, row: Int, column: Int) -> Rect {
  Rect {
    x: names_width + column * @column_width + 2,
    y: header_height + row * @row_height + 1,
    width: @column_width - 2,
    height: @row_height - 2,
  }
}

// Room for the reader's own counts, with the first pairing done as an example.
pub fn worksheet(swarm: Swarm) -> Figure {
  grid = Grid(swarm.site_count, 0)
  parts = pairings(swarm, grid, (site, rival) => max(site, rival) == 1)
  Figure { height: grid.cell(swarm.site_count, 0).y, drawing: svg.group("tallies", parts) }
}

// Every tally, and each site's totals.
pub fn complete(swarm: Swarm) -> Figure {
  grid = Grid(swarm.site_count, Total.all.size)
  var parts = pairings(swarm, grid, (_, _) => true)
  for at, total in Total.all {
    parts.push(totals(swarm, grid, total, swarm.site_count + at))
  }

  Figure { height: grid.cell(swarm.site_count, 0).y, drawing: svg.group("tallies", parts) }
}

fn pairings(swarm: Swarm, grid: Grid, is_shown: fn(Site, Site) -> Bool) -> List<Html> {
  var parts = List<Html>()
  parts.push(svg.group("columns", swarm.sites().map(rival => {
    sites.badge(rival, Rect { ..grid.cell(0, rival), y: 2, height: header_height - 3 })
  })))

  for site in swarm.sites() {
    var row: List<Html> = [
      sites.chip(site, Rect { ..grid.cell(site, 0), x: 0, width: names_width }),
    ]
    for rival in swarm.sites() {
      cell = grid.cell(site, rival)
      row.push(
        if site == rival {
          svg.box(cell, svg.pencil)
        } else if is_shown(site, rival) {
          tally(swarm, site, rival, cell)
        } else {
          svg.box(cell, svg.white, svg.pencil)
        }
      )
    }

    parts.push(svg.group("row", row))
  }

  parts
}

fn tally(swarm: Swarm, site: Site, rival: Site, cell: Rect) -> Html {
  (fill, font) = if swarm.beats(site, rival) {
    (svg.wax, Font { size: 13, weight: :bold })
  } else {
    (svg.white, Font { size: 13, color: svg.faint_ink })
  }

  score = "{swarm.votes(site, rival)}–{swarm.votes(rival, site)}"
  svg.group("tally", [
    svg.box(cell, fill, svg.pencil),
    svg.text(cell.center_x(), cell.center_y(), score, font, :middle),
  ])
}

fn totals(swarm: Swarm, grid: Grid, total: Total, column: Int) -> Html {
  x = grid.cell(0, column).center_x()
  font = Font { size: 11, color: svg.faint_ink }
  var parts: List<Html> = [
    svg.text(x, 10, total.top_word, font, :middle),
    svg.text(x, 23, total.bottom_word, font, :middle),
  ]
  for site in swarm.sites() {
    y = grid.cell(site, column).center_y()
    parts.push(svg.text(x, y, "{total.for_site(swarm, site)}", Font { size: 14 }, :middle))
  }

  svg.group("totals", parts)
}

fn Total.for_site(self, swarm: Swarm, site: Site) -> Int {
  claim match self {
    :first_choices => result == bees_ranking_first(swarm.groups, site)
    :pairings_won => result == swarm.sites().count(rival => {
      bees_preferring(swarm.groups, site, rival) > bees_preferring(swarm.groups, rival, site)
    })
    :brackets_won => any brackets: List<List<Site>> {
      has_each_bracket_once(brackets, swarm.sites())
        and result == brackets.count(seats => champion_of(swarm.groups, seats) == site)
    }
  }

  match self {
    :first_choices => swarm.first_choices(site)
    :pairings_won => swarm.sites().count(rival => swarm.beats(site, rival))
    :brackets_won => brackets_won_by(swarm, site, distinct_brackets(swarm.sites())).size
  }
}
