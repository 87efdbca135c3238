import ./printed { texts }
import ./samples { nine_bees }

fn seat_ranges(site_count: SiteCount) -> List<(Int, Int, Int)> {
  lay_out(site_count).votes.map(vote => (vote.left.from, vote.right.from, vote.right.to))
}

test "the votes are drawn as they're played" {
  expect seat_ranges(4) == [(0, 1, 2), (2, 3, 4), (0, 2, 4)]
  expect seat_ranges(5) == [(0, 1, 2), (0, 2, 3), (3, 4, 5), (0, 3, 5)]
  expect seat_ranges(6) == [(0, 1, 2), (0, 2, 3), (3, 4, 5), (3, 5, 6), (0, 3, 6)]
}

test "every box is in the figure, and clear of the others" {
  layout = lay_out(each(4..=8))
  rects = layout.votes.flat_map(vote => [vote.left.rect, vote.right.rect]) + [layout.final.rect]
  for at, rect in rects {
    expect rect.x >= 0 and rect.y >= 0 and rect.x + rect.width <= content_width
    for other in rects[..at].filter(earlier => earlier.y == rect.y) {
      expect (other.x - rect.x).abs() > rect.width
    }
  }
}

test "an empty bracket has a seat for each site, and names only the outsider" {
  site_count: SiteCount = each(4..=8)
  drawing = empty(site_count, 2).drawing
  expect drawing.text().count("class=\"seat\"") == site_count
  expect texts(drawing.text()) == ["Chimney", "The new nest!"]
}

test "a played bracket shows each vote's loser and winner, with their tallies" {
  expect texts(played(nine_bees(), [0, 1, 2, 3]).drawing.text()) == [
    "Attic", "4", "Barrel", "5",
    "Chimney", "2", "Dovecote", "7",
    "Barrel", "3", "Dovecote", "6",
    "Dovecote", "The new nest!",
  ]
}
