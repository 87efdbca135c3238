// How each nest site is named and drawn.
import markup
import ./svg { Font, Rect }
import ./swarm { Site }

// Each name has its own initial, so that a reader can write just that.
table Nest  | title: Str  | tint: Str {
  attic     | "Attic"     | "#f9d3cb"
  barrel    | "Barrel"    | "#ecd9bd"
  chimney   | "Chimney"   | "#dcdde2"
  dovecote  | "Dovecote"  | "#cde6f7"
  elm       | "Elm"       | "#d3ebc4"
  flowerpot | "Flowerpot" | "#fad6ea"
  grotto    | "Grotto"    | "#ddd5f3"
  hayloft   | "Hayloft"   | "#f8f0ac"
}

pub fn name(site: Site) -> Str { Nest.all[site].title }

// Draws the site's name on a tile of its color.
pub fn chip(site: Site, rect: Rect) -> Html {
  font = Font { size: if rect.width < 100 { 12 } else { 14 } }
  svg.group("site", [
    svg.box(rect, Nest.all[site].tint),
    svg.text(rect.center_x(), rect.center_y(), name(site), font, :middle),
  ])
}

// Draws the site's initial, for where its name won't fit.
pub fn badge(site: Site, rect: Rect) -> Html {
  font = Font { size: 14, weight: :bold }
  svg.group("site", [
    svg.box(rect, Nest.all[site].tint),
    svg.text(rect.center_x(), rect.center_y(), name(site)[..1], font, :middle),
  ])
}

test "every site has a name with its own initial" {
  expect List.filled_by(8, site => name(Site(site))[..1]).join("") == "ABCDEFGH"
}
