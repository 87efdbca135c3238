// How each nest site is named and drawn.
import markup
import ./art
import ./svg { Font, Rect }
import ./swarm { Site }

// Each name has its own initial, so that a reader can write just that.
table Nest  | title: Str  | tint: Str {
  attic     | "Attic"     | "#f9d3cb"
  barrel    | "Barrel"    | "#ecd9bd"
  chimney   | "Chimney"   | "#dcdde2"
  dovecote  | "Dovecote"  | "#cde6f7"
  elm       | "Elm"       | "#d3ebc4"
  flowerpot | "Flowerpot" | "#fad6ea"
  grotto    | "Grotto"    | "#ddd5f3"
  hayloft   | "Hayloft"   | "#f8f0ac"
}

pub fn name(site: Site) -> Str { Nest.all[site].title }
pub fn initial(site: Site) -> Str { name(site)[..1] }

// Draws the site's picture and name on a tile of its color.
pub fn chip(site: Site, rect: Rect) -> Html {
  if rect.width < 100 { return tile(site, rect, 80, name(site), Font { size: 12 }) }
  tile(site, rect, 88, name(site), Font { size: 14 })
}

// The same with just the initial, for where the name won't fit.
pub fn badge(site: Site, rect: Rect) -> Html {
  tile(site, rect, 36, initial(site), Font { size: 14, weight: :bold })
}

// `width` is the room for the picture and the longest label, so that a column of tiles lines up.
fn tile(site: Site, rect: Rect, width: Int, label: Str, font: Font) -> Html {
  x = rect.center_x() - width / 2
  svg.group("site", [
    svg.box(rect, Nest.all[site].tint),
    svg.moved(x, rect.center_y() - 10, Nest.all[site].picture()),
    svg.text(x + 22, rect.center_y(), label, font),
  ])
}

// The pictures tell the sites apart on a photocopy, where the colors don't.
fn Nest.picture(self) -> Html {
  match self {
    :attic => art.attic()
    :barrel => art.barrel()
    :chimney => art.chimney()
    :dovecote => art.dovecote()
    :elm => art.elm()
    :flowerpot => art.flowerpot()
    :grotto => art.grotto()
    :hayloft => art.hayloft()
  }
}

test "every site has a name with its own initial" {
  expect List.filled_by(8, site => name(Site(site))[..1]).join("") == "ABCDEFGH"
}

test "every site has its own picture" {
  expect Set.of(Nest.all.map(nest => nest.picture().into_text())).size == 8
}
